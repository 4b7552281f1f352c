// How the routes word the calculation's NoRoom, which depends on what their caller was doing.
import error
import time { Date }

pub fn overfilled() -> error.Error {
  error.conflict(
    "That's more shares than the funds were waiting for at the time.",
    code: "overfilled",
  )
}

pub fn no_room_to_cancel(day: Date) -> error.Error {
  error.with_sentence(
    error.conflict(code: "no_room"),
    `Without that fill, a later one on {day} would have shares that no fund was waiting for.`,
    [("day", "{day}")],
  )
}
