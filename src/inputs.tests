// Which references a new fill or confirmation may have.
import keys
import random
import server/scenarios
import ./main { confirmation, is_refused_for, test_keys, with_firm, with_two_days }

with scenarios, Keys, keys.KeyChecks = test_keys()

test "a reference has 1 to 100 characters" {
  with_firm(firm => {
    _ = (firm.ask("A", 1000), firm.place())
    for (size, statuses) in [(0, (400, 400)), (100, (201, 200)), (101, (400, 400))] {
      reference = "é".repeat(size)
      (fill, file) = (firm.fill(reference, 1), firm.load([confirmation(reference, "A")]))
      expect (fill.status(), file.status()) == statuses
    }
  })
}

test "a stray space doesn't get a fill recorded twice" {
  with_two_days(firm => {
    for reference in ["x1 ", " x1", " ", `x1\n`] {
      expect is_refused_for(firm.fill(reference, 100), "reference")
    }

    expect firm.trader.get("/orders/1").int_at("filled") == 400
    expect firm.fill("X1", 100).status() == 201 and firm.fill("x 1", 100).status() == 201
  })
}

test "a file with a stray space in a reference isn't loaded at all" {
  with_two_days(firm => {
    reply = firm.load([confirmation("c1 ", "A"), confirmation("c3", "B")])
    expect is_refused_for(reply, "confirmations[0].reference")
    expect firm.lines("/confirmations", "id") == []
  })
}

test "an invisible character doesn't get a fill or a confirmation recorded twice" {
  with_firm(firm => {
    _ = (firm.ask("A", 1000), firm.place(), firm.fill("x1", 100))
    for reference in ["x1\u{200b}", "\u{feff}x1", "x\u{ad}1"] {
      expect is_refused_for(firm.fill(reference, 100), "reference")
    }

    for reference in ["x 1", "約定1"] { expect firm.fill(reference, 100).status() == 201 }
    expect firm.lines("/orders", "filled") == ["300"]

    expect firm.load([confirmation("c1", "A"), confirmation("\u{feff}c2", "A")]).status() == 400
    expect firm.lines("/confirmations", "id") == []
  })
}

// These are from Unicode's tables, and are written as JSON escapes them.
const spaces = "0020 00a0 1680 2000 2003 200a 2028 2029 202f 205f 3000"
const controls = "0000 0001 0009 000a 000d 001b 001f 007f 0080 0085 009f"
const visible = "0021 0058 0078 007e 00a1 00e9 4e2d"

test "a reference is taken just if it has no controls, and no white space at its ends" (seed: u64) {
  set_time_limit(5m)
  with_firm(firm => {
    _ = (firm.ask("A", 1000), firm.place())
    var rng = random.new(seed), taken = Set<Text>()
    for _ in 0..100 {
      codes = List.filled_by(1 + rng.below(4), _ => {
        kind = [spaces, controls, visible, visible][rng.below(4)].words().list()
        kind[rng.below(kind.size)]
      })

      reference = codes.map(code => `\u` + code).join("")
      (fill, file) = (firm.fill(reference, 1), firm.load([confirmation(reference, "A")]))
      is_padded = spaces.contains(codes[0]) or spaces.contains(codes[codes.size - 1])
      if is_padded or codes.any(code => controls.contains(code)) {
        expect is_refused_for(fill, "reference")
        expect is_refused_for(file, "confirmations[0].reference")
      } else {
        expect (fill.status(), file.int_at("added"))
          == if taken.has(reference) { (409, 0) } else { (201, 1) }
        taken.add(reference)
      }
    }
  })
}

// Default_Ignorable_Code_Point, from Unicode's DerivedCoreProperties.txt, with adjacent ranges
// joined.
const ignorable: List<(u32, u32)> = [
  (0xad, 0xad),
  (0x34f, 0x34f),
  (0x61c, 0x61c),
  (0x115f, 0x1160),
  (0x17b4, 0x17b5),
  (0x180b, 0x180f),
  (0x200b, 0x200f),
  (0x202a, 0x202e),
  (0x2060, 0x206f),
  (0x3164, 0x3164),
  (0xfe00, 0xfe0f),
  (0xfeff, 0xfeff),
  (0xffa0, 0xffa0),
  (0xfff0, 0xfff8),
  (0x1bca0, 0x1bca3),
  (0x1d173, 0x1d17a),
  (0xe0000, 0xe0fff),
]

fn character(code: u32) -> Char { Char.of(code) else panic("it isn't a surrogate") }

test "each range of invisible characters is refused anywhere, and its neighbors are taken" {
  with_firm(firm => {
    _ = (firm.ask("A", 1000), firm.place())
    for (first, last) in ignorable {
      for hidden in [first, (first + last) / 2, last].map(character) {
        for reference in ["{hidden}x1", "x{hidden}1", "x1{hidden}", "{hidden}"] {
          (fill, file) = (firm.fill(reference, 1), firm.load([confirmation(reference, "A")]))
          expect is_refused_for(fill, "reference")
          expect is_refused_for(file, "confirmations[0].reference")
        }
      }

      for reference in [first - 1, last + 1].map(code => "x{character(code)}1") {
        expect firm.fill(reference, 1).status() == 201
        expect firm.load([confirmation(reference, "A")]).int_at("added") == 1
      }
    }
  })
}
