# Notes

## Open questions
None.

## What must always hold
1. A day's allocated shares and costs add up exactly to that day's fills.
2. A fund never gets shares from a fill that happened before it asked, or more than it asked for. A
   request takes part in just the fills that happened while it stood, whenever the order is entered and
   the fills are recorded.
3. Whenever shares are divided, each fund gets its proportion to within a lot, and leftover lots go
   first to the funds that rounding has shorted most, once any lot begun that day is complete.
4. Every fund has the day's one average price, and pays its shares' part of the day's cost, to the cent.
5. Once a day is allocated it stays so, and none of its allocations is added, changed or removed without
   a new correction that says what it was and what it is now, even if only a charge changes.
6. A confirmation in force that differs at all from the allocation as it now stands is on exactly one of
   the two reports, disagreements or tolerated.
7. Only a fund's own manager asks for it, only traders record fills or change an order's terms, and only
   operations staff load, void or restore confirmations, or set a tolerance.
8. A file that has loaded once changes nothing when it's loaded again, whatever has happened since.
9. Loading or restoring a confirmation never takes another trade's confirmation out of force.
10. A fill is `overfilled` only if it would leave some fill with shares that no fund was waiting for.
11. An allocated day's commissions and fees add up exactly to what the order's terms now give for its
    standing fills, and each fund pays its shares' part of each to within a cent.
12. Terms and tolerances never change anyone's shares, price or cost. Nor does changing an order's terms,
    which changes nothing in another order either.
13. A change of terms that's refused leaves everything as it was.
14. A call with a field or a parameter that its route doesn't take is refused, and changes nothing. Only
    `/healthz` takes any.
15. The unfilled report never says `closed` of an order that has a standing fill still to be allocated.

## Other rules
- A manager's request for a fund that doesn't exist gets 400, naming `fund`. One for another's fund gets 403.
- A request's time is the server's, and is later than every fill already recorded for its order. A
  request shares in a fill at the very same instant that's recorded afterward.
- A fund that asks partway through a day gets shares only from the later fills, but pays the whole day's
  average. If A gets 100 at 10.00, and then B asks and gets 100 at 20.00, both pay 15.00.
- A stock has one open order for each side. Placing it gathers the waiting requests, and later ones join
  it. Buys and sells aren't crossed.
- Requests and fills needn't be whole lots. A fund that's handed part of a lot has it completed first if
  the same day is divided again, but not on a later day.
- A fund that asked for whole lots may get an odd one if another asked for an odd amount: requests for 90
  and 1,000 split a fill of 1,000 as 90 and 910.
- "Shorted most" is measured over the whole order so far, including the shares being divided.
- A fund's requests in one order count as one demand, and its oldest is filled first. Of two funds that
  were shorted equally, the one that asked first wins. Each proportion is rounded down to a billionth of
  a share, so after several divisions, that rounding can decide what would have been an exact tie.
- A trader may take a request out of an order only if no standing fill has happened since it was made.
  Otherwise the trader closes the order, and the funds that still want shares ask again.
- If a fill from before a withdrawal is only recorded afterward, the fund gets its part of that fill, and
  the rest stays withdrawn. Those shares count toward its other requests in the order, even later ones.
- A request that's withdrawn while it waits belongs to the next order placed for its stock and side, and to
  no other. It shows that `order_id`, and counts as one that a trader took out at the time of its withdrawal.
- A withdrawn request that an earlier build left out of an order, or out of a fill from while it stood, stays
  out, and joins no later order. It has `was_passed_over` set in the database.
- A fill may be earlier than its order, back to the first request. A mistyped date in that range isn't caught.
- A fill is refused if it's in the future, is after its order closed, or would leave some fill with more
  shares than the funds were then waiting for.
- A cancellation that's refused with `no_room` names the first day that would have no room.
- An order's `requested` leaves out withdrawn requests, so if one shared in a fill, `filled` may exceed it.
  Such a request still counts toward the order's limits.
- A new fill's or confirmation's reference has 1 to 100 characters, with no control character, no
  Default_Ignorable_Code_Point and no white space at either end, as Unicode defines those. One that an earlier
  build stored stays as it is, and its row can still be read, cancelled, voided and restored, but a file that
  has it gets 400.
- A fill's reference is used once in an order, even if the fill is cancelled. Its replacement needs another.
- Nothing is allocated until a trader says so, and until then the unfilled report doesn't count a fill.
  A fill for a day that's already allocated is allocated at once, with `late_fill` corrections.
- When a fill is cancelled, the order is divided again as if it had never happened, later days included.
- Cancelling a fill on a day that isn't yet allocated needs no corrections. A closed order's fills can
  still be cancelled and allocated, but its unfilled requests don't move to the next order.
- New terms reach back to the order's first day, even if that's allocated and confirmed. Each allocation
  whose commission or fee they alter gets a `changed_terms` correction, which has no `fill_id`. Changing the
  terms back makes more corrections, and removes none.
- Only an order's latest terms are kept, with who changed them and when.
- A confirmation is matched by its order, day and fund. With no such allocation, it's reported as
  `no_allocation`. If several match, each is a `duplicate`.
- The tolerance is that of the order's broker, whichever broker the confirmation names.
- A confirmation's missing net comes from its own side. So one with the wrong side and some charges is
  reported for `net` as well as `side`. A net that it gives is kept, even if its figures don't add up to it.
- A confirmation's charges and net have no limit but that of any amount, about 92 million billion. If a
  missing net would be beyond that, the file gets 400.
- An order that an earlier build stored has terms of 0. Its allocations and corrections, and the
  confirmations stored then, have no charges, and a net equal to their cost.
- A file with a malformed or a repeated confirmation is refused whole. If several of its references are in
  use, the refusal names the first.
- A restored confirmation keeps its id and its `loaded_at`, and no longer has a `voided_at`.
- Prices have up to six decimal places, and costs two. A half rounds up. A sale's cost is its proceeds.
  There's no second currency.
- A day's fee is worked out from its cost once that's rounded to the cent. The minimum commission is for
  each order on each day that has a standing fill, and not for each fund.
- A day's odd cents go to the funds whose part was rounded down most, and in a tie to the first that asked.
  The cost, the commission and the fee are each split by themselves, so one fund may get the odd cent of each.
- An order holds at most 1,000 requests, a billion shares and 50,000 fills, a price is at most ten
  million, and a file has at most 10,000 confirmations.
- A route that takes a body also takes `"stet_version":1` in it, which Stet's JSON reader knows as the format's
  version. It has no effect.
- The first admin's only token is the `ADMIN_TOKEN` setting, so the routes refuse to replace or revoke it.
- Codes for funds, stocks and brokers are in capitals. An account has one role, and an admin can't trade.
