# Notes

## Open questions
None.

## What must always hold
README.md explains the words that these use.

1. An allocated day's shares and costs add up exactly to its standing fills, and its commissions and fees to what
   the order's terms now give for those. Every fund has the day's one average price, and pays its shares' part of
   the cost and of each charge, to within a cent.
2. A fund never gets shares from a fill that happened before it asked, or more than it asked for. A request takes
   part in just the fills that happened while it stood, whenever the order is entered and the fills are recorded.
3. In every division, each fund gets its proportion to within a lot, and leftover lots go first to the funds that
   rounding has shorted most, once any lot begun that day is complete.
4. A fill is `overfilled` only if it would leave some fill with shares that no fund was waiting for.
5. Once a day is allocated it stays so, and none of its allocations is added, changed or removed without a new
   correction that says what it was and what it is now, even if only a charge changes.
6. Terms and tolerances never change anyone's shares, price or cost. A change of terms changes nothing in another
   order, and nothing at all if it's refused.
7. A confirmation in force that differs at all from the allocation as it now stands is on exactly one of the two
   reports, disagreements or tolerated.
8. A file that has loaded once changes nothing when it's loaded again, whatever has happened since.
9. Loading or restoring a confirmation never takes another trade's confirmation out of force.
10. The unfilled report never says `closed` of an order that has a standing fill still to be allocated. It lists a
    row under a status exactly when the row shows that status.
11. Only a fund's own manager asks for it, only traders record fills or change an order's terms, and only
    operations staff load, void or restore confirmations, or set a tolerance.
12. A call with a field or a parameter that its route doesn't take is refused, and changes nothing. There are two
    exceptions: `/healthz` takes any, and a route that takes a body also accepts `"stet_version":1` in it, to no
    effect, since Stet's JSON reader knows that as the format's version.

## Other rules
### Requests and orders
- A request for a fund that doesn't exist gets 400, naming `fund`, and one for another manager's fund gets 403.
- A request's time is the server's, and is later than every fill already recorded for its order. It shares in a
  fill at the very same instant that's recorded afterward.
- A stock has one open order for each side, and buys and sells aren't crossed. A closed order's fills can still be
  cancelled and allocated, but its unfilled requests don't move to the next order.
- A trader may withdraw a request from an order only if no standing fill has happened since it was made. Otherwise
  the trader closes the order, and the funds that still want shares ask again.
- A withdrawn request belongs to one order, and shows its `order_id`, even if it was withdrawn while it waited. If a
  fill from while it stood is recorded afterward, the fund gets its part of that, and the rest stays withdrawn.
  Those shares count toward the fund's other requests in the order, even later ones. The request then counts toward
  the order's limits, but not toward its `requested`, which `filled` may exceed.

### Fills and divisions
- A fill may be earlier than its order, back to the first request, so a mistyped date in that range isn't caught.
  It's refused if it's in the future, or after its order closed.
- A fill for a day that's already allocated is allocated at once, with `late_fill` corrections. When a fill is
  cancelled, the order is divided again as if it had never happened, later days included. A day that isn't yet
  allocated needs no corrections. A `no_room` refusal names the first day that would have no room.
- A fund's requests in one order count as one demand, and its oldest is filled first.
- Requests and fills needn't be whole lots, and a part of a lot isn't completed on a later day. A fund that asked for
  whole lots may get an odd one if another didn't: requests for 90 and 1,000 split a fill of 1,000 as 90 and 910.
- "Shorted most" includes the shares being divided. Each proportion is rounded down to a billionth of a share, so
  after several divisions, that rounding can decide what would have been an exact tie.

### Money and terms
- Prices have up to six decimal places, and costs two, in one currency. A half rounds up. A sale's cost is its
  proceeds.
- A fund that asks partway through a day still pays the whole day's average. If A gets 100 at 10.00, and then B asks
  and gets 100 at 20.00, both pay 15.00.
- A day's fee is worked out from its cost once that's rounded to the cent. The odd cents of the cost, the commission
  and the fee go to the funds whose part was rounded down most, and in a tie to the first that asked. Each of the
  three is split by itself, so one fund may get the odd cent of each.
- Only an order's latest terms are kept. They reach back to days that are already confirmed, and changing them back
  makes more corrections, and removes none.

### References and confirmations
- A fill's or a confirmation's reference has 1 to 100 characters, and Unicode says what counts as white space or a
  control character in it. A fill's is used once in an order, even if the fill is cancelled.
- A file with a malformed or a repeated confirmation is refused whole. If several of its references are in use, the
  refusal names the first.
- A confirmation's charges and net have no limit but that of any amount, about 92 million billion, and the file gets
  400 if a missing net would be beyond that. A net that it gives is kept, even if its figures don't add up to it.
  One with the wrong side, some charges and no net is reported for `net` as well as `side`.
- A restored confirmation keeps its id and its `loaded_at`, and no longer has a `voided_at`.

### Accounts and codes
- An admin can't trade. The first admin's only token is the `ADMIN_TOKEN` setting, so the routes refuse to
  replace or revoke it.
- Codes for funds, stocks and brokers are in capitals.

### What an earlier build stored
- A withdrawn request that it left out of an order, or out of a fill from while the request stood, stays out, and
  joins no later order.
- A fill or a confirmation whose reference would now be refused can still be read, cancelled, voided and restored,
  but a file that has that reference gets 400.
- An order from before there were charges has terms of 0. Its allocations and corrections, and the confirmations
  stored then, have no charges, and a net equal to their cost.
