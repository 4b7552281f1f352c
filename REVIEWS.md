# Reviews

## 2027-01-08, at bec3e3a
One bug was found. The program wasn't changed.

### What was tried
All of it went through the running server. SQL was used to backdate requests and withdrawals, and to set up
the large orders and the history. The bug needs no SQL.
- 1,000 drawn orders of 25 steps each, in three time zones and across a change of the clocks, with odd lots,
  withdrawals, late and cancelled fills, and new terms. Every allocation and refusal matched a separate model,
  and the corrections led from each state to the next.
- The largest amounts, odd numbers, dates, zones and references, unknown and null fields, and pages of one item.
- Strangers, wrong roles, another manager's fund, revoked tokens, and repeated keys and files.
- Eight callers at once, on one order and on eight, and four files of 10,000 confirmations at once.
- Killing the server during a change of terms. Nothing was saved, and after a restart, two retries did it once.
- 1,000 funds over two years, where the slowest call, changing the terms, took 78 s. With 20,000 old orders, the
  slowest report took 3 s.

### Bug: a request that's withdrawn before its order is entered escapes a fill from while it stood
**Input.** A trader phones in an order and enters it afterward, which NOTES.md allows ("A fill may be earlier than
its order").
1. A and then B each ask to buy 500 ACME.
2. At time T, the broker fills 400 at 10.
3. B's manager sends `POST /requests/:id/withdraw`, and gets 200.
4. The trader places the order in lots of 100, records the fill with `executed_at` T, and allocates the day.

**The right answer** is 200 shares each, costing 2,000.00, since both requests stood at T. By rule 2 in NOTES.md, "A
request takes part in just the fills that happened while it stood, whenever they're recorded." The program gives
that answer if the order is entered first, and the trader withdraws B's request before recording the fill.

**What it did.** A got all 400, costing 4,000.00, and B got nothing, with no warning. So a manager can leave a bad
price to the other funds. If the fill is 600, each should get 300, but it's refused with 409 `overfilled`, though
the funds were waiting for 1,000 at T. That breaks rule 10, and leaves a real fill that can't be recorded.

### For the owner to decide
README.md or NOTES.md names each of these, so they aren't counted as bugs. Each was tried, and could hurt a user.
1. **A real late fill can be refused because of a leftover lot.** A and B ask for 500 each, a trader withdraws B's
   request, and 500 then fill. A fill of 100 from before the withdrawal now gets `overfilled`, since the tie gives
   its lot to A, though B had room. README.md's limits describe this only for a cancellation.
2. **A large order's terms may not be changeable while the desk is busy.** With 1,000 funds over 100 days, and
   another order getting two late fills a second, both tries got 503 after about 17 s. The wrong charges stayed.
3. **An invisible character gets one fill recorded twice.** "x1", "x1" followed by U+200B, and "x1" after a byte
   order mark were all recorded and allocated.
4. **A broker that amends back to a wrong figure isn't reported.** Against a cost of 1,000, load c1 at 1,050, at
   1,000, and at 1,050 again. No report shows it. The only sign is `stale` in the last reply.
5. **A withdrawal can leave odd lots from a day of whole ones.** A and B ask for 500 each, 50 fill, A is withdrawn
   before that's recorded, and 150 more fill. A has 50 and B 150.
6. **No route says who made an earlier change of terms.** After a second trader's change, the order names only that
   one, and the corrections name nobody.
7. **Any manager can read every fund's requests and allocations.**

The owner has already accepted these, and they still behave as described:
- A fund that got 500 through a withdrawn request, and then asks for 500 more, isn't on the unfilled report, and a
  fill for those shares gets `overfilled`.
- A fill that the broker has cancelled stays standing if its cancellation gets `no_room`.
- A fund that asks at midday, and is filled at 20.00, pays the day's average of 15.00.
- A fill whose date is mistyped as before one fund's request goes wholly to the others.

## 2027-01-08, second review, at 4a471ca
No new bug was found. The program wasn't changed, so the bug above still stands.

### What was tried
This looked where the first review didn't. SQL was used to backdate, to set up the history, and where it's named.
- Two copies of the server and eight callers for a minute, with the database's connections killed every 2 s.
  Each write was retried and repeated under its key, at either copy. None of 858 requests or 1,333 fills was lost
  or doubled, and the corrections led to the final allocations.
- 150 drawn orders made by the first build (fa8a3e2), with 169 passed-over requests, and then this build on that
  database. No shares or costs moved, even under new terms, and every confirmation still agreed after the
  upgrade. Cancelling every fill left no allocations.
- 18 harmful statements in plain SQL, including `truncate`. The database refused each.
- Text that resembles syntax, such as `NULL`, `{id}`, quotes and `S&P`. A time a fraction of a microsecond before
  midnight, another list's `next`, a fund that changes manager, and a request whose body is held back to backdate it.
- Large files and a 990-fund order in a database that had only seen small ones. With 100,000 old orders of ten
  funds, the slowest report was the unfilled, at 8 s.

### For the owner to decide
Each of these was seen, and could hurt a user. None is counted as a bug, since it's documented, could be wanted,
or needs unlikely input.
1. **Trying to cancel part of a fill cancels all of it.** `POST /fills/:id/cancel` with `{"shares": 100}`, on a fill
   of 400, gets 200 and removes all 400. Its reference can't be used again. Withdrawing a request and closing an
   order ignore their bodies too, though routes that read a body refuse an unknown field.
2. **A filter that a list doesn't have is ignored.** `/allocations?symbol=X` lists every stock's allocations, and
   its rows don't name the stock. The corrections likewise ignore `trade_date`, and the unconfirmed `fund`.
3. **An order with a wrong lot size, time zone or broker can't be put right.** It keeps its requests when it's
   closed, so its replacement refuses a fill that has already happened as `overfilled`. If `time_zone` is left out,
   fills at 10:30 and 15:00 on one day in Sydney make two days, with two prices and two minimum commissions.
4. **A closed order that nobody allocates looks unfilled.** A asks for 500, 500 fill, and the order is closed. The
   unfilled report says `closed`, with 500 unfilled, so the manager may ask again. No report lists unallocated fills.
5. **A mistyped request can't be taken out once there's a fill.** A asks for 1,000, B for 100,000 in place of
   1,000, and 2,000 fill. B's withdrawal gets `has_fills`, and B gets all 2,000.
6. **Large and small orders get in each other's way** more than README.md says. While 12 other orders got about 35
   fills a second in all, changing the terms of 990 funds over just 20 days got 503 on both tries. While two fills
   of a 250-day order were being cancelled, 21 of the other orders' 564 fills got 503.
7. **An old file can time out in a new database.** Load 10,000 confirmations that are all for one order, day and
   fund, amend them all, and load the first file again. Then do the same with new references. The last load got 503
   after 30 s, in both of two new databases. It took 0.3 s once Postgres had analyzed the table, about a minute
   after it started. Files with one confirmation for each trade were always quick.
