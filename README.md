# Block Order Allocations

An HTTP service on Postgres that divides the partial fills of a combined order among a firm's funds,
and checks brokers' confirmations against the result. NOTES.md has the finer rules.

## Running it
Build it with `stet build`, which writes tmp/main (or `stet release`, to ship it). Then:

    export ADMIN_TOKEN=$(openssl rand -hex 16)
    kit/bin/with-database tmp/main &

That serves http://127.0.0.1:8080 on a development database, and needs Postgres 14 or later to be
installed. In production, set `DATABASE_URL` and run the program itself. `HOST` and `PORT` say where it
listens, and `HOSTS` lists the names that it answers to. It creates its own tables.

Once it's up, this takes an order from the requests to a correction:

    api() { curl -s "127.0.0.1:8080$2" -H "Authorization: Bearer $1" ${3:+--json "$3"}; echo; }
    hire() { api $ADMIN_TOKEN /accounts "{\"name\":\"$1\",\"role\":\"$2\"}" | sed 's/.*"token":"\([^"]*\)".*/\1/'; }
    ANN=$(hire ann manager); TOM=$(hire tom trader); OLGA=$(hire olga operations)
    api $ADMIN_TOKEN /funds '{"code":"GROWTH","name":"Growth Fund","manager_id":2}'
    api $ADMIN_TOKEN /funds '{"code":"VALUE","name":"Value Fund","manager_id":2}'

    api $ANN /requests '{"fund":"GROWTH","symbol":"ACME","side":"buy","shares":7000}'
    api $ANN /requests '{"fund":"VALUE","symbol":"ACME","side":"buy","shares":3000}'
    api $TOM /orders '{"symbol":"ACME","side":"buy","broker":"BRK","lot_size":100}'
    sleep 1; NOW=$(date -u +%FT%TZ); TODAY=${NOW%T*}
    api $TOM /orders/1/fills '{"reference":"x1","shares":500,"price":10.00,"executed_at":"'$NOW'"}'
    api $TOM /orders/1/fills '{"reference":"x2","shares":400,"price":10.09,"executed_at":"'$NOW'"}'
    api $TOM /orders/1/allocate '{"through":"'$TODAY'"}'
    api $ANN /allocations    # GROWTH has 600 and VALUE 300, both at 10.04

    api $OLGA /confirmations '{"confirmations":[{"broker":"BRK","reference":"c1","order_id":1,
      "trade_date":"'$TODAY'","fund":"VALUE","symbol":"ACME","side":"buy","shares":300,"price":10.04,"cost":3012}]}'
    api $TOM /fills/2/cancel '{}'
    api $OLGA /reports/corrections      # GROWTH goes down to 400 and VALUE to 100, at 10.00
    api $OLGA /reports/disagreements    # c1 now has the wrong shares, price and cost

## How a day is divided
1. The day's fills are divided together. If a request arrives or is withdrawn between two fills, the day is cut
   there, and each part is divided only by the demand that was open when it happened.
2. Each fund's exact proportion is rounded down to whole lots.
3. The leftover lots go one each to the funds that rounding has shorted most over the order so far, once
   any lot that was begun earlier in the day is complete. Shares that don't make a lot go to the next in
   line, and a tie goes to the fund that asked first. Each proportion counts to a billionth of a share.
4. Everyone pays the day's average price. The day's cost is rounded to the cent once, and then split.
5. The day's commission is its shares times the order's `commission_per_share`, or its `minimum_commission` if
   that's more. Its fee is its cost times `fee_per_million`, over a million. Each is rounded to the cent once,
   and split as the cost is. A day with no standing fills has neither.
6. An allocation's `net` is its cost plus its `commission` and `fee` for a buy, and less both for a sale, so it
   may be negative. A correction has `old_` and `new_` fields for all three, and `net_change`.

## An order's terms
Each term is 0 if it's left out when the order is placed.

| Term | From 0 to | Decimals |
|-|-|-|
| `commission_per_share` | 100 | 6 |
| `minimum_commission` | 1,000,000 | 2 |
| `fee_per_million` | 100,000 | 2 |

A trader puts them right with `POST /orders/:id/terms`, even once the order is closed. A term that's left out
there stays as it is, and a null or any other field gets 400. The reply is the order, whose `terms_changed_at`
and `terms_changed_by` are for its latest change. Sending no terms, or those that it has, isn't a change.

The order is then charged as if it had been placed on the new terms, including the days that are already
allocated. Each allocation whose charges change gets a correction, whose `reason` is `changed_terms` and which
has no `fill_id`. Nobody's shares, price or cost change.

## How a file of confirmations loads
A confirmation may give a `commission` and a `fee`, which are 0 if left out and never negative, and a `net`, which
is otherwise worked out from its own side and figures. Leaving one out is the same as giving that value.

A confirmation is known by its broker and reference. The first of these that fits says what becomes of it.

| If it | Then | In the reply |
|-|-|-|
| Equals the one in force | Nothing changes | `unchanged` counts it |
| Equals a replaced or voided version in every field | Nothing changes | `stale` lists that version's id, or the newest's if several are equal, in the file's order |
| Has none in force | It's put in force | `added` counts it |
| Has the order, day and fund of the one in force | It replaces that one | `replaced` counts it |
| Is for another order, day or fund | The whole file is refused | 409 `reference_in_use`, naming the reference and the id in force |

So a file that has loaded once changes nothing when it's loaded again. If a broker amends back to an earlier
version, or a void was a mistake, restore the id that `stale` gives. That puts it in force by the last three
rows, as if it were new.

## How a confirmation is checked
`/reports/disagreements` lists each confirmation in force that has `problems`, beside its allocation's figures.
The tolerance is that of the order's broker. It's 0 until it's set, and applies at once to old orders and new.

| Problem | When |
|-|-|
| `no_allocation`, `duplicate` | Its order, day and fund have no allocation, or have another confirmation |
| `broker`, `symbol`, `side`, `shares` | That differs at all |
| `price` | The difference, times the allocated shares, is more than the tolerance |
| `cost`, `commission`, `fee` | That is out by more than the tolerance |
| `net` | It's out by more than the tolerance, and none of the last three is |

`/reports/tolerated` lists those that have no problem, but differ in price, cost, commission, fee or net. In place
of `problems` each has `net_difference`, which is its net less the allocation's.

## Routes
Send `Authorization: Bearer TOKEN`. A write that's sent again with the same `Idempotency-Key` header is
done once, unless it makes a token. A refusal has an `error`, and often a `code` or the bad `field`.

A field or a query parameter that a route doesn't take gets 400, naming it, on every route but `/healthz`. A route
that takes no body, including a `GET`, accepts only none or `{}`.

| Role | Route | Body |
|-|-|-|
| admin | `POST /accounts`, `GET /accounts` | `name`, `role`. The reply has the `token` |
| | `POST /accounts/:id/token`, `DELETE /accounts/:id/token` | |
| | `POST /funds` | `code`, `name`, `manager_id` |
| | `PUT /funds/:code/manager` | `manager_id` |
| manager | `POST /requests` | `fund`, `symbol`, `side` (`buy` or `sell`), `shares` |
| | `POST /requests/:id/withdraw`, while it waits for an order | |
| trader | `POST /orders` | `symbol`, `side`, `broker`, `lot_size`, and the market's `time_zone`, such as `America/New_York` (UTC if left out), and any terms |
| | `POST /orders/:id/terms` | any of the three terms |
| | `POST /orders/:id/fills` | `reference`, `shares`, `price`, `executed_at` |
| | `POST /orders/:id/allocate` | `through`, the last day to allocate |
| | `POST /fills/:id/cancel`, `POST /orders/:id/close` | |
| | `POST /orders/:order_id/requests/:id/withdraw` | |
| operations | `POST /confirmations` | `confirmations`, as above |
| | `POST /confirmations/:id/void`, `POST /confirmations/:id/restore` | |
| | `PUT /brokers/:code/tolerance` | `amount`, from 0 to 1,000, to the cent |

A cancellation is of the whole fill. To cut a fill, cancel it, and record the rest under a new reference, with the
same `executed_at` so that it goes to the same requests.

Anyone who's signed in may read the rest. A list is `{"items", "next"}`, and takes `limit` (up to 1,000)
and `after`, which is the last page's `next`. A field with no value is left out.

| `GET` | Filters |
|-|-|
| `/funds`, `/orders/:id`, `/brokers/:code/tolerance` | |
| `/requests` | `fund`, `symbol`, `order_id` |
| `/orders` | `symbol`, `open` |
| `/orders/:id/fills` | `trade_date` |
| `/allocations` | `order_id`, `fund`, `trade_date` |
| `/confirmations`, `/reports/disagreements`, `/reports/tolerated`, `/reports/unconfirmed` | `order_id`, `trade_date` |
| `/reports/unfilled` | `fund`, `symbol`, `order_id`, `status` (`waiting`, `working`, `unallocated` or `closed`) |
| `/reports/corrections` | `order_id`, `fill_id`, `fund` |

An unfilled request is `waiting` for an order, `working` in an open one, or left over from one that's `closed`. Its
figures count only what has been allocated. So while a closed order has a standing fill on a day that isn't
allocated, all of its rows are `unallocated`, and a manager should wait before asking again.

## Limits
A broker's reference stands for one trade at a time. If the broker uses it again for another, or amends a
confirmation's order, day or fund, the file is refused until the one in force is voided. A voided confirmation
no longer confirms its trade, and isn't reported if it disagrees.

A new fill's or confirmation's reference gets 400 if it's padded, or has a control character or an invisible one
(a Default_Ignorable_Code_Point in Unicode). Other references that look alike still count as different, such as
"x1" and "X1", a Latin "x" and a Cyrillic one, or "é" as one character and as two. A fill that's sent under both
is recorded twice.

A file doesn't say when it was issued. So an old version that was never loaded counts as new, and replaces a
later one, which then has to be restored.

A request that's withdrawn while it waits belongs to the next order for its stock and side, since that order may
have been phoned in already. So a fill whose time is mistyped as from while the request stood will reach it,
however long ago that was. Cancel such a fill, and record it again under a new reference.

A fill can't be cancelled if a later one would then have shares that no fund was waiting for. That gets 409
`no_room`, with the later fill's day, and changes nothing. It takes a nearly full order, and a withdrawn request
that shared in a fill: without the cancelled fill, that request's leftover lot goes to a fund that then has no
room for its later shares. No division keeps all of the rules there, so the fill stays.

A report with no filter reads the firm's whole history. With a million confirmations, each page of the
disagreements or the tolerated took about 2.5 s, against 0.1 s for one day's.

Allocating, cancelling and changing terms take time for each fund on each day that they reach. With 1,000
funds, cancelling the first fill took about 1 s over 20 days, and 40 s and 450 MB over two years
(slow/longest.sh). Changing the terms took about 1 s, and 50 s and 550 MB. Such a call may use 1 GB and five
minutes. One that takes over 2 s, as 1,000 funds over 100 days does, can get 503 for as long as other orders
are being filled. So allocate fewer days at a time, and cancel or change terms when the desk is quiet.

## What's proved, checked and tested
**Proved** of the calculation that turns an order's terms, requests and fills into allocations, over any number
of days (src/calculation.stet). A division is a day's fills, or one part of them if step 1 cuts
them. A fund's open demand is its standing requests, less all that it has had from the order.
- The calculation refuses the fills exactly when some division has more shares than the open demand, and it
  names the first such day. So it always refuses if more had been filled than asked for. It never refuses if,
  at each fill, the standing requests covered all that had been filled.
- A day's shares add up to its fills, and its costs to their value, rounded to the nearest cent. Each
  fund has the day's average price, and pays its shares' part of that cost to within a cent.
- A day's commissions and fees add up to what the terms give for its fills, as in step 5, and each fund pays
  its shares' part of each to within a cent.
- The terms change nobody's shares or price. That they can't move a cent of cost between funds is proved only
  of the step that prices a day (`price_day` in src/ledger.stet).
- No fund gets more than it asked for, or shares from a fill that happened before it asked. A withdrawn
  request has no part in later fills.
- Each fund gets exactly the shares that steps 1 to 3 above give it (src/standings.stet).
- In each division, every fund is within a lot of its proportion. Of the funds that get shares and still want
  more, at most one is left with part of a lot for the day (src/lots.stet).
- No fund begins a leftover lot ahead of one that still wants shares and was shorted more, or was shorted as
  much and asked first.

It's also proved that the comparison behind corrections finds just the allocations that differ
(src/changes.stet).

No proof covers what's read from the database or saved to it, including the days that earlier calls saved. So
it isn't proved that the calculation is given every request that stood at a fill. That it's given the fills in
order is checked on every call. The proofs say nothing of a call that panics, which fails with 500 and saves
nothing.

**Checked by the database at every commit,** whatever wrote the rows (src/database.stet):
- Each allocated day's shares and costs equal those of its standing fills. Each fund has their average
  price, and its part of the cost to within a cent.
- Each allocated day's commissions and fees are what the order's terms give, and each fund has its part of
  each to within a cent.
- No fund has more than its standing requests in the order, or shares that can only have come from a fill
  before it asked. A withdrawn request counts for no more than was filled while it stood.
- A new order takes every request that waits for its stock and side, including the withdrawn ones.
- Once a day is allocated, it stays so. A transaction that adds, changes or removes one of its
  allocations, even just a charge, has to add corrections that lead from what that was to what it is, and
  its corrections can't come to a change that it didn't make. The two are compared by 64-bit fingerprints,
  kept in change_tally, so this guards against mistakes, and not against someone who edits that table.
- A correction for new terms leaves the shares, price and cost as they were. Any other names its fill.
- A correction is never altered or removed.

The database doesn't check proportions, lots, or who gets the leftovers.

**Only tested:**
- Loading the right terms, requests and fills, with the requests oldest first, which day a fill belongs to, and
  which days a call saves.
- That a day with several divisions ends in whole lots, if its requests and its total are whole lots and no
  request is withdrawn.
- Who gets a day's odd cents, and every net.
- Refusing a fill for its time or the order's limits, which references are refused, and which routes say
  `overfilled` and which `no_room`.
- The fill and the reason that a correction names.
- Which terms a change replaces, who and when it records, and that it leaves other orders alone.
- Loading, voiding and restoring confirmations.
- The reports, including the checks of confirmations and their tolerances.
- Refusing an unknown fund, and a field or a parameter that a route doesn't take.
- The roles, races and crashes.

src/history.tests takes drawn histories through the routes, with several orders and days, midday requests,
withdrawals, late and cancelled fills, full orders, changing terms, confirmations and tolerances. After each
step it compares the allocations and all five reports with a slow model (src/model.tests), and checks that a
confirmation that differs is on exactly one of its two reports. src/confirmations.tests draws files,
voids and restores, and checks that no file does anything twice, and that only a void leaves a trade
unconfirmed. src/requests.tests draws requests, withdrawals and fills, and checks that it makes no difference
when the order is entered. src/refuse_unknown.tests sends every route what it doesn't take. test/largest.py runs the
largest order through the built server, and test/bad_files.py the largest files of wrong confirmations.
