# Block Order Allocations

When several funds at one investment firm want the same stock, a trader places one combined order for all of them.
The broker fills that order in pieces, often over several days. This service divides each day's shares fairly among
the funds, at one average price, and checks the broker's confirmations against the result. It's an HTTP service
that keeps its data in Postgres.

Four kinds of people use it, and each person has one role.
- A portfolio **manager** asks for shares on behalf of a fund, and sees what the fund has yet to get.
- A **trader** places the order, records its fills, and has each day divided once it's over.
- **Operations** staff load the broker's confirmations, and follow up those that disagree.
- An **admin** adds the people and the funds.

## Trying it
You need Stet, curl, and Postgres 14 or later. Run these commands in one shell, from the project's top. The first
few build the server, and start it at http://127.0.0.1:8080 on a new, empty database.

    stet build
    export ADMIN_TOKEN=$(openssl rand -hex 16)
    DATA=$(mktemp -d) kit/bin/with-database tmp/main 2> tmp/server.log &
    curl -s --retry 30 --retry-connrefused --retry-delay 1 127.0.0.1:8080/healthz; echo

The admin adds three people, and two funds that Ann manages. Her account's id is 2.

    api() { curl -s "127.0.0.1:8080$2" -H "Authorization: Bearer $1" ${3:+--json "$3"}; echo; }
    hire() { api $ADMIN_TOKEN /accounts "{\"name\":\"$1\",\"role\":\"$2\"}" | sed 's/.*"token":"\([^"]*\)".*/\1/'; }
    ANN=$(hire ann manager); TOM=$(hire tom trader); OLGA=$(hire olga operations)
    api $ADMIN_TOKEN /funds '{"code":"GROWTH","name":"Growth Fund","manager_id":2}'
    api $ADMIN_TOKEN /funds '{"code":"VALUE","name":"Value Fund","manager_id":2}'

Ann asks for 7,000 shares for one fund, and 3,000 for the other. Tom places the order in lots of 100, records two
fills that come to 900 shares, and allocates the day.

    api $ANN /requests '{"fund":"GROWTH","symbol":"ACME","side":"buy","shares":7000}'
    api $ANN /requests '{"fund":"VALUE","symbol":"ACME","side":"buy","shares":3000}'
    api $TOM /orders '{"symbol":"ACME","side":"buy","broker":"BRK","lot_size":100}'
    sleep 1; NOW=$(date -u +%FT%TZ); TODAY=${NOW%T*}
    api $TOM /orders/1/fills '{"reference":"x1","shares":500,"price":10.00,"executed_at":"'$NOW'"}'
    api $TOM /orders/1/fills '{"reference":"x2","shares":400,"price":10.09,"executed_at":"'$NOW'"}'
    api $TOM /orders/1/allocate '{"through":"'$TODAY'"}'
    api $ANN /allocations

The last reply shows that GROWTH has 600 shares and VALUE has 300, both at the average price of 10.04. Their exact
proportions were 630 and 270, so rounding down to lots shorted VALUE more, and it got the leftover lot.

Olga loads the broker's confirmation of VALUE's shares, which agrees. Then the broker takes back the second fill.

    api $OLGA /confirmations '{"confirmations":[{"broker":"BRK","reference":"c1","order_id":1,
      "trade_date":"'$TODAY'","fund":"VALUE","symbol":"ACME","side":"buy","shares":300,"price":10.04,"cost":3012}]}'
    api $TOM /fills/2/cancel '{}'
    api $OLGA /reports/corrections
    api $OLGA /reports/disagreements
    kill $!

The corrections take GROWTH down to 400 shares and VALUE to 100, at 10.00. The disagreements now list c1, for its
shares, price and cost. The last command stops the server.

## Running it in production
`stet release` builds the program to ship. Set `DATABASE_URL`, and an `ADMIN_TOKEN` of at least 16 bytes, and run
it. `HOST` and `PORT` say where it listens, and `HOSTS` lists the names that it answers to. It creates and upgrades
its own tables. **Stop an older build before a newer one upgrades its database,** since the upgraded database may
refuse what the older one writes.

## The words that it uses
- A **request** is a fund's wish to buy or sell some shares. It's **standing** from when it's made until it's
  withdrawn.
- An **order** combines the requests for one stock and side. It takes those that are waiting when it's placed, and
  later ones join it until it's closed. Its **terms** are the commission and the fee that the broker charges.
- A **lot** is the number of shares that an order is divided in, such as 100.
- A **fill** is a piece of the order that the broker has traded. It's **standing** unless it has been cancelled.
- A fund's **open demand** is its standing requests in the order, less all that it has had from that order.
- A **division** hands out a run of one day's fills. A day has one, unless a request is made or withdrawn between
  two of its fills.
- An **allocation** is one fund's shares, price, cost and charges from one order on one day. A day has none until a
  trader allocates it.
- A **correction** records a change to an allocated day, which comes from a cancelled fill, a late one or new terms.
- A **confirmation** is the broker's own account of one allocation. It's **in force** until a newer version replaces
  it, or operations staff void it. They load confirmations a **file** at a time, which is a list in one call.
- A broker's **tolerance** is the amount by which its figures may be out without counting as a problem.

## How a day is divided
1. The day's fills are divided together. If a request is made or withdrawn between two of them, a new division
   begins there, and each goes by the open demand of its own time.
2. Each fund's exact proportion of a division is rounded down to whole lots.
3. The leftover lots go one each to the funds that rounding has shorted most over the order so far, once
   any lot that was begun earlier in the day is complete. Shares that don't make a lot go to the next in
   line, and a tie goes to the fund that asked first. Each proportion counts to a billionth of a share.
4. Everyone pays the day's average price. The day's cost is rounded to the cent once, and then split.
5. The day's commission is its shares times the order's `commission_per_share`, or its `minimum_commission` if
   that's more. Its fee is its cost times `fee_per_million`, over a million. Each is rounded to the cent once,
   and split among the funds as the cost is. A day with no standing fills has neither.
6. An allocation's `net` is its cost plus its `commission` and `fee` for a buy, and less both for a sale, so it
   may be negative. A correction has `old_` and `new_` fields for all three, and `net_change`.

## An order's terms
Each term is 0 if it's left out when the order is placed.

| Term | From 0 to | Decimals |
|-|-|-|
| `commission_per_share` | 100 | 6 |
| `minimum_commission` | 1,000,000 | 2 |
| `fee_per_million` | 100,000 | 2 |

A trader puts them right with `POST /orders/:id/terms`, even once the order is closed. A term that's left out
there stays as it is, and a null or any other field gets 400. The reply is the order, whose `terms_changed_at`
and `terms_changed_by` are for its latest change. Sending no terms, or those that it has, isn't a change.

The order is then charged as if it had been placed on the new terms, including the days that are already
allocated. Each allocation whose charges change gets a correction, whose `reason` is `changed_terms` and which
has no `fill_id`. Nobody's shares, price or cost change.

## How a file of confirmations loads
A confirmation may give a `commission` and a `fee`, which are 0 if left out and never negative, and a `net`, which
is otherwise worked out from its own side and figures. Leaving one out is the same as giving that value.

A confirmation is known by its broker and reference. The first of these that fits says what becomes of it.

| If it | Then | In the reply |
|-|-|-|
| Equals the one in force | Nothing changes | `unchanged` counts it |
| Equals a replaced or voided version in every field | Nothing changes | `stale` lists that version's id, or the newest's if several are equal, in the file's order |
| Has none in force | It's put in force | `added` counts it |
| Has the order, day and fund of the one in force | It replaces that one | `replaced` counts it |
| Is for another order, day or fund | The whole file is refused | 409 `reference_in_use`, naming the reference and the id in force |

So a file that has loaded once changes nothing when it's loaded again. If a broker amends back to an earlier
version, or a void was a mistake, restore the id that `stale` gives. That puts it in force by the last three
rows, as if it were new.

A broker's reference stands for one trade at a time. If the broker uses it again for another, or amends a
confirmation's order, day or fund, the file is refused until the one in force is voided. A voided confirmation
no longer confirms its trade, and isn't reported if it disagrees.

## How a confirmation is checked
`/reports/disagreements` lists each confirmation in force that has `problems`, beside its allocation's figures.
The tolerance is that of the order's broker, whichever broker the confirmation names. It's 0 until it's set, and
applies at once to old orders and new.

| Problem | When |
|-|-|
| `no_allocation`, `duplicate` | Its order, day and fund have no allocation, or have another confirmation |
| `broker`, `symbol`, `side`, `shares` | That differs at all |
| `price` | The difference, times the allocated shares, is more than the tolerance |
| `cost`, `commission`, `fee` | That is out by more than the tolerance |
| `net` | It's out by more than the tolerance, and none of the last three is |

`/reports/tolerated` lists those that have no problem, but differ in price, cost, commission, fee or net. In place
of `problems` each has `net_difference`, which is its net less the allocation's.

## Routes
Send `Authorization: Bearer TOKEN`. A write that's sent again with the same `Idempotency-Key` header is
done once, unless it makes a token. A refusal has an `error`, and often a `code` or the bad `field`.

A field or a query parameter that a route doesn't take gets 400, naming it, on every route but `/healthz`. A route
that takes no body, including a `GET`, accepts only none or `{}`.

| Role | Route | Body |
|-|-|-|
| admin | `POST /accounts`, `GET /accounts` | `name`, `role`. The reply has the `token` |
| | `POST /accounts/:id/token`, `DELETE /accounts/:id/token` | |
| | `POST /funds` | `code`, `name`, `manager_id` |
| | `PUT /funds/:code/manager` | `manager_id` |
| manager | `POST /requests` | `fund`, `symbol`, `side` (`buy` or `sell`), `shares` |
| | `POST /requests/:id/withdraw`, while it waits for an order | |
| trader | `POST /orders` | `symbol`, `side`, `broker`, `lot_size`, and the market's `time_zone`, such as `America/New_York` (UTC if left out), and any terms |
| | `POST /orders/:id/terms` | any of the three terms |
| | `POST /orders/:id/fills` | `reference`, `shares`, `price`, `executed_at` |
| | `POST /orders/:id/allocate` | `through`, the last day to allocate |
| | `POST /fills/:id/cancel`, `POST /orders/:id/close` | |
| | `POST /orders/:order_id/requests/:id/withdraw` | |
| operations | `POST /confirmations` | `confirmations`, as above |
| | `POST /confirmations/:id/void`, `POST /confirmations/:id/restore` | |
| | `PUT /brokers/:code/tolerance` | `amount`, from 0 to 1,000, to the cent |

A cancellation is of the whole fill. To cut a fill, cancel it, and record the rest under a new reference, with the
same `executed_at` so that it goes to the same requests.

Anyone who's signed in may read the rest. A list is `{"items", "next"}`, and takes `limit` (up to 1,000)
and `after`, which is the last page's `next`. A field with no value is left out.

| `GET` | Filters |
|-|-|
| `/funds`, `/orders/:id`, `/brokers/:code/tolerance` | |
| `/requests` | `fund`, `symbol`, `order_id` |
| `/orders` | `symbol`, `open` |
| `/orders/:id/fills` | `trade_date` |
| `/allocations` | `order_id`, `fund`, `trade_date` |
| `/confirmations`, `/reports/disagreements`, `/reports/tolerated`, `/reports/unconfirmed` | `order_id`, `trade_date` |
| `/reports/unfilled` | `fund`, `symbol`, `order_id`, `status` (`waiting`, `working`, `unallocated` or `closed`) |
| `/reports/corrections` | `order_id`, `fill_id`, `fund` |

An unfilled request is `waiting` for an order, `working` in an open one, or left over from one that's `closed`. Its
figures count only what has been allocated. So while a closed order has a standing fill on a day that isn't
allocated, all of its rows are `unallocated`, and a manager should wait before asking again.

## Limits
### Size and speed
An order holds at most 1,000 requests, a billion shares and 50,000 fills. A price is at most ten million, and a file
has at most 10,000 confirmations.

Allocating, cancelling and changing terms take time for each fund on each day that they reach. With 1,000 funds over
20 days, each takes a second or two. Over two years, slow/longest.sh has taken up to 80 s to allocate, 52 s to cancel
the first fill and 93 s to change terms, in about 550 MB. On a slower machine those took 84 s, 68 s and 117 s. Such a
call may use 1 GB and five minutes.

A large order and the other orders can get each other's calls refused with 503, which saves nothing. While other
orders were being filled, two of three changes of terms got 503 with 990 funds over just 20 days. So allocate fewer
days at a time, and cancel a large order's fills or change its terms when the desk is quiet.

A report with no filter reads the firm's whole history. With a million confirmations, each page of the disagreements
or the tolerated took about 2.5 s, against 0.1 s for one day's. With a million old requests, the unfilled report
took about 4 s, against 0.6 s for one of ten funds' and 2 ms for `waiting`. In a new database, loading an old file
again has timed out when all 10,000 of its confirmations were for one trade. It was quick a minute later, once
Postgres had analyzed the table.

### What can't be put right
An order's lot size, time zone and broker can't be changed, so check them before you place it. It keeps its requests
when it's closed, so a new order in its place can't take the fills that have already happened.

A leftover lot can get a real late fill or a real cancellation refused. It takes a nearly full order, and a fill from
while a withdrawn request stood. The change gives a leftover lot to a fund that then has too little open demand for
its later shares. No division keeps all of the rules there, so nothing changes.
- A late fill gets 409 `overfilled`. Say that A and then B ask for 500 each, B's request is withdrawn, and 500 fill.
  A fill of 100 from before the withdrawal is refused, since the tie gives its lot to A, which would then have 600.
- A cancellation gets 409 `no_room`, with the day of the later fill, and the fill stays.

### Mistakes that aren't caught
A request that's withdrawn while it waits belongs to the next order for its stock and side, since that order may
have been phoned in already. So a fill whose time is mistyped as from while the request stood will reach it,
however long ago that was. Cancel such a fill, and record it again under a new reference.

A new fill's or confirmation's reference gets 400 if it's padded, or has a control character or an invisible one
(a Default_Ignorable_Code_Point in Unicode). Other references that look alike still count as different, such as
"x1" and "X1", a Latin "x" and a Cyrillic one, or "é" as one character and as two. A fill that's sent under both
is recorded twice.

A file doesn't say when it was issued. So an old version that was never loaded counts as new, and replaces a
later one, which then has to be restored.

## What's proved and what's only tested
### Proved
Stet's prover has shown that these hold of the calculation that turns an order's terms, requests and fills into
allocations. They hold for every order that it can be given, with any number of funds and days.
- No share or cent is lost or made up. A day's shares add up to its fills, and its costs to their value, rounded to
  the nearest cent.
- Every fund has the day's average price, and pays its shares' part of the day's cost to within a cent.
- A day's commissions and fees add up to what the terms give, and each fund pays its shares' part of each to within
  a cent.
- No fund gets more than it asked for, or shares from a fill that happened before it asked. A withdrawn request has
  no part in later fills.
- Each fund gets exactly the shares that steps 1 to 3 above give it. In each division, that's within a lot of its
  proportion. Of the funds that get shares and still want more, at most one is left with part of a lot for the day.
- No fund begins a leftover lot ahead of one that still wants shares and was shorted more, or was shorted as much
  and asked first.
- The terms change nobody's shares or price. That they can't move a cent of cost between funds is proved only of the
  step that prices a day.
- The fills are refused exactly when some division has more shares than the open demand, and the refusal names the
  first such day. So they're always refused if more had been filled than asked for. They're never refused if, at
  each fill, the standing requests covered all that had been filled.

It's also proved that comparing an order's old allocations with its new ones, to make corrections, finds just those
that differ.

No proof covers what's read from the database or saved to it, including the days that earlier calls saved. So it
isn't proved that the calculation is given every request that stood at a fill. That it's given the fills in order is
checked on every call. The proofs say nothing of a call that crashes, which gets 500 and saves nothing.

### Checked by the database
The database refuses any change that would break one of these rules, whatever made it.
- Each allocated day's shares and costs equal those of its standing fills. Each fund has their average
  price, and its part of the cost to within a cent.
- Each allocated day's commissions and fees are what the order's terms give, and each fund has its part of
  each to within a cent.
- No fund has more than its standing requests in the order, or shares that can only have come from a fill
  before it asked. A withdrawn request counts for no more than was filled while it stood.
- A new order takes every request that waits for its stock and side, including the withdrawn ones.
- Once a day is allocated, it stays so. A transaction that adds, changes or removes one of its
  allocations, even just a charge, has to add corrections that lead from what that was to what it is, and
  its corrections can't come to a change that it didn't make. The two are compared by 64-bit fingerprints
  that are kept in a table, so this guards against mistakes, and not against someone who edits that table.
- A correction for new terms leaves the shares, price and cost as they were. Any other names its fill.
- A correction is never altered or removed.

The database doesn't check proportions, lots, or who gets the leftovers.

### Only tested
- The calculation is given the right terms, requests and fills, with the requests oldest first. Each fill belongs to
  the right day, and a call saves the right days.
- A day with several divisions ends in whole lots, if its requests and its total are whole lots and no request is
  withdrawn.
- A day's odd cents go to the right funds, and every net is right.
- A fill is refused for its time, its reference or the order's limits, and each refusal has the right code.
- A correction names the right fill and reason.
- A change of terms replaces just the terms that it gives, records who made it and when, and leaves other orders
  alone.
- Confirmations are loaded, voided, restored and checked as described above, and all five reports are right.
- An unknown fund is refused, and so is a field or a parameter that a route doesn't take.
- Each route is open only to its role, and the rules hold when calls race or the server crashes.
- A database from an earlier build is upgraded with its figures unchanged.
- On a long history, with any filter, the unfilled report reads the fills only of requests that are short, and
  Postgres spends at most a tenth of the call compiling it. The second rests on Postgres's estimates, and was tested
  on version 15 with its default settings.

Besides examples, the tests send random histories of orders, withdrawals, fills, terms and confirmations through the
routes. After each step, they compare the allocations and the reports with those of a slow model that shares no code
with the service.

## Working on it
`stet test` runs the tests, and `stet prove` checks the proofs. `stet test --scripts` also takes the largest order,
the largest files and a long history through the built server, and slow/ has longer runs. NOTES.md has the rules that
must always hold, and the finer ones.

| To find | Look in src/ at |
|-|-|
| The routes | main.stet, which lists a module for each kind |
| Who may call a route, and which rows it reaches | access.stet |
| The proved calculation | calculation.stet, which uses ledger.stet, lots.stet, pricing.stet and charges.stet |
| The rule that it's proved to follow | specs/calculation.stet and standings.stet |
| The proved comparison behind corrections | changes.stet |
| The code that feeds those and saves their answers | replay.stet, allocations.stet and corrections.stet |
| Today's tables, and the rules that the database checks | database.stet |
| The tests' helpers, the slow model and the random histories | main.tests, model.tests and history.tests |
