# Notes

## Open questions
1. **What price does a fund pay if it asks partway through a day?** The spec wants one average price,
   and also that a fund never shares in a fill from before it asked. Here its *shares* come only from
   later fills, but it pays the whole day's average, which the earlier fills have moved. The other
   readings are two prices in one day, or making it wait for the next day.
2. **Over what period is "shorted most" measured?** Here it's the whole order so far, including the
   shares being divided, so that a small fund doesn't lose the rounding every day.
3. **Should a cancelled fill change later days?** Here it does. The order is divided again as if the
   fill had never happened, since the later days' open demand depended on it.
4. **May a confirmation be a little off?** Here it may not: a cent of cost or a millionth in the price
   is reported. The spec gives no tolerance, commissions, fees or second currency, so there are none.
5. **May a fund leave an order that has begun to fill for it?** The spec has no withdrawals. Here it
   may not, so the trader closes the order, and the funds that still want shares ask again.

## What must always hold
1. A day's allocated shares and costs add up exactly to that day's fills.
2. A fund never gets shares from a fill that happened before it asked, or more than it asked for.
3. Each fund gets its proportion of the shares to within a lot, and leftover lots go first to the
   funds that rounding has shorted most.
4. Every fund pays the day's one average price, to the cent.
5. An allocation never changes without a correction that says what it was and what it is now.
6. A confirmation that disagrees with the allocation as it now stands is always reported.
7. Only a fund's own manager asks for it, only traders record fills, and only operations staff load
   confirmations.
