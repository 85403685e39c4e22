# Notes

## Rules that must always hold
1. **No overshoot.** No new order could take the whole hedge, booked contracts included, past its current target, even if everything outstanding fills.
2. **Live until confirmed.** An order counts as able to fill until the exchange confirms that it can't. Asking to cancel or reduce it frees nothing.
3. **Each fill counts once,** and so does each bust, however late or often it's reported. A month's hedge is exactly its booked contracts plus its fills less its busts.
4. **No tonnage is lost.** Each deal and booking counts once, and what's too small for a contract carries forward exactly.
5. **Traders set the limits.** Every order and amendment is at the traders' price, and no new order goes over their cap.
6. **The desk never trades with itself.** A month never has a buy and a sell outstanding together.
7. **The hedge keeps up.** Whatever the limits allow is on order, unless the month is paused or close enough, when no order is placed. A tolerance of 0 holds nothing back. What's no longer needed is withdrawn either way.
8. **The first answer stands.** The gateway gets `conflicting_answer` for the acceptance of a placement or an amendment that was rejected first, and for the rejection of an amendment that was accepted first, however late it comes. If another reason also applies, it gets that one. An exchange that gives each request one answer never causes it, however late, repeated or out of order its reports are.
9. **An event counts whole or not at all.** A refusal changes nothing, even if the report carries a higher total, and no instruction ever rests on part of a booking.
10. **Stop when in doubt.** After either of these, a month is paused, and places nothing until limits are sent again:
    - A report raises the highest bust of an order that `open_orders` listed as `amending` just before.
    - A report's total is above what its order had filled plus what counted as able to fill, just before. An exchange that keeps its word never causes this, however its reports are delayed or repeated.
11. **No month is hidden.** No month with beans, futures, an open order or a pause is missing from `months()`.

## Other rules
### Tonnage and months
- Tonnage is rounded toward zero, so the target is never larger than the beans. Selling enough beans to drop below a whole contract buys one back, unless the month is close enough.
- Carried tonnage only leaves its month if a sale there and a purchase in another month are booked.
- A gram of beans is enough for `months()` to list a month. Limits aren't, and nor are booked contracts that fills have offset.

### Bookings
- A deal is the same as a booking of one leg with no contracts. A repeat may have its legs in any order. A leg whose amounts are both 0 is still a leg, so adding one makes a different booking.
- Booked contracts don't use up the cap.
- A booking's new orders are numbered earliest month first, and its instructions come lowest order number first.

### Placing orders
- A month's prices and cap have no defaults. A buying price may be above the selling price.
- At the cap, each fill may place a new order, but only while the month is further off than its tolerance.
- A larger target gets a new order. The old ones are never enlarged, and keep their place in the queue.

### Amending and canceling
- The contracts that the target and the limits allow go first to orders whose cancel was rejected, which are likely to fill, and then to the rest, oldest first. Contracts that an order has been asked to give up don't push out a newer one. The tolerance plays no part in this.
- An order is amended to its share and the traders' price. It's only canceled if its share is nothing, or if it has to change and its last amendment was rejected. Whatever is then needed is ordered afresh.
- An amendment isn't a new order, so an order is repriced even while unconfirmed cancels leave more outstanding than the target needs.
- When limits are sent after a rejected cancel, the order is only canceled again if it's still unwanted, and may be amended again otherwise.

### Answers
- A fill counts as the acceptance of an order that hasn't had one yet. A total of 0 doesn't. So an order that's canceled with no answer and no fills can still get either answer first.
- The rejection of an order that was accepted, or that filled first, is harmless once the order has ended.
- A cancel may be both accepted and rejected, in either order, since only `canceled` ends an order.
- An answer to an older request never settles a newer one.
- A bust's report counts as a fill of its total too.

### Pauses
- A rejection or a cancellation only pauses a month if it takes away contracts that the keeper hadn't asked to withdraw. A rejected amendment doesn't count as asking, and a rejected cancel only counts until limits are sent again.
- A deal, a booking, a fill that crosses an unanswered request, and a repeated or refused report never start a pause. A month that's close enough pauses as any other does.
- An exchange keeps its word if no total is above what the order fills in the end, and an order fills no more than was placed, nothing if it's rejected, no more once it's canceled, and no further than the quantity or the total of an accepted amendment, whichever is higher.

### Refusals
- An event is only refused if it has a bad month or bad limits, is a bad booking, reuses the id of a different deal or booking, doesn't fit an order that was placed, rejects an open order that was accepted, is a conflicting answer, or takes a month past what it can hold.
- A month is YYYYMM, from 100001 to 999912. A price has to be above 0, and a cap can't be negative.
- A booking is refused for the first of these that applies to any leg: `bad_booking` (no legs, or a month named twice), `bad_month`, `deal_id_reused`, `position_too_large`.
- A bust gets `impossible_fill` if it's negative or above its report's total. The limit on contracts is judged on the hedge after the whole report.
