# Notes

## Rules that must always hold
1. **No overshoot.** No new order could take the whole hedge, booked contracts included, past its current target, even if everything outstanding fills.
2. **Live until confirmed.** An order counts as able to fill until the exchange confirms that it can't. Asking to cancel or reduce it frees nothing.
3. **Each fill counts once,** and so does each bust, however late or often it's reported. A month's hedge is exactly its booked contracts plus its fills less its busts.
4. **No tonnage is lost.** Each deal and booking counts once, and what's too small for a contract carries forward exactly.
5. **Traders set the limits.** Every order and amendment is at the traders' price, and no new order goes over their cap.
6. **The desk never trades with itself.** A month never has a buy and a sell outstanding together.
7. **The hedge keeps up.** Whatever the limits allow is on order, unless the month is paused or close enough. What's no longer needed is withdrawn either way.
8. **The first answer stands.** The gateway gets `conflicting_answer` for the acceptance of a placement or an amendment that was rejected first, and for the rejection of an amendment that was accepted first, however late it comes. If another reason also applies, it gets that one.
9. **No false alarm.** An exchange that gives each request one answer never gets `conflicting_answer`, however late, repeated or out of order its reports are.
10. **A refusal changes nothing,** even if the report carries a higher total.
11. **A booking counts whole or not at all,** and no instruction ever rests on part of one.
12. **Close enough.** No order is placed for a month whose hedge is no further from its target than the traders' tolerance, on either side. Contracts that are only on order don't count as hedged.
13. **A tolerance of 0 holds nothing back.** It's what limits have if they leave it out.
14. **Stop when in doubt.** After either of these, a month is paused, and places nothing until limits are sent again:
    - a report that raises the highest bust of an order that `open_orders` listed as `amending` just before
    - any report whose total is above what its order had filled plus what counted as able to fill, just before
15. **No false pause.** An exchange that keeps its word never causes the second of those, however its reports are delayed or repeated.
16. **No month is hidden.** No month with beans, futures, an open order or a pause is missing from `months()`.

## Other rules
- Tonnage is rounded toward zero, so the target is never larger than the beans. Selling enough beans to drop below a whole contract buys one back, unless the month is close enough.
- Leftover tonnage stays in its delivery month, and is added to that month's next deal. To roll it, book a sale in one month and a purchase in the other.
- A gram of beans is enough for `months()` to list a month. Limits aren't, and nor are booked contracts that fills have offset.
- Traders set a selling price, a buying price and a cap for each month. Those have no defaults. A buying price may be above the selling price.
- At the cap, each fill may place a new order.
- A month that's further off than its tolerance orders toward the target itself. If the cap holds some of that back, the rest is only ordered while the month is still too far off.
- A month that's close enough still amends and cancels its orders, just as any other does. So an order that the target still needs stays on when its month comes close enough, but isn't replaced if it's canceled.
- A month that's close enough pauses just as any other does.
- A report gives its order's running total of fills. A lower total is taken as a late report.
- A deal or a booking can't be edited. A correction is a new one for the difference.
- Bookings and deals share their ids, and a deal is the same as a booking of one leg with no contracts. A repeat, with its legs in any order, is taken and changes nothing. A leg whose amounts are both 0 is still a leg, so adding one makes a different booking.
- A booking is a fact. It's taken with no limits set, in a paused month, and when it takes the hedge past its target. Any excess is traded back within the traders' limits, and its contracts don't use up the cap.
- A booking's new orders are numbered earliest month first, and its instructions come lowest order number first.
- A booking is refused for the first of these that applies to any leg: `bad_booking` (no legs, or a month named twice), `bad_month`, `deal_id_reused`, `position_too_large`. The limit of 10^18 contracts applies to `booked` as well as to `hedged`.
- An order counts in the hedge for its highest total less its highest bust, even after it has ended. Busted contracts don't go back on the order, and whatever is then needed is ordered afresh.
- A bust's report counts as a fill of its total too. It's refused with `impossible_fill` if the bust is negative or above that total. The limit on contracts is judged on the hedge after the whole report.
- A report that starts a pause is still counted, and the pause starts before anything is placed for it. A deal, a booking, and a repeated or refused report never start one.
- A larger target gets a new order, and the old ones keep their place in the queue. A smaller one withdraws the newest orders first.
- An order that's still wanted is amended, and not replaced. Contracts that it has been asked to give up don't push out a newer order.
- An amendment isn't a "new order" for the rule against overshoot. So an order is repriced even while unconfirmed cancels leave more outstanding than the target needs.
- A fill counts as the acceptance of an order that hasn't had one yet. A total of 0 doesn't. So an order that's canceled with no answer and no fills can still get either answer first.
- A rejection doesn't end an order that was accepted, or that filled first. It's refused while the order is open, and harmless afterward.
- A cancel may be both accepted and rejected, in either order, since only `canceled` ends an order.
- An order has one request at a time. Until that's answered it isn't amended or canceled, even if the limits are withdrawn.
- An order whose amendment was rejected is canceled, if it still needs to change, and whatever is then needed is ordered afresh.
- A rejected cancel doesn't pause its month, and is only retried when limits are sent.
- An order whose cancel was rejected is taken as likely to fill, so other orders shrink to make way for it. When limits are sent, it's only canceled again if it's still unwanted, and may be amended again otherwise. If the exchange ends it before then, the month doesn't pause.
- A paused month still amends and cancels its orders. An unasked cancel doesn't pause a month if the order had already filled all that its amendment asked for.
- A fill that comes after the exchange confirmed that it couldn't is still counted, up to the quantity that the order was placed with. It pauses its month, so any excess over the target is only traded back once limits are sent again, and not if the month is close enough.
