# Notes

## Open questions
None.

## Rules that must always hold
1. **No overshoot.** No new order could take the hedge past its current target, even if everything outstanding fills.
2. **Live until confirmed.** An order counts as able to fill until the exchange confirms that it can't. Asking to cancel or reduce it frees nothing.
3. **Each fill counts once,** however late or often it's reported.
4. **No tonnage is lost.** Each deal counts once, and what's too small for a contract carries forward exactly.
5. **Traders set the limits.** Every order and amendment is at the traders' price, and no new order goes over their cap.
6. **The desk never trades with itself.** A month never has a buy and a sell outstanding together.
7. **The hedge keeps up.** Whatever the limits allow is on order, and what's no longer needed is withdrawn.
8. **The first answer stands.** The gateway gets `conflicting_answer` for the acceptance of a placement or an amendment that was rejected first, and for the rejection of an amendment that was accepted first, however late it comes. If another reason also applies, it gets that one.
9. **No false alarm.** An exchange that gives each request one answer never gets `conflicting_answer`, however late, repeated or out of order its reports are.
10. **A refusal changes nothing,** even if the report carries a higher total.

## Other rules
- Tonnage is rounded toward zero, so the hedge is never larger than the beans. Selling enough beans to drop below a whole contract buys one back.
- Leftover tonnage stays in its delivery month, and is added to that month's next deal. To roll it, report a sale in one month and a purchase in the other.
- Traders set a selling price, a buying price and a cap for each month. There are no defaults.
- A report gives its order's running total of fills. A lower total is taken as a late report.
- A deal can't be edited. A correction is a new deal for the difference.
- A larger target gets a new order, and the old ones keep their place in the queue. A smaller one withdraws the newest orders first.
- An order that's still wanted is amended, and not replaced. Contracts that it has been asked to give up don't push out a newer order.
- An amendment isn't a "new order" for the rule against overshoot. So an order is repriced even while unconfirmed cancels leave more outstanding than the target needs.
- A fill counts as the acceptance of an order that hasn't had one yet. A total of 0 doesn't. So an order that's canceled with no answer and no fills can still get either answer first.
- A rejection doesn't end an order that was accepted, or that filled first. It's refused while the order is open, and harmless afterward.
- A cancel may be both accepted and rejected, in either order, since only `canceled` ends an order.
- An order has one request at a time. Until that's answered it isn't amended or canceled, even if the limits are withdrawn.
- An order whose amendment was rejected is canceled and replaced, if it still needs to change.
- A rejected cancel doesn't pause its month, and is only retried when limits are sent.
- An order whose cancel was rejected is taken as likely to fill, so other orders shrink to make way for it. When limits are sent, it's only canceled again if it's still unwanted, and may be amended again otherwise. If the exchange ends it before then, the month doesn't pause.
- A paused month still amends and cancels its orders. An unasked cancel doesn't pause a month if the order had already filled all that its amendment asked for.
- A fill that comes after the exchange confirmed that it couldn't is still counted, up to the quantity that the order was placed with. Any excess over the target is traded back.
