# Notes

## Open questions
- **Where does leftover tonnage carry forward to?** It stays in its delivery month and is added to that month's next deal. It never moves to a later month, since that month's contract has a different price. To roll it, report a sale in one month and a purchase in the other.
- **Which limits do traders set?** SPEC.md only names price limits. Each month has a selling price, a buying price and a cap on the contracts that may be working at once. The library has no defaults.
- **Does the gateway have each order's running total of fills?** It has to give that (CumQty in FIX), and not the size of one fill. That's what makes a repeated, late or missing fill harmless.
- **What about futures that the keeper didn't order, or a trade that the exchange busts?** SPEC.md has no report for either, so the keeper can't be told, and takes a lower total as a late report. A desk that starts with a hedge should report only its unhedged tonnage. If it then sells beans, its whole hedge can be larger than the beans by less than one contract.
- **Should a rejection end an order that the exchange has already accepted?** FIX allows that, but SPEC.md only lets a confirmed cancellation free an order, and the rejection may be of a second copy. So the report is refused, and the order still counts. Believing it would save a person's check, at the risk of hedging twice.
- **Should other conflicting answers be refused too?** If an order is rejected and then accepted, or an amendment gets both answers, the first stands, with no alert. If that one was false, the keeper can count too little as open, and overshoot. Refusing the second would mean remembering each rejection.
- **Should a cancel overtake an unanswered request?** It waits, so if traders withdraw their price while an answer is missing, the order can trade until the gateway gets that answer. Sending it at once needs an exchange that takes two requests for one order.
- **Should a rejected cancel be retried sooner, or pause the month?** It's only retried when limits are sent. Until then the order can fill, and holds up the other side, while the month isn't shown as paused.
- **Is an amendment a "new order" for the rule against overshoot?** It isn't, since it never adds contracts. So an order is repriced even while unconfirmed cancels leave more outstanding than the target needs. Waiting for those would leave it at a price that traders no longer want.

## Rules that must always hold
1. **No overshoot.** No new order could take the hedge past its current target, even if everything outstanding fills.
2. **Live until confirmed.** An order counts as able to fill until the exchange confirms that it can't. Asking to cancel or reduce it frees nothing.
3. **Each fill counts once,** however late or often it's reported.
4. **No tonnage is lost.** Each deal counts once, and what's too small for a contract carries forward exactly.
5. **Traders set the limits.** Every order and amendment is at the traders' price, and no new order goes over their cap.
6. **The desk never trades with itself.** A month never has a buy and a sell outstanding together.
7. **The hedge keeps up.** Whatever the limits allow is on order, and what's no longer needed is withdrawn.

## Other rules
- Tonnage is rounded toward zero, so the hedge is never larger than the beans. Selling enough beans to drop below a whole contract buys one back.
- A deal can't be edited. A correction is a new deal for the difference.
- A larger target gets a new order, and the old ones keep their place in the queue. A smaller one withdraws the newest orders first.
- An order that's still wanted is amended, and not replaced. Contracts that it has been asked to give up don't push out a newer order.
- A fill counts as the acceptance of an order that hasn't had one yet. A total of 0 doesn't.
- An order has one request at a time. Until that's answered it isn't amended or canceled, even if the limits are withdrawn.
- An order whose amendment was rejected is canceled and replaced, if it still needs to change.
- An order whose cancel was rejected is taken as likely to fill, so other orders shrink to make way for it. When limits are sent, it's only canceled again if it's still unwanted, and may be amended again otherwise. If the exchange ends it before then, the month doesn't pause.
- A paused month still amends and cancels its orders. An unasked cancel doesn't pause a month if the order had already filled all that its amendment asked for.
- A fill that comes after the exchange confirmed that it couldn't is still counted, up to the quantity that the order was placed with. Any excess over the target is traded back.
