# Reviews

## 2027-01-08, at d51771e
**No bug was found.** README.md was wrong about when a month pauses, as set out below.

### What was tried
All of it went through the released library, from C++.
- Six million random events, under the sanitizers, against a separate model of the positions, fills, new orders and refusals. They had ties, repeats, conflicting answers, empty bookings and numbers at the ends of 64 bits. The two always agreed.
- A million deals, orders, bookings and rejections, deal ids that differ only in their high bits, and 20,000 open orders in a month. Times and memory fit README.md's figures. With 20,000 open, repricing them all takes 2 s, and the keeper is as fast as before once they've gone.
- README.md's examples, the small gateway, and the gaps that README.md and NOTES.md name.

### For the owner to decide
Each of these looks deliberate, but could cost the desk money. Each starts with contracts of 100 t, a selling price of 1050, a cap of 50, and a purchase of 1,000 t that places order 1 to sell 10.

1. **A fill of a rejected order raises no alarm.** After `rejected(1, 0)`, limits place order 2 for 10. `filled(1, 4)` is then counted with no refusal or pause, though it shows that order 1 is live, and may have 6 more resting. Order 2 is cut to 6 and fills, and `filled(1, 10)` leaves the hedge at -16 against a target of -10, so 6 are bought back. An acceptance in that fill's place gets `conflicting_answer`. Should the desk be told of the fill too?
2. **A rejected cancel can stop a month's hedging while it shows no pause.** The price goes up to 1100, and the exchange rejects both the amendment and the cancel that follows. Selling 4,000 t then sends nothing. The target is +30, order 1 still sells 10 at 1050, and `is_paused` is false. Only `open_orders` shows why, and nothing is retried until limits are sent. The owner has settled this before.
3. **A cap of 0 doesn't pull an order whose request is unanswered.** Order 1 is accepted, and its amendment to 1100 gets no answer. Selling all the beans and setting the cap to 0 sends nothing, so 10 still rest at 1050. That's settled too, but README.md gives a cap of 0 as the way to stop trading.
4. **A month that's close enough still chases the price.** With a tolerance of 2 and `filled(1, 8)`, a price of 1000 amends the last 2 contracts to it, where the ticket says that the keeper "leaves it alone". This is NOTES.md's open question.
5. **A tolerance can leave futures in a month with no beans.** With a tolerance of 2 in May and July, order 1 fills, and (May, -1000, 8), (July, 1000, -12) is booked. Nothing is sent, and May stays short 2, into delivery if nobody looks. The desk is short 14 against 10, since the months' tolerances add up.
6. **A deal in a mistyped month is never hedged, and nothing says so.** 5,000 t in 202706, which has no limits, is taken and sends nothing. No call lists the months that have a position, so only a gateway that asks for that month's status sees it.

### README.md's list of what's proved
It said that a month pauses exactly when an order ends "short of the quantity last asked for, which is 0 after a cancel". Two cases go against that. In both, pausing is right, and is what the claims say, so the sentence needs correcting and not the code.
- Order 1 is accepted, the beans are sold, and its cancel is rejected. The beans are bought again, and limits are sent. `canceled(1, 0)` pauses the month.
- Order 1 is accepted, and an amendment to 4 is rejected after the target has gone back to -10. `canceled(1, 5)` pauses the month.
