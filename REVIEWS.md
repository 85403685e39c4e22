# Reviews

## 2027-01-08, at d51771e
**No bug was found.** README.md was wrong about when a month pauses, as set out below.

### What was tried
All of it went through the released library, from C++.
- Six million random events, under the sanitizers, against a separate model of the positions, fills, new orders and refusals. They had ties, repeats, conflicting answers, empty bookings and numbers at the ends of 64 bits. The two always agreed.
- A million deals, orders, bookings and rejections, deal ids that differ only in their high bits, and 20,000 open orders in a month. Times and memory fit README.md's figures. With 20,000 open, repricing them all takes 2 s, and the keeper is as fast as before once they've gone.
- README.md's examples, the small gateway, and the gaps that README.md and NOTES.md name.

### For the owner to decide
Each of these looks deliberate, but could cost the desk money. Each starts with contracts of 100 t, a selling price of 1050, a cap of 50, and a purchase of 1,000 t that places order 1 to sell 10.

1. **A fill of a rejected order raises no alarm.** After `rejected(1, 0)`, limits place order 2 for 10. `filled(1, 4)` is then counted with no refusal or pause, though it shows that order 1 is live, and may have 6 more resting. Order 2 is cut to 6 and fills, and `filled(1, 10)` leaves the hedge at -16 against a target of -10, so 6 are bought back. An acceptance in that fill's place gets `conflicting_answer`. Should the desk be told of the fill too?
2. **A rejected cancel can stop a month's hedging while it shows no pause.** The price goes up to 1100, and the exchange rejects both the amendment and the cancel that follows. Selling 4,000 t then sends nothing. The target is +30, order 1 still sells 10 at 1050, and `is_paused` is false. Only `open_orders` shows why, and nothing is retried until limits are sent. The owner has settled this before.
3. **A cap of 0 doesn't pull an order whose request is unanswered.** Order 1 is accepted, and its amendment to 1100 gets no answer. Selling all the beans and setting the cap to 0 sends nothing, so 10 still rest at 1050. That's settled too, but README.md gives a cap of 0 as the way to stop trading.
4. **A month that's close enough still chases the price.** With a tolerance of 2 and `filled(1, 8)`, a price of 1000 amends the last 2 contracts to it, where the ticket says that the keeper "leaves it alone". This is NOTES.md's open question.
5. **A tolerance can leave futures in a month with no beans.** With a tolerance of 2 in May and July, order 1 fills, and (May, -1000, 8), (July, 1000, -12) is booked. Nothing is sent, and May stays short 2, into delivery if nobody looks. The desk is short 14 against 10, since the months' tolerances add up.
6. **A deal in a mistyped month is never hedged, and nothing says so.** 5,000 t in 202706, which has no limits, is taken and sends nothing. No call lists the months that have a position, so only a gateway that asks for that month's status sees it.

### README.md's list of what's proved
It said that a month pauses exactly when an order ends "short of the quantity last asked for, which is 0 after a cancel". Two cases go against that. In both, pausing is right, and is what the claims say, so the sentence needs correcting and not the code.
- Order 1 is accepted, the beans are sold, and its cancel is rejected. The beans are bought again, and limits are sent. `canceled(1, 0)` pauses the month.
- Order 1 is accepted, and an amendment to 4 is rejected after the target has gone back to -10. `canceled(1, 5)` pauses the month.

## 2027-01-08, a second review, at 178bcdc
**No bug was found in the library.** One piece of README.md's advice to gateways can make the hedge overshoot, as set out below.

### What was tried
This looked where the first review didn't, again through the released library, from C++.
- 21 million events against a separate model of amendments, cancels, pauses and `open_orders`. They came from an exchange that kept its own books, reordered and repeated its reports, and met an amendment that fills had overtaken by accepting it, rejecting it or canceling the order. Every instruction matched, the traffic always died down, and every run ended on target.
- 126,000 restarts by replay during those runs, some between saving an event and sending its instructions. Reporting each unsent request as rejected always recovered.
- README.md's steps for each of the three kinds of conflicting answer. They work.
- Four keepers on four threads, and one keeper shared under a lock or handed between threads. Also static, LTO and plug-in builds. Valgrind found no race or leak in the library.
- Slips in a C++ call, such as a bare price or missing braces. The compiler or the keeper objects, though a `double` for `tonnes` only gets a warning from GCC, and can lose a gram.
- The slowest single call, which was 0.6 ms in the first 100,000 orders, and 14 ms in the first 1.1 million.

The cases below start as the first review's do, with order 1 selling 10 at 1050, unless they say otherwise.

### README.md's advice fails when a bust crosses an amendment
For an exchange that lowers its total after a bust, README.md says to take the busted contracts off an amendment's quantity before sending it. A gateway can't do that for a bust that it hasn't heard of yet.
- **Input:** `filled(1, 4)`, and a price of 1049, so the gateway sends an amendment for 10. Before that arrives, the exchange busts the 4 and reopens none, which leaves an order for 6 with none filled. The gateway reports `busted(1, 4, 4)`.
- **Right answer:** at most 10 contracts rest, since SPEC.md lets no new order take the hedge past its target. That's what happens if the bust is heard first.
- **What happened:** order 2 was placed for 4, and the amendment took order 1 back up to 10, so 14 rested while `selling` was 10. All 14 filled. Order 1's totals from 11 to 14 were refused with `impossible_fill`, which was the first warning. `status` then showed a hedge of -10, where the true one was -14.

The library does what the ticket on busts asked, and an exchange whose totals keep the busted contracts isn't affected. But README.md only warns of an exchange that reopens them itself. To recover, report `filled(1, 10)`, and book the other 4.

### For the owner to decide
Each of these looks deliberate, but could cost the desk money.

1. **A fill beyond an accepted amendment raises no alarm, and the keeper may then trade against that order.** Order 1 is accepted, 600 t is sold, and its amendment to 4 is accepted. `filled(1, 6)` shows that the amendment didn't hold, so 4 more may be resting. The keeper drops order 1 with no cancel, refusal or pause, and places order 2 to buy 2. This is like the first review's case 1, and one decision could cover both.
2. **Under the cap, each partial fill places a new order.** With Chicago's contracts and a cap of 50, a cargo of 60,000 t needs 440. Filled one at a time, that takes 391 orders, and one change of price midway sends 50 amendments. In fills of 1 to 5 it took 253 orders. Does the desk's broker or exchange limit messages, or charge for them?
3. **Any change of price ends a pause.** After `rejected(1, 0)`, a price of 1051 places order 2 for 10, and so on for each rejection and each new price. If the traders' prices follow the market automatically, a pause only lasts until the next tick, even when a risk desk pulled the order on purpose.
4. **A buying price above the selling price is taken.** With order 1 filled, limits that sell at 1 and buy at 999,999 aren't refused. Selling a gram and buying it again then places an order at each. Traders may want crossed prices so as to fill at once, but nothing catches two that were swapped.
