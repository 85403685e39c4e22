# Soybean Hedge Order Keeper
When an exporter buys soybeans, its desk sells futures to offset the price risk. This library keeps those futures orders matched to the beans. A C++ gateway tells it of deals, traders' limits and the exchange's reports, and it returns the orders to place, amend and cancel. It has no clock, connection or files.

Each delivery month is kept apart, and `status(month)` says where it stands:
- The **target** is the futures position, in whole contracts, that would offset the month's beans. It's negative when contracts should be sold.
- Tonnage that's too small for a contract is **carried**, and counts toward the month's next deal.
- **Hedged** is the futures position that the desk holds. Contracts that are only on order don't count. The keeper's orders move it toward the target.
- A month is **paused** when something has gone wrong at the exchange. It places no new orders until traders send its limits again.

## Try it
You need Stet, and a compiler with C++20, such as GCC 12. Save this as example.cpp, in this folder:
```cpp
#include <iostream>

#include "keeper.hpp"

int main() {
  constexpr int64_t may = 202705;
  hedge::Keeper keeper(136'077'711);  // One contract of 5,000 bushels, in grams.
  hedge::Instructions send = keeper.limits({.month = may,
                                            .sell_price = hedge::at(1050 * hedge::price_unit),
                                            .buy_price = hedge::no_price,
                                            .max_working = 50,
                                            .tolerance = 0});

  send = keeper.deal({.id = 1, .month = may, .tonnes = 3000 * hedge::tonne});
  std::cout << "Place order " << send[0].order << " to sell " << send[0].quantity << "\n";

  send = keeper.filled(send[0].order, 8);
  hedge_Status status = keeper.status(may);
  std::cout << "Target " << status.target << ", hedged " << status.hedged << ", selling "
            << status.selling << ", carried " << status.carried << " g\n";
}
```
Then build the library and run the example:
```sh
stet release hedge.stet --lib c -o dist/c
c++ -std=c++20 -Idist/c -Ihosts/cpp example.cpp dist/c/libhedge.a -pthread -o dist/example
dist/example
```
It prints:
```text
Place order 1 to sell 22
Target -22, hedged -8, selling 14, carried 6290358 g
```
[hosts/cpp/gateway.cpp](hosts/cpp/gateway.cpp) builds in the same way, and plays [a whole morning](hosts/cpp/gateway.txt) on the desk.

## Writing a gateway
Each of these calls returns the instructions to send. An impossible event throws `hedge::Refused` and changes nothing.

| Call | When |
|-|-|
| `deal({id, month, tonnes})` | Beans were bought, or sold if `tonnes` is negative. |
| `booking(id, {{month, tonnes, contracts}, …})` | Futures were [traded elsewhere](#bookings), with or without beans. |
| `limits({month, sell_price, buy_price, max_working, tolerance})` | Traders set a month's prices, a cap on the contracts on order, and a [tolerance](#tolerances). A side with no price isn't traded. |
| `accepted(order, revision, total)` | The exchange accepted an order or an amendment. A revision numbers an order's requests, from 0 for placing it. |
| `rejected(order, revision)` | The exchange says that a request had no effect. |
| `filled(order, total)` | Some of an order filled. |
| `canceled(order, total)` | The order was canceled or has expired. |
| `busted(order, total, busted)` | The exchange [annulled](#busts) some of an order's fills. |

- **Every number is an integer.** Tonnage is in grams and prices are in ten-thousandths, so multiply by `hedge::tonne` and `hedge::price_unit`. Round a `double` after that, with `std::llround`.
- **`total` is all that the order has filled so far** (CumQty in FIX), so reports may come late, twice or in any order.
- **An amendment's quantity includes what has filled,** so the exchange has to count fills that cross it. At CME, that's in-flight mitigation.
- **Report only a final answer as `accepted`,** and not a pending one. An accepted amendment frees contracts for good, so its `total` has to include the fills that crossed it.
- **Send each instruction once.** A timeout isn't a rejection.
- **Send limits in the order that traders set them,** since the last to arrive are in force.
- **To survive a restart,** save each event that isn't refused, before you send its instructions. A booking's event only points to its legs, so save those too. Replay them into a new keeper of the same version without sending anything, and then check `open_orders()` against the exchange.
- **Use a keeper from one thread at a time,** and for one product, since its contracts are all one size. Every keeper numbers its orders from 1, so give each a prefix at the exchange.

A month can hold 10^12 tonnes, and 10^18 contracts hedged or booked. A keeper forgets nothing, so it takes about 160 MB for a million deals and as many orders, 250 MB for a million bookings of two legs, and 40 MB for a million rejected requests. An event takes about 0.2 µs with one order open in its month, and 20 µs on average in a test that opens 5,000. The library ends the process if memory runs out, or if an event built by hand has an invalid `kind`.

### Tolerances
A month is **close enough** while its hedge is within `tolerance` contracts of its target, on either side. No order is then placed for it, so small weight corrections don't trade back and forth. That isn't a pause, and `status` still shows the true figures. Once the month is further off, the keeper orders toward the target itself.
- **That many contracts can stay unhedged, or hedged in excess,** besides the carried tonnage, even when all of the month's beans have been sold or rolled. Set the tolerance to 0 to close a month out.
- **Open orders carry on as usual,** so a large tolerance won't [stop a month's trading](#trading-has-to-stop).
- **New limits replace the tolerance at once,** with 0 if they leave it out. A negative one gets `bad_limits`, and there's no largest.
- **Initialize a `hedge_Limits` with braces,** which make a missing field 0. `-Wextra` warns of that, so write `.tolerance = 0` or add `-Wno-missing-field-initializers`.

### Bookings
A booking records an opening position, an exchange of futures, a roll or a manual trade. It has one leg for each month, with tonnes as in a deal, and contracts that are negative if they were sold. Either may be 0. `status(month).booked` is the sum of those contracts, and `hedged` includes it. For example, this rolls 30,000 t and their 220 contracts from May to July:
```cpp
send = keeper.booking(2, {{202705, -30'000 * hedge::tonne, 220}, {202707, 30'000 * hedge::tonne, -220}});
```
- **Put beans and futures that move together in one booking.** If they come as two events, the keeper trades on the first.
- **A booking is a fact.** It's taken with no limits set, in a paused month, and when it takes the hedge past its target. Any excess is traded back within the limits, so a manual trade is undone unless the beans call for it or the month is close enough.
- **Don't book fills that the keeper has taken for its own orders,** or they count twice.
- **Bookings and deals share their ids, and can't be edited.** A repeat changes nothing. To correct one, or to bust a trade that was booked, book the difference under a new id.

### Busts
Both of a bust's numbers are running totals, and an order counts for its highest `total` less its highest `busted`. So a bust may come late, twice, before its fill or after the order has ended. Whatever is then needed goes on a new order, unless the month is paused or close enough.
- **Every report's `total` still includes the busted contracts.** If the exchange lowers its total after a bust, add them back. Otherwise the keeper takes the lower total as a late report, and misses fills.
- **So does an amendment's quantity.** For such an exchange, take them off again before you send it. If you haven't yet heard of the bust, the amendment puts those contracts back on the order, which is why that [pauses the month](#a-month-is-paused).
- **The keeper relies on the exchange not reopening busted contracts.** They could then fill as well as their replacement, and the hedge could overshoot.

## When a person has to act
The keeper raises no alerts, so have the gateway watch its refusals, `open_orders()`, and the `status` of each month in `months()`. That lists the months with beans, futures, an open order or a pause, earliest first.

Several of the cases below ask you to **settle** an order:
1. Ask the exchange how the order stands, and have it canceled there if it's resting. It may be, even if `open_orders()` doesn't list it.
2. Report `canceled` with its final total. A total above the quantity placed gets `impossible_fill`, even in a bust's report. In that case, give the quantity placed as the total, and book the fills beyond it.

### A month is paused
The report that caused the pause is still counted, and open orders are still amended and canceled. There are three causes:
- **The exchange rejected an order, or canceled one unasked,** and so took away contracts that the keeper hadn't asked to withdraw. Send the month's limits again when traders want to go on.
- **A bust crossed an amendment.** The report raised the highest bust of an order that `open_orders()` listed as `amending`.
- **An order filled more than the exchange said it could.** Any kind of report may show a fill of a rejected order, a fill beyond an accepted amendment, or a higher total after `canceled`.

After either of the last two, **the keeper can't know what's really resting,** so settle the order before you send limits again. A pause doesn't protect against everything:
- **`status` doesn't say why a month is paused.** One that's paused already gives no second warning, as when an order is rejected and then fills. So look at the month's reports since the pause began before you end it.
- **Any limits end a pause,** so a gateway that reprices or retries cancels automatically has to hold them back in a paused month. When you do send them, include the tolerance.
- **A bust that's heard after an amendment's acceptance, or a fill that's heard before it, is taken as ordinary,** whichever really happened first.

### A cancel is rejected
The month doesn't pause, and only `open_orders()` shows it, as the stage `cancel_rejected`. The order can still fill, and holds up orders on the other side. Send the limits again to retry the cancel.

### A request gets no answer
`open_orders()` shows what each order is waiting for. Ask the exchange, and report the answer. Until then the order isn't amended or canceled. So, like one whose cancel was rejected, it can rest at an old price, on the wrong side, or beyond the target and the cap.

### A request gets two answers
The first answer stands. The gateway gets `conflicting_answer` if it reports the acceptance of an order or an amendment that was rejected, or the rejection of an amendment that was accepted.

**The keeper can't know which answer is true, and the month doesn't pause.** If the first was false, contracts may be resting uncounted, or at a price that traders have withdrawn, and the hedge can overshoot. So stop the month's trading as below, settle the order, and then send the traders' limits again. The total in a refused acceptance isn't counted, but `filled` and `canceled` are still taken.

The rejection of an open order that was accepted gets `already_accepted`. Ask the exchange, and if the order is really gone, report it as `canceled`.

### Trading has to stop
Send the month's limits with a `max_working` of 0. That stops new orders, and withdraws those that the keeper counts as open. An order whose request is unanswered, or whose cancel is rejected, stays resting, so settle those.

### A deal isn't hedged, or an event is refused
A deal in a month with no limits, such as a mistyped one, is taken but isn't hedged. Find it in `months()`, and correct it or set limits. Look into every refusal too, above all that of a fill.

## What's proved
These hold for any sequence of events, when buying and when selling. [NOTES.md](NOTES.md) has the rules in detail.
- **Everything counts once.** That covers each deal, booking, fill and bust. A month's beans add up, to the gram, to its target plus less than one contract that's carried.
- **No new order can take the hedge past its current target,** even if all that's outstanding fills. Contracts count as outstanding until the exchange confirms otherwise. Orders that are already out, amended or not, can still overshoot if the target shrinks or a booking moves the hedge before they're withdrawn.
- **Orders keep to the limits.** Each new order and amendment is at the traders' latest price. No order is placed over their cap, in a month that's paused or close enough, or against the desk's own order on the other side.
- **The hedge keeps up.** Apart from those cases, all that the target and the limits allow is on order, counting contracts that are being withdrawn or couldn't be canceled. Unless it's waiting for an answer or a retry, an order is amended or canceled just when it has to be, and each request is returned exactly once.
- **A month pauses for just the three causes above,** and only its limits end that. An exchange that keeps its word never causes the third.
- **An event is refused for just the reasons in NOTES.md, and then changes nothing.** That includes a conflicting answer, however late it comes.
- **`status`, `open_orders` and `months` give a true account** of what the keeper has been told.
- **No call on a keeper can overflow or panic,** short of an order's 2^63rd request.

The proofs stop at the library's exports. They rely on the gateway to report truly and to send what it's told, and on the exchange to keep its word. They go by a request's first answer, and take a refused event as never reported. A bust or an outside trade only counts once it's reported.

## What's only tested
- The keeper comes to agree with a simulated exchange that keeps its word, though messages cross, repeat and come out of order. The hedge ends on target, or close enough.
- Against one that gives false answers and lowers its totals, no new order adds to uncounted contracts once a report has shown them, and settling the orders puts the hedge right. Its reports come late, but in order.
- The refusals for conflicting answers agree with a plain log of the messages, and the steps above settle a conflict.
- Replaying the events rebuilds a keeper, and repeating an earlier deal, booking or report sends nothing.
- A booking sends nothing for a month whose target and hedge it moves equally.
- Limits that leave out the tolerance have one of 0.
- The C++ wrapper works and frees its memory, and the first example prints what's shown.
- The library copes with a million orders, a million requests for one order, a million bookings, and a booking and a list of all 108,000 months.

## Working on it
`stet prove --thorough` proves the claims, and `stet test --thorough --scripts` runs the tests. That includes test/hosts.sh, which builds the C++ ones, and tests the wrapper under the address and undefined-behavior sanitizers.

| Path | What it has |
|-|-|
| hedge.stet | The exports, and the claims about them |
| keeper/ | Recording an event, rebalancing its months, and the terms that those claims use |
| core/ | The messages, tonnage, one order and one month's book |
| core/rules/ | The terms for claims about one event, month or order |
| proofs/, core/proofs/ | The lemmas, and the proofs that the prover has saved |
| tests/ | A file of tests for each subject, their helpers, and the two simulated exchanges |
| hosts/cpp/ | The wrapper (keeper.hpp), the small gateway and the C++ tests |
