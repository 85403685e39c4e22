# Soybean Hedge Order Keeper
A library that keeps futures orders matched to an exporter's physical position. A C++ gateway tells it of deals, futures traded elsewhere, traders' limits and the exchange's reports, and it returns the orders to place, amend and cancel. It has no clock, connection or files.

## Try it
This needs Stet, and a compiler with C++20, such as GCC 12.
```sh
stet release hedge.stet --lib c -o dist/c
c++ -std=c++20 -Idist/c -Ihosts/cpp hosts/cpp/gateway.cpp dist/c/libhedge.a -pthread -o dist/gateway
dist/gateway
```
That plays one morning on the desk, and prints [this](hosts/cpp/gateway.txt). `test/hosts.sh` builds and runs the C++ tests, with the compiler's address and undefined-behavior sanitizers. Your own program builds in the same way:
```cpp
#include <cassert>

#include "keeper.hpp"

int main() {
  hedge::Keeper keeper(136'077'711);  // One contract of 5,000 bushels, in grams.
  hedge::Instructions send = keeper.limits({.month = 202705,
                                            .sell_price = hedge::at(1050 * hedge::price_unit),
                                            .buy_price = hedge::no_price,
                                            .max_working = 50,
                                            .tolerance = 0});

  send = keeper.deal({.id = 1, .month = 202705, .tonnes = 3000 * hedge::tonne});
  assert(send[0].action == hedge_Action_place && send[0].quantity == 22);  // 6.290358 t is carried.

  send = keeper.filled(send[0].order, 8);
  assert(keeper.status(202705).hedged == -8 && keeper.status(202705).selling == 14);
}
```

## Writing a gateway
Each of these returns the instructions to send. An impossible event throws `hedge::Refused` and changes nothing. Have a person look at it, above all if it's a fill.

| Call | When |
|-|-|
| `deal({id, month, tonnes})` | Beans were bought, or sold if `tonnes` is negative. |
| `booking(id, {{month, tonnes, contracts}, …})` | Futures were traded elsewhere, with or without beans. [See below.](#futures-that-the-keeper-didnt-order) |
| `limits({month, sell_price, buy_price, max_working, tolerance})` | Traders set a month's prices, the most contracts to have on order, and [how close is close enough](#close-enough). A side with no price isn't traded. |
| `accepted(order, revision, total)` | The exchange accepted an order or an amendment. |
| `filled(order, total)` | Some of an order filled. |
| `canceled(order, total)` | The order was canceled or has expired. |
| `rejected(order, revision)` | The exchange says that a request had no effect. |
| `busted(order, total, busted)` | The exchange annulled some of an order's fills. [See below.](#busts) |

- **Every number is an integer.** Tonnage is in grams, and prices are in ten-thousandths, so multiply by `hedge::tonne` and `hedge::price_unit`. Round a `double` after that, with `std::llround`.
- **`total` is all that the order has filled so far** (CumQty in FIX), and not one fill's size. Reports may then come late, twice or in any order.
- **An amendment's quantity includes what has filled,** so the exchange has to count fills that cross it. At CME, that's in-flight mitigation.
- **Only report a final answer as `accepted`,** and not a pending one. An accepted amendment frees contracts for good, so its `total` has to include the fills that crossed it.
- **Send limits in the order that traders set them.** The last to arrive are in force.
- **Send each instruction once. A timeout isn't a rejection.** `open_orders()` shows what each order is waiting for. Ask the exchange about it, and report the answer.
- **Check the `status` of each month in `months()`.** That lists the months with nonzero `physical` or `hedged`, an open order or a pause, earliest first. A deal in a month with no limits, such as a mistyped one, is taken but isn't hedged, and this is how to find it.
- **Watch `status(month).is_paused`.** If the exchange rejects an order or cancels one unasked, or [contracts may be resting uncounted](#when-contracts-may-be-resting-uncounted), that month places no more until you send its limits again.
- **Watch `open_orders()` for the stage `cancel_rejected`.** Such an order can still fill, and holds up the other side, without pausing its month. Send the limits again to retry the cancel.
- **An order that was accepted can't then be rejected.** While it's open, `rejected(order, 0)` is refused with `already_accepted`. Ask the exchange, and if the order is really gone, report it as `canceled`.
- **To survive a restart,** save each event that isn't refused, before you send its instructions. A booking's event only points to its legs, so save those too. Replay them into a new keeper of the same version without sending anything, and then check `open_orders()` against the exchange.
- **Use a keeper from one thread at a time.** It's for one product, so all its contracts are the same size. Every keeper numbers its orders from 1, so give each a prefix at the exchange.

A keeper remembers every deal and order, at about 160 MB for a million of each, every booking, at about 250 MB for a million of two legs, and every rejected request, at about 40 MB for a million. An event takes about 0.2 µs with one order open in its month, and 20 µs on average in a test that opens 5,000.

## Close enough
A month's `tolerance` is in whole contracts. While its `hedged` is no further than that from its `target`, on either side, it's close enough, and no order is placed for it. Say that 3,000 t is hedged by 22 contracts. A weight correction of -7 t would buy one back, and the next, of +7 t, would sell it again. With a tolerance of 1, neither trades.

**Up to that many contracts can stay unhedged, or hedged in excess, until traders lower the tolerance.** That's besides the tonnage that's carried, and it holds even when all of a month's beans have been sold or rolled. So set it to 0 to close a month out.

- **Once a month is further off, the keeper orders toward the target itself,** and not just to the edge of the tolerance. Contracts that are only on order don't count as hedged.
- **Open orders carry on as usual.** One that the target still needs stays on, and follows the traders' price and cap. One that it doesn't need is withdrawn. So to stop a month's trading, use a `max_working` of 0, and not a large tolerance. Even then, an order whose request is unanswered stays resting. A person can have it canceled at the exchange, and report it as `canceled`.
- **It takes effect as soon as the limits arrive, and later limits replace it.** Limits that leave it out have a tolerance of 0, so include it when you send limits again to end a pause. A negative one is refused with `bad_limits`, and there's no largest.
- **Being close enough isn't a pause,** and `status` shows the true target, hedge and carried tonnage.
- **In C++, initialize a `hedge_Limits` with braces,** which make a field 0 if it's left out. `-Wextra` warns of that, so write `.tolerance = 0` or add `-Wno-missing-field-initializers`.

## Futures that the keeper didn't order
A booking has one leg for each month that it moves. A leg has tonnes, as in a deal, and whole contracts that were traded elsewhere, which are negative if they were sold. Either may be 0. None of these three sends an instruction, since each moves the target and the hedge equally:
```cpp
using hedge::tonne;
constexpr int64_t may = 202705, july = 202707;

// An opening position: 90,000 t in hand, and 661 contracts already sold against it.
send = keeper.booking(1, {{.month = may, .tonnes = 90'000 * tonne, .contracts = -661}});

// An exchange of futures: 60,000 t is sold, and the buyer hands over 441 contracts.
send = keeper.booking(2, {{.month = may, .tonnes = -60'000 * tonne, .contracts = 441}});

// A roll: the other 30,000 t moves to July, and a spread buys 220 in May and sells 220 in July.
send = keeper.booking(3, {{may, -30'000 * tonne, 220}, {july, 30'000 * tonne, -220}});
```
- **Put beans and futures that move together in one booking.** All its legs take effect before any order is revised. If they come as two events, the keeper trades on the first.
- **A booking is a fact.** It's taken with no limits set, in a paused month, and when it takes the hedge past its target. Any excess is traded back within the traders' limits, so a manual trade, which is a leg with no tonnes, is undone unless the beans call for it or the month is close enough.
- **Don't book the fills of the keeper's own orders,** or they count twice. The exception is [fills beyond the quantity placed](#when-contracts-may-be-resting-uncounted), which it refuses.
- **Bookings and deals share their ids.** A repeat changes nothing, and a correction is a new booking for the difference. That includes the bust of a trade that was booked.
- `status(month).booked` is the sum of a month's booked contracts, and `hedged` includes it.

## Busts
In `busted(order, total, busted)`, both numbers are running totals for the order. It counts in the hedge for its highest `total` less its highest `busted`. So a bust may come late, twice, before its fill or after the order has ended. Whatever is then needed goes on a new order, unless the month is paused or close enough.
- **`total` still includes the busted contracts, in every report.** If the exchange lowers its total after a bust, the gateway adds the busted contracts back. Otherwise the keeper takes the lower total as a late report, and misses fills.
- **So does an amendment's quantity.** For such an exchange, take them off again before you send it. You can't do that for a bust that you haven't heard of yet, so the amendment puts those contracts back on the order. That's why a bust that crosses an amendment [pauses the month](#when-contracts-may-be-resting-uncounted).
- **The keeper relies on the exchange not reopening busted contracts.** If it put them back on the order, they could fill as well as their replacement, and the hedge could overshoot.

## When contracts may be resting uncounted
A month pauses when a report is a sign that more of an order may be resting than the keeper counts:
- **A bust crosses an amendment.** The report raises the order's highest bust, and `open_orders()` listed the order as `amending` just before.
- **An order fills more than the exchange said it could.** The report's total is above what the order had filled plus what counted as able to fill. That covers a fill of a rejected order, a fill beyond an accepted amendment and a higher total after `canceled`, in any kind of report. A fill that crosses an unanswered request doesn't pause, and nor does a repeated or refused report.

The report is still taken and counted, but nothing is placed for it. Open orders are still amended and canceled. **The keeper can't know what's really resting,** so before limits are sent again, a person has to:
1. Have the order canceled at the exchange. It may be resting even if `open_orders()` doesn't list it.
2. Report `canceled` with its final total. A total above the quantity placed gets `impossible_fill`, even in a bust's report. So then give the quantity placed as the total, and book the fills beyond it instead.

The pause has limits:
- **A bust that's heard after an amendment's acceptance, or a fill that's heard before it, is taken as ordinary,** whichever really happened first.
- **Any limits end a pause,** so a gateway that reprices or retries cancels automatically has to hold them back in a paused month.
- **`status` doesn't say why a month is paused.** A month that's paused already gives no second warning, as when an order is rejected and then fills. So look at the month's reports since the pause began before you end it.

## When a request gets two answers
The first answer to a placement or an amendment stands, and a repeat of it is taken. These are refused with `conflicting_answer`, however late they come:
- the acceptance of a placement or an amendment that was rejected first
- the rejection of an amendment that was accepted first

**The keeper can't know which answer is true.** It goes on by the first, and the refusal doesn't pause the month. If the first was false, contracts may be resting that it doesn't count, or at a price that traders have withdrawn, and the hedge can overshoot. So a person has to:
1. Stop the month's new orders, by sending its limits with a `max_working` of 0. That also withdraws the orders that the keeper counts as open, but one whose request is unanswered stays resting, as does one whose cancel is rejected. Have those canceled at the exchange, and report them as `canceled`.
2. Ask the exchange how the order stands. It may be resting even if `open_orders()` doesn't list it.
3. Have the order canceled there, if it's still resting.
4. Report `canceled` with its final total. The total in a refused acceptance isn't counted, but `filled` and `canceled` are still taken.

Then send the traders' limits again.

## What's proved
These hold for any sequence of events, when buying and when selling. A refused event counts as never reported. [NOTES.md](NOTES.md) has the rules.

**The position**
- Each deal and booking counts once. A month's tonnage from them adds up, to the gram, to its target in whole contracts plus less than one contract that's carried. The target is never larger than the beans.
- A booking counts whole or not at all. Each leg moves its month's tonnage and booked contracts by just its amounts, and a repeat, with its legs in any order, moves neither. A deal counts as a booking of one leg with no contracts.
- Each order counts for the highest total reported for it, less its highest bust. A month's hedge is the sum of those and of its booked contracts.
- An order's contracts count as able to fill until the exchange reports them filled or canceled, rejects the order, or accepts the amendment that removes them. Busted contracts never go back on it.
- A report that an order was rejected or canceled is never ignored. Either none of the order counts as open afterward, or the report is refused.

**New orders**
- A new order can't take the hedge past its current target, even if all that's outstanding fills. Orders that are already out still can, if the target shrinks or a booking moves the hedge before they're withdrawn. An amendment isn't a new order.
- Every new order and amendment is at the traders' latest price, and no new order takes the month over their cap.
- A month never has a buy and a sell outstanding together.
- All that the target and the limits allow is on order, unless the month is paused, is close enough, or is waiting for the other side to be canceled. Contracts that are being withdrawn, or whose cancel was rejected, still count as on order. A tolerance of 0 holds nothing back.
- No order is placed for a month that's close enough, going by the traders' latest tolerance. A month with nothing on order is never further off than that, unless it's paused, lacks a price or has a cap of 0.
- A month pauses when the exchange rejects or cancels an order, and so takes away contracts that the keeper hadn't asked to withdraw. A rejected amendment doesn't count as asking, and a rejected cancel only counts until limits are sent again.
- It also pauses when a report raises the highest bust of an open order that's waiting for an amendment's answer, or has a total above what its order had filled plus what counted as able to fill. Nothing else starts a pause.
- An exchange that keeps its word never reports such a total, however its reports are delayed or repeated. Keeping its word means that no total is above what the order fills in the end, and that an order fills no more than was placed, nothing if it's rejected, no more once it's canceled, and no further than the quantity or the total of an accepted amendment, whichever is higher.
- A paused month places nothing, even for the report that paused it, until its limits are sent again. Nothing else ends a pause.
- A booking's orders are placed, amended and canceled by these same rules, going by the position after all of its legs. Its new orders are numbered earliest month first, its instructions come lowest order number first, and other months are left alone.

**Amendments and cancels**
- An order isn't amended or canceled while it's waiting for an answer, or after a rejected cancel until limits are sent again. Meanwhile it can rest at an old price, on the wrong side, or beyond the target and the cap.
- The contracts that the target and the limits allow are shared out, first to orders whose cancel was rejected, and then to the rest, oldest first.
- Each order that's free to change is left alone if it's at its share and the traders' price, and is otherwise amended to them. It's only canceled if its share is nothing, or if it has to change and its last amendment was rejected. The tolerance plays no part in this.
- So the free orders that are left alone are on the right side and at the right price. Together they fit in what's allowed, once the orders whose cancel was rejected have had their share.
- An order only gives up contracts that aren't needed, given the other open orders, unless its amendment was rejected. An amendment never enlarges an order.
- Each request is returned to the gateway exactly once, under its own order and revision, and an order has one request at a time. An answer to an older request never settles a newer one.

**Conflicting answers**
- Once a placement or an amendment has had a rejection as its first answer, its acceptance is refused for good. So is the rejection of an amendment that was accepted first. The reason is `conflicting_answer`, unless another applies too.
- Nothing else gets that reason. So a first answer, a repeat of it and an answer to a cancel never do. Nor does a fill of an order that was rejected, which is counted and pauses its month.

**Reading and refusing**
- `status` gives the figures above. `open_orders` lists each order that might still fill once, oldest first, with its confirmed terms and what it's waiting for.
- `months` lists each month that has beans, futures, an open order or a pause once, earliest first, and no others.
- A refusal changes nothing, and gives its reason, in NOTES.md's order for a booking. An event is only refused if:
  - it has a bad month or bad limits, or is a booking with no legs or with a month named twice
  - it reuses the id of a different deal or booking
  - it doesn't fit an order that was placed, or is a bust that's negative or above its total
  - it rejects an open order that was accepted, or is a conflicting answer
  - it takes a month past 10^12 tonnes, or past 10^18 contracts hedged or booked
- No call on a keeper can overflow or panic, short of an order's 2^63rd request. The library still ends the process if memory runs out, or if an event built by hand has an invalid `kind`.

The proofs stop at the library's exports. They're about what the keeper has been told, so they rely on the gateway to report truly and to send what it's told, and on the exchange to keep its word. If it gives a request two answers, they go by the first. A bust or an outside trade only counts once it's reported.

## What's only tested
- That the keeper and an exchange come to agree. A simulated one has bookings, busts and tolerances, and its messages cross, repeat and come out of order. Whenever it goes quiet, what rests on it is compared with `open_orders` and with what's allowed, and at the end the hedge has to be on target, or within its tolerance if it has one.
- That no new order adds to uncounted contracts once a report has shown them, and that a person's steps put the hedge right. A second simulated exchange lowers its totals after a bust, and leaves some orders resting that it says it has rejected, amended or canceled. Its reports come late but in order.
- That the refusals for conflicting answers agree with a plain log of the instructions and reports, and the steps for settling a conflict.
- That replaying the events rebuilds a keeper, and that repeating any earlier deal, booking or report sends nothing.
- That a booking sends nothing for a month whose target and hedge it moves equally.
- That limits which leave out the tolerance have one of 0.
- The C++ wrapper, including that it frees its memory, and the library at a million orders, a million requests for one order, a million bookings, one booking of all 108,000 months, and a list of them all.

## Where things are
| Path | What it has |
|-|-|
| hedge.stet | The exports, and the claims about them |
| core/ | The messages, tonnage, one order, one month's book, and the terms and lemmas that the claims use |
| proofs/ | The lemmas for hedge.stet, and the proofs that the prover has saved |
| tests/ | The two simulated exchanges |
| hosts/cpp/ | The wrapper (keeper.hpp), the small gateway and the C++ tests |
