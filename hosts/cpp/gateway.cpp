// A small gateway, which plays one morning on the desk. It prints each instruction where a real
// one would send it to the exchange.
#include <cinttypes>
#include <cstdio>

#include "keeper.hpp"

namespace {

using hedge::tonne;

constexpr int64_t chicago_contract = 136'077'711;  // 5,000 bushels, in grams
constexpr int64_t may = 202705;

// Chicago quotes soybeans in cents a bushel.
constexpr int64_t cent = hedge::price_unit;

const char* verb(hedge_Action action) {
  if (action == hedge_Action_place) return "place";
  return action == hedge_Action_amend ? "amend" : "cancel";
}

// "order.revision" is unique within a keeper, so it can be the request's id (ClOrdID in FIX).
void send(const hedge_Instruction& request) {
  std::printf("  -> %s %" PRId64 ".%" PRId64 ": %s %" PRId64 " of %" PRId64 " at %.2f\n",
              verb(request.action), request.order, request.revision,
              request.side == hedge_Side_sell ? "sell" : "buy", request.quantity, request.month,
              static_cast<double>(request.price) / cent);
}

void show(const hedge_Status& status) {
  std::printf("     target %" PRId64 ", hedged %" PRId64 ", selling %" PRId64 ", buying %" PRId64
              ", carrying %.6f t%s\n",
              status.target, status.hedged, status.selling, status.buying,
              static_cast<double>(status.carried) / tonne, status.is_paused ? ", PAUSED" : "");
}

}  // namespace

int main() {
  hedge::Keeper keeper(chicago_contract);
  auto step = [&](const char* what, const hedge::Instructions& instructions) {
    std::puts(what);
    for (const hedge_Instruction& instruction : instructions) send(instruction);
    show(keeper.status(may));
  };

  hedge_Limits limits{.month = may,
                      .sell_price = hedge::at(1050 * cent),
                      .buy_price = hedge::at(1048 * cent),
                      .max_working = 50,
                      .tolerance = 0};
  step("Traders set May's limits", keeper.limits(limits));
  step("The exporter buys 3,000 t", keeper.deal({.id = 1, .month = may, .tonnes = 3000 * tonne}));
  step("The exchange accepts 1.0", keeper.accepted(1, 0, 0));
  step("Order 1 has filled 8", keeper.filled(1, 8));
  step("The exporter sells 1,000 t", keeper.deal({.id = 2, .month = may, .tonnes = -1000 * tonne}));
  step("The exchange accepts 1.1", keeper.accepted(1, 1, 8));
  step("The exporter sells 900 t", keeper.deal({.id = 3, .month = may, .tonnes = -900 * tonne}));
  step("A fill crosses the cancel, so order 1 has filled 11", keeper.filled(1, 11));
  step("The exchange confirms the cancel", keeper.canceled(1, 11));
  step("The last fill is reported again", keeper.filled(1, 11));
  step("The exchange rejects 2.0", keeper.rejected(2, 0));

  limits.buy_price = hedge::at(1051 * cent);
  step("Traders raise their bid", keeper.limits(limits));
  step("Order 3 has filled 3", keeper.filled(3, 3));

  try {
    step("Order 3 has filled 4", keeper.filled(3, 4));
  } catch (const hedge::Refused& refused) {
    std::printf("A report that order 3 has filled 4 is refused: %s\n", refused.what());
  }

  step("The exchange busts 2 of order 1's fills", keeper.busted(1, 11, 2));
  step("Order 4 has filled 2", keeper.filled(4, 2));
  step("The exporter sells 1,100 t, and the buyer hands over 8 contracts",
       keeper.booking(4, {{.month = may, .tonnes = -1100 * tonne, .contracts = 8}}));
}
