// Runs far more through the built library than a desk would see in a year, and prints the times.
#include <chrono>
#include <cstdio>

#include "check.hpp"
#include "keeper.hpp"

namespace {

using hedge::Keeper;
using hedge::tonne;

constexpr int64_t may = 202705;
constexpr int64_t contract = 27 * tonne;
constexpr hedge_Limits limits{may, hedge::at(1050), hedge::at(1040), 1'000'000};

// A long history mustn't slow the keeper down, or make it forget an old fill.
void a_million_orders_fill() {
  constexpr int64_t orders = 1'000'000;
  Keeper keeper(contract);
  CHECK(keeper.limits(limits).empty());
  for (int64_t id = 1; id <= orders; id++) {
    CHECK(keeper.deal({id, may, contract + 1}).size() == 1);
    CHECK(keeper.accepted(id, 0, 0).empty() && keeper.filled(id, 1).empty());
  }

  CHECK(keeper.filled(1, 1).empty() && keeper.deal({1, may, contract + 1}).empty());
  CHECK(keeper.status(may).hedged == -orders && keeper.status(may).carried == orders);
}

// Each event looks at all of its month's open orders, so this is the slow case.
void thousands_of_orders_rest() {
  constexpr int64_t orders = 5'000;
  Keeper keeper(contract);
  CHECK(keeper.limits(limits).empty());
  for (int64_t id = 1; id <= orders; id++) {
    CHECK(keeper.deal({id, may, contract}).size() == 1 && keeper.accepted(id, 0, 0).empty());
  }

  CHECK(keeper.deal({0, may, -orders * contract}).size() == orders);
  for (int64_t id = 1; id <= orders; id++) CHECK(keeper.canceled(id, 0).empty());
  CHECK(keeper.open_orders().empty());
}

void timed(const char* what, void (*run)()) {
  auto start = std::chrono::steady_clock::now();
  run();
  std::chrono::duration<double> taken = std::chrono::steady_clock::now() - start;
  std::printf("%s: %.2f s\n", what, taken.count());
}

}  // namespace

int main() {
  timed("3,000,000 events with 1 open order", a_million_orders_fill);
  timed("15,000 events with up to 5,000 open orders", thousands_of_orders_rest);
}
