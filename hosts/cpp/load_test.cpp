// Runs far more through the built library than a desk would see in a year, and prints the times.
#include <chrono>
#include <cstdio>
#include <vector>

#include "check.hpp"
#include "keeper.hpp"

namespace {

using hedge::Keeper;
using hedge::tonne;

constexpr int64_t may = 202705;
constexpr int64_t contract = 27 * tonne;
constexpr hedge_Limits limits{may, hedge::at(1050), hedge::at(1040), 1'000'000, 0};

// Returns every month that the keeper takes.
std::vector<int64_t> months_latest_first() {
  std::vector<int64_t> months;
  for (int64_t year = 9999; year >= 1000; year--) {
    for (int64_t month = 12; month >= 1; month--) months.push_back(year * 100 + month);
  }
  return months;
}

// A long history mustn't slow the keeper down, or make it forget an old fill.
void a_million_orders_fill() {
  constexpr int64_t orders = 1'000'000;
  Keeper keeper(contract);
  CHECK(keeper.limits(limits).empty());
  for (int64_t id = 1; id <= orders; id++) {
    CHECK(keeper.deal({id, may, contract + 1}).size() == 1);
    CHECK(keeper.accepted(id, 0, 0).empty() && keeper.filled(id, 1).empty());
  }

  CHECK(keeper.filled(1, 1).empty() && keeper.deal({1, may, contract + 1}).empty());
  CHECK(keeper.status(may).hedged == -orders && keeper.status(may).carried == orders);
}

// Each event looks at all of its month's open orders, so this is the slow case.
void thousands_of_orders_rest() {
  constexpr int64_t orders = 5'000;
  Keeper keeper(contract);
  CHECK(keeper.limits(limits).empty());
  for (int64_t id = 1; id <= orders; id++) {
    CHECK(keeper.deal({id, may, contract}).size() == 1 && keeper.accepted(id, 0, 0).empty());
  }

  CHECK(keeper.deal({0, may, -orders * contract}).size() == orders);
  for (int64_t id = 1; id <= orders; id++) CHECK(keeper.canceled(id, 0).empty());
  CHECK(keeper.open_orders().empty());
}

// Every first answer is remembered, however many requests an order has had.
void one_order_has_a_million_requests() {
  constexpr int64_t requests = 1'000'002;
  Keeper keeper(contract);
  CHECK(keeper.limits(limits).empty());
  CHECK(keeper.deal({1, may, contract}).size() == 1 && keeper.accepted(1, 0, 0).empty());
  auto reprice = [&](int64_t price) {
    return keeper.limits({may, hedge::at(price), hedge::no_price, 1, 0});
  };

  // One amendment is accepted, the next is rejected, and so is the cancel that follows it.
  for (int64_t revision = 1; revision <= requests; revision += 3) {
    CHECK(reprice(2000 + revision).size() == 1 && keeper.accepted(1, revision, 0).empty());
    CHECK(reprice(1050).size() == 1 && keeper.rejected(1, revision + 1).size() == 1);
    CHECK(keeper.rejected(1, revision + 2).empty());
  }

  constexpr hedge_Refusal conflict = hedge_Refusal_conflicting_answer;
  for (int64_t revision : {int64_t{1}, requests - 2}) {
    CHECK(is_refused(conflict, [&] { return keeper.rejected(1, revision); }));
    CHECK(is_refused(conflict, [&] { return keeper.accepted(1, revision + 1, 0); }));
    CHECK(keeper.accepted(1, revision + 2, 0).empty());
  }
}

void a_million_rolls_are_booked() {
  constexpr int64_t rolls = 1'000'000;
  constexpr int64_t july = 202707;
  Keeper keeper(contract);
  CHECK(keeper.limits(limits).empty());
  for (int64_t id = 1; id <= rolls; id++) {
    CHECK(keeper.booking(id, {{july, contract, -1}, {may, -contract, 1}}).empty());
  }

  CHECK(keeper.booking(1, {{may, -contract, 1}, {july, contract, -1}}).empty());
  CHECK(keeper.status(may).booked == rolls && keeper.status(july).hedged == -rolls);
}

// This is the largest booking that can be taken. Then each of its orders fills and is busted.
void one_booking_names_every_month() {
  Keeper keeper(contract);
  std::vector<hedge_Leg> legs;
  for (int64_t month : months_latest_first()) {
    CHECK(keeper.limits({month, hedge::at(1050), hedge::no_price, 1, 0}).empty());
    legs.push_back({month, 3 * contract, -2});
  }

  hedge::Instructions sent = keeper.booking(1, legs);
  CHECK(sent.size() == legs.size() && keeper.booking(1, legs).empty());
  int64_t order = 0;
  for (auto leg = legs.rbegin(); leg != legs.rend(); leg++) {
    CHECK(sent[order].order == order + 1 && sent[order].month == leg->month);
    order++;
    CHECK(keeper.filled(order, 1).empty() && keeper.busted(order, 1, 1).size() == 1);
  }
}

// Nothing that a tolerance held back is lost, so one order makes up for all of it.
void a_million_deals_are_within_the_tolerance() {
  constexpr int64_t deals = 1'000'000;
  Keeper keeper(contract);
  hedge_Limits tolerant = limits;
  tolerant.tolerance = INT64_MAX;
  CHECK(keeper.limits(tolerant).empty());
  for (int64_t id = 1; id <= deals; id++) CHECK(keeper.deal({id, may, contract}).empty());

  hedge::Instructions sent = keeper.limits(limits);
  CHECK(sent.size() == 1 && sent[0].quantity == deals);
}

// This is the longest list that there can be.
void every_month_is_listed() {
  Keeper keeper(contract);
  std::vector<int64_t> latest_first = months_latest_first();
  for (int64_t month : latest_first) CHECK(keeper.deal({month, month, 1}).empty());
  CHECK(keeper.months() == std::vector(latest_first.rbegin(), latest_first.rend()));
}

void timed(const char* what, void (*run)()) {
  auto start = std::chrono::steady_clock::now();
  run();
  std::chrono::duration<double> taken = std::chrono::steady_clock::now() - start;
  std::printf("%s: %.2f s\n", what, taken.count());
}

}  // namespace

int main() {
  timed("3,000,000 events with 1 open order", a_million_orders_fill);
  timed("15,000 events with up to 5,000 open orders", thousands_of_orders_rest);
  timed("1,000,000 requests for 1 order", one_order_has_a_million_requests);
  timed("1,000,000 bookings of 2 legs", a_million_rolls_are_booked);
  timed("1 booking of 108,000 legs, and as many busts", one_booking_names_every_month);
  timed("1,000,000 deals within the tolerance", a_million_deals_are_within_the_tolerance);
  timed("108,000 months with a deal each, and their list", every_month_is_listed);
}
