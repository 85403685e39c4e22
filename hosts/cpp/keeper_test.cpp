// Tests the built library through its C++ wrapper.
#include "keeper.hpp"

#include "check.hpp"

namespace {

using hedge::Keeper;
using hedge::tonne;

constexpr int64_t may = 202705;
constexpr int64_t july = 202707;
constexpr int64_t price = 1050 * hedge::price_unit;
constexpr hedge_Limits sell_only{may, hedge::at(price), hedge::no_price, 1000, 0};

// A keeper with contracts of 100 t, and limits for May.
struct KeeperWithLimits : Keeper {
  explicit KeeperWithLimits(hedge_Limits first = sell_only) : Keeper(100 * tonne) {
    CHECK(limits(first).empty());
  }
};

// The same once it has 1,000 t. Its order 1 to sell 10 has had no answer.
struct KeeperPlacingTen : KeeperWithLimits {
  explicit KeeperPlacingTen(hedge_Limits first = sell_only) : KeeperWithLimits(first) {
    CHECK(deal({1, may, 1000 * tonne}).size() == 1);
  }
};

void leftover_tonnage_is_exact() {
  Keeper keeper(136'077'711);
  CHECK(keeper.deal({.id = 1, .month = may, .tonnes = 60'000 * tonne}).empty());
  hedge_Status status = keeper.status(may);
  CHECK(status.physical == 60'000 * tonne && status.target == -440 && status.carried == 125'807'160);
}

void a_purchase_is_hedged_by_a_sale() {
  KeeperWithLimits keeper;
  hedge::Instructions sent = keeper.deal({1, may, 250 * tonne});
  CHECK(sent.size() == 1 && sent[0].action == hedge_Action_place);
  CHECK(sent[0].order == 1 && sent[0].revision == 0 && sent[0].month == may);
  CHECK(sent[0].side == hedge_Side_sell && sent[0].quantity == 2 && sent[0].price == price);

  CHECK(keeper.accepted(1, 0, 0).empty() && keeper.filled(1, 1).empty());
  CHECK(keeper.filled(1, 1).empty());
  CHECK(keeper.status(may).hedged == -1 && keeper.status(may).selling == 1);
}

void a_fill_that_crosses_a_cancel_is_bought_back() {
  KeeperPlacingTen keeper({may, hedge::at(price), hedge::at(price - 1), 1000, 0});
  CHECK(keeper.accepted(1, 0, 0).empty());

  hedge::Instructions sent = keeper.deal({2, may, -400 * tonne});
  CHECK(sent.size() == 1 && sent[0].action == hedge_Action_amend && sent[0].quantity == 6);
  sent = keeper.rejected(1, 1);
  CHECK(sent.size() == 1 && sent[0].action == hedge_Action_cancel && sent[0].revision == 2);
  CHECK(keeper.filled(1, 7).empty() && keeper.status(may).selling == 3);
  std::vector<hedge_OpenOrder> open = keeper.open_orders();
  CHECK(open.size() == 1 && open[0].filled == 7 && open[0].stage.kind == hedge_Stage_canceling);

  sent = keeper.canceled(1, 8);
  CHECK(sent.size() == 1 && sent[0].action == hedge_Action_place && sent[0].order == 2);
  CHECK(sent[0].side == hedge_Side_buy && sent[0].quantity == 2 && sent[0].price == price - 1);
  CHECK(keeper.filled(1, 8).empty() && keeper.status(may).hedged == -8);
}

void a_fill_that_only_an_acceptance_reports_is_counted() {
  KeeperPlacingTen keeper;
  CHECK(keeper.accepted(1, 0, 2).empty());
  CHECK(keeper.status(may).hedged == -2 && keeper.status(may).selling == 8);

  CHECK(keeper.deal({2, may, -400 * tonne}).size() == 1 && keeper.accepted(1, 1, 5).empty());
  CHECK(keeper.status(may).hedged == -5 && keeper.status(may).selling == 1);
}

void a_side_with_no_price_is_not_traded() {
  KeeperWithLimits keeper;
  CHECK(keeper.deal({1, may, -300 * tonne}).empty());

  hedge::Instructions sent = keeper.limits({may, hedge::no_price, hedge::at(price), 1000, 0});
  CHECK(sent.size() == 1 && sent[0].side == hedge_Side_buy && sent[0].quantity == 3);
  CHECK(sent[0].price == 10'500'000);
}

void a_rejection_after_an_acceptance_is_refused() {
  KeeperPlacingTen keeper;
  CHECK(keeper.accepted(1, 0, 0).empty());
  CHECK(is_refused(hedge_Refusal_already_accepted, [&] { return keeper.rejected(1, 0); }));
  CHECK(keeper.status(may).selling == 10 && !keeper.status(may).is_paused);
  CHECK(keeper.canceled(1, 0).empty() && keeper.status(may).is_paused);
}

void a_conflicting_answer_is_refused() {
  KeeperPlacingTen keeper;
  CHECK(keeper.rejected(1, 0).empty());
  CHECK(is_refused(hedge_Refusal_conflicting_answer, [&] { return keeper.accepted(1, 0, 3); }));
  CHECK(keeper.status(may).hedged == 0 && keeper.status(may).selling == 0);

  CHECK(keeper.limits(sell_only).size() == 1 && keeper.accepted(2, 0, 0).empty());
  CHECK(keeper.deal({2, may, -400 * tonne}).size() == 1 && keeper.accepted(2, 1, 0).empty());
  CHECK(is_refused(hedge_Refusal_conflicting_answer, [&] { return keeper.rejected(2, 1); }));
  CHECK(keeper.status(may).selling == 6);
}

// These are an opening position, an exchange of futures and a roll.
void futures_that_were_traded_elsewhere_are_booked() {
  Keeper keeper(136'077'711);
  for (int64_t month : {may, july}) {
    CHECK(keeper.limits({month, hedge::at(price), hedge::at(price), 1000, 0}).empty());
  }

  CHECK(keeper.booking(1, {{.month = may, .tonnes = 90'000 * tonne, .contracts = -661}}).empty());
  CHECK(keeper.booking(2, {{.month = may, .tonnes = -60'000 * tonne, .contracts = 441}}).empty());
  CHECK(keeper.status(may).hedged == -220 && keeper.status(may).booked == -220);
  CHECK(keeper.booking(3, {{may, -30'000 * tonne, 220}, {july, 30'000 * tonne, -220}}).empty());
  CHECK(keeper.status(may).hedged == 0 && keeper.status(july).hedged == -220);
}

void a_booking_is_taken_once_or_refused_whole() {
  KeeperWithLimits keeper;
  hedge_Leg beans{may, 500 * tonne, -2};
  CHECK(is_refused(hedge_Refusal_bad_booking, [&] { return keeper.booking(1, {}); }));
  CHECK(is_refused(hedge_Refusal_bad_booking, [&] { return keeper.booking(1, {beans, beans}); }));
  CHECK(is_refused(hedge_Refusal_position_too_large,
                   [&] { return keeper.booking(1, {beans, {july, INT64_MIN, INT64_MIN}}); }));
  CHECK(keeper.status(may).physical == 0 && keeper.status(may).booked == 0);

  hedge::Instructions sent = keeper.booking(1, {beans, {july, 0, 1}});
  CHECK(sent.size() == 1 && sent[0].side == hedge_Side_sell && sent[0].quantity == 3);

  // The first call's legs have been freed by now, so this reads the keeper's own copy.
  CHECK(keeper.booking(1, {{july, 0, 1}, beans}).empty() && keeper.status(july).booked == 1);
  CHECK(is_refused(hedge_Refusal_deal_id_reused, [&] { return keeper.booking(1, {beans}); }));
}

void busted_contracts_are_ordered_again() {
  KeeperPlacingTen keeper;
  CHECK(keeper.filled(1, 10).empty());
  hedge::Instructions sent = keeper.busted(1, 10, 4);
  CHECK(sent.size() == 1 && sent[0].order == 2 && sent[0].quantity == 4);
  CHECK(is_refused(hedge_Refusal_impossible_fill, [&] { return keeper.busted(1, 3, 4); }));
  CHECK(keeper.busted(1, 10, 4).empty() && keeper.status(may).hedged == -6);
}

void weight_corrections_within_the_tolerance_trade_nothing() {
  Keeper keeper(136'077'711);
  hedge_Limits limits{may, hedge::at(price), hedge::at(price), 50, 1};
  CHECK(keeper.limits(limits).empty());
  CHECK(keeper.deal({1, may, 3000 * tonne}).size() == 1 && keeper.filled(1, 22).empty());
  CHECK(keeper.deal({2, may, -7 * tonne}).empty());
  CHECK(keeper.status(may).target == -21 && keeper.status(may).hedged == -22);
  CHECK(keeper.deal({3, may, 7 * tonne}).empty());
}

void a_tolerance_is_never_negative_and_is_0_if_left_out() {
  Keeper keeper(100 * tonne);
  auto tolerate = [&](int64_t contracts) {
    return keeper.limits({may, hedge::at(price), hedge::no_price, 1000, contracts});
  };

  CHECK(tolerate(INT64_MAX).empty() && keeper.deal({1, may, 100 * tonne}).empty());
  CHECK(is_refused(hedge_Refusal_bad_limits, [&] { return tolerate(-1); }));
  CHECK(is_refused(hedge_Refusal_bad_limits, [&] { return tolerate(INT64_MIN); }));

#pragma GCC diagnostic push
#pragma GCC diagnostic ignored "-Wmissing-field-initializers"
  hedge_Limits left_out{may, hedge::at(price), hedge::no_price, 1000};
#pragma GCC diagnostic pop
  hedge::Instructions sent = keeper.limits(left_out);
  CHECK(sent.size() == 1 && sent[0].action == hedge_Action_place && sent[0].quantity == 1);
}

void a_mistyped_month_is_listed_until_it_is_corrected() {
  constexpr int64_t june = 202706;
  KeeperWithLimits keeper;
  CHECK(keeper.months().empty());
  CHECK(keeper.deal({1, june, 5000 * tonne}).empty());
  CHECK(keeper.deal({2, may, 1000 * tonne}).size() == 1);
  CHECK(keeper.months() == (std::vector{may, june}));

  CHECK(keeper.booking(3, {{june, -5000 * tonne, 0}, {may, 5000 * tonne, 0}}).size() == 1);
  CHECK(keeper.months() == std::vector{may});
}

// A gateway may have saved or logged these numbers.
static_assert(hedge_Refusal_bad_contract_size == 0 && hedge_Refusal_bad_month == 1 &&
              hedge_Refusal_bad_limits == 2 && hedge_Refusal_deal_id_reused == 3 &&
              hedge_Refusal_position_too_large == 4 && hedge_Refusal_unknown_order == 5 &&
              hedge_Refusal_unknown_revision == 6 && hedge_Refusal_impossible_fill == 7 &&
              hedge_Refusal_already_accepted == 8 && hedge_Refusal_conflicting_answer == 9 &&
              hedge_Refusal_bad_booking == 10);

template <typename Number>
constexpr bool is_taken_as_price = requires(Number number) { hedge::at(number); };

template <typename Number>
constexpr bool is_taken_as_size = requires(Number number) { Keeper(number); };

void a_fraction_is_not_taken_as_a_price_or_a_size() {
  CHECK(is_taken_as_price<int> && is_taken_as_size<int>);
  CHECK(!is_taken_as_price<double> && !is_taken_as_price<float>);
  CHECK(!is_taken_as_size<double> && !is_taken_as_size<float>);
}

void bad_input_is_refused_without_a_crash() {
  CHECK(is_refused(hedge_Refusal_bad_contract_size, [] { Keeper keeper(0); }));

  Keeper keeper(100 * tonne);
  CHECK(is_refused(hedge_Refusal_bad_month, [&] { return keeper.deal({1, INT64_MIN, tonne}); }));
  CHECK(is_refused(hedge_Refusal_position_too_large,
                   [&] { return keeper.deal({1, may, INT64_MIN}); }));
  CHECK(is_refused(hedge_Refusal_unknown_order, [&] { return keeper.filled(INT64_MIN, 1); }));
  CHECK(keeper.status(may).physical == 0);
}

}  // namespace

int main() {
  leftover_tonnage_is_exact();
  a_purchase_is_hedged_by_a_sale();
  a_fill_that_crosses_a_cancel_is_bought_back();
  a_fill_that_only_an_acceptance_reports_is_counted();
  a_side_with_no_price_is_not_traded();
  a_rejection_after_an_acceptance_is_refused();
  a_conflicting_answer_is_refused();
  futures_that_were_traded_elsewhere_are_booked();
  a_booking_is_taken_once_or_refused_whole();
  busted_contracts_are_ordered_again();
  weight_corrections_within_the_tolerance_trade_nothing();
  a_tolerance_is_never_negative_and_is_0_if_left_out();
  a_mistyped_month_is_listed_until_it_is_corrected();
  a_fraction_is_not_taken_as_a_price_or_a_size();
  bad_input_is_refused_without_a_crash();
}
