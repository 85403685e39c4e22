// A C++20 wrapper around the generated hedge.h, which frees what the library returns.
#pragma once

#include <concepts>
#include <cstdint>
#include <memory>
#include <stdexcept>
#include <string>
#include <vector>

// Without this, GCC warns about each class that has one of the library's types as a member.
#define STET_HIDES_NOTHING
#include "hedge.h"

namespace hedge {

// Tonnage crosses the interface in grams.
constexpr int64_t tonne = 1'000'000;

// Prices cross it in ten-thousandths of the exchange's unit.
constexpr int64_t price_unit = 10'000;

// A side's price in hedge_Limits, and the value for a side that mustn't be traded.
constexpr hedge_Decimal4OrNone at(int64_t price) { return {.is_some = true, .value = price}; }
constexpr hedge_Decimal4OrNone no_price{};

// C++ would silently drop the fraction, and 10.04 * price_unit is just under 100,400.
void at(std::floating_point auto) = delete;

using Instructions = std::vector<hedge_Instruction>;

// Copies a list that the library returned, and frees it.
template <typename List>
auto to_vector(List list, void (*drop)(List*)) {
  std::unique_ptr<List, void (*)(List*)> owner(&list, drop);
  return std::vector(list.data, list.data + list.size);
}

// Thrown when the library refuses a call. The keeper is unchanged, and can still be used.
class Refused : public std::runtime_error {
 public:
  explicit Refused(hedge_Refusal why) : std::runtime_error(explain(why)), reason(why) {}
  hedge_Refusal reason;

 private:
  static std::string explain(hedge_Refusal why) {
    hedge_Text text = hedge_explain(why);
    std::string message(text.data, text.size);
    hedge_drop_Text(&text);
    return message;
  }
};

// Each report returns the instructions to send, in order. Use a keeper from one thread at a time.
class Keeper {
 public:
  explicit Keeper(int64_t contract_grams) {
    hedge_KeeperOrRefusal made = hedge_Keeper_new(contract_grams);
    if (made.kind == hedge_KeeperOrRefusal_failed) throw Refused(made.failed);
    keeper_ = made.ok;
  }

  // A size in tonnes, such as 136.077711, would silently become 136 grams.
  explicit Keeper(std::floating_point auto) = delete;

  ~Keeper() { hedge_drop_Keeper(&keeper_); }
  Keeper(const Keeper&) = delete;
  Keeper& operator=(const Keeper&) = delete;

  [[nodiscard]] Instructions deal(hedge_Deal deal) {
    return handle({.kind = hedge_Event_deal, .deal = deal});
  }

  // With a capacity of 0, the library reads the legs in place, and copies what it keeps.
  [[nodiscard]] Instructions booking(int64_t id, std::vector<hedge_Leg> legs) {
    hedge_LegList lent{.data = legs.data(), .size = legs.size(), .capacity = 0};
    return handle({.kind = hedge_Event_booking, .booking = {.id = id, .legs = lent}});
  }

  [[nodiscard]] Instructions limits(hedge_Limits limits) {
    return handle({.kind = hedge_Event_limits, .limits = limits});
  }

  // Each `total` is all that the order has filled so far (CumQty in FIX), including any
  // contracts that were busted.
  [[nodiscard]] Instructions accepted(int64_t order, int64_t revision, int64_t total) {
    return report(order, {.kind = hedge_Outcome_accepted, .accepted = {revision, total}});
  }

  [[nodiscard]] Instructions rejected(int64_t order, int64_t revision) {
    return report(order, {.kind = hedge_Outcome_rejected, .rejected = revision});
  }

  [[nodiscard]] Instructions filled(int64_t order, int64_t total) {
    return report(order, {.kind = hedge_Outcome_filled, .filled = total});
  }

  [[nodiscard]] Instructions canceled(int64_t order, int64_t total) {
    return report(order, {.kind = hedge_Outcome_canceled, .canceled = total});
  }

  // `busted` is a running total too: all of the order's fills that have been annulled so far.
  [[nodiscard]] Instructions busted(int64_t order, int64_t total, int64_t busted) {
    return report(order, {.kind = hedge_Outcome_busted, .busted = {total, busted}});
  }

  [[nodiscard]] Instructions handle(const hedge_Event& event) {
    hedge_InstructionListOrRefusal result = hedge_Keeper_handle(&keeper_, &event);
    if (result.kind == hedge_InstructionListOrRefusal_failed) throw Refused(result.failed);
    return to_vector(result.ok, hedge_drop_InstructionList);
  }

  hedge_Status status(int64_t month) const { return hedge_Keeper_status(&keeper_, month); }

  // Each month that has beans, futures, an open order or a pause, earliest first.
  std::vector<int64_t> months() const {
    return to_vector(hedge_Keeper_months(&keeper_), hedge_drop_IntList);
  }

  std::vector<hedge_OpenOrder> open_orders() const {
    return to_vector(hedge_Keeper_open_orders(&keeper_), hedge_drop_OpenOrderList);
  }

 private:
  Instructions report(int64_t order, hedge_Outcome outcome) {
    return handle({.kind = hedge_Event_report, .report = {.order = order, .outcome = outcome}});
  }

  hedge_Keeper keeper_;
};

}  // namespace hedge
