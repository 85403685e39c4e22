// A C++20 wrapper around the generated hedge.h, which frees what the library returns.
#pragma once

#include <cstdint>
#include <stdexcept>
#include <string>

// Without this, GCC warns about each class that has one of the library's types as a member.
#define STET_HIDES_NOTHING
#include "hedge.h"

namespace hedge {

// Tonnage crosses the interface in grams.
constexpr int64_t tonne = 1'000'000;

// Thrown when the library refuses a call. The keeper is unchanged, and can still be used.
class Refused : public std::runtime_error {
 public:
  explicit Refused(hedge_Refusal why) : std::runtime_error(explain(why)), reason(why) {}
  hedge_Refusal reason;

 private:
  static std::string explain(hedge_Refusal why) {
    hedge_Text text = hedge_explain(why);
    std::string message(text.data, text.size);
    hedge_drop_Text(&text);
    return message;
  }
};

// Use a keeper from one thread at a time.
class Keeper {
 public:
  explicit Keeper(int64_t contract_grams) {
    hedge_KeeperOrRefusal made = hedge_Keeper_new(contract_grams);
    if (made.kind == hedge_KeeperOrRefusal_failed) throw Refused(made.failed);
    keeper_ = made.ok;
  }

  ~Keeper() { hedge_drop_Keeper(&keeper_); }
  Keeper(const Keeper&) = delete;
  Keeper& operator=(const Keeper&) = delete;

  void deal(hedge_Deal deal) { handle({.kind = hedge_Event_deal, .deal = deal}); }

  hedge_Status status(int64_t month) const { return hedge_Keeper_status(&keeper_, month); }

 private:
  void handle(const hedge_Event& event) {
    hedge_NothingOrRefusal result = hedge_Keeper_handle(&keeper_, &event);
    if (result.kind == hedge_NothingOrRefusal_failed) throw Refused(result.failed);
  }

  hedge_Keeper keeper_;
};

}  // namespace hedge
