// Tests the built library through its C++ wrapper.
#include "keeper.hpp"

#include <cstdio>
#include <cstdlib>

#define CHECK(condition)                                                           \
  do {                                                                             \
    if (!(condition)) {                                                            \
      std::fprintf(stderr, "%s:%d: failed: %s\n", __FILE__, __LINE__, #condition); \
      std::exit(1);                                                                \
    }                                                                              \
  } while (false)

namespace {

using hedge::Keeper;
using hedge::tonne;

constexpr int64_t may = 202705;

template <typename Call>
bool is_refused(hedge_Refusal reason, Call call) {
  try {
    call();
  } catch (const hedge::Refused& refused) {
    return refused.reason == reason && *refused.what() != '\0';
  }
  return false;
}

void leftover_tonnage_is_exact() {
  Keeper keeper(136'077'711);
  keeper.deal({.id = 1, .month = may, .tonnes = 60'000 * tonne});
  hedge_Status status = keeper.status(may);
  CHECK(status.physical == 60'000 * tonne && status.target == -440 && status.carried == 125'807'160);
}

void bad_input_is_refused_without_a_crash() {
  CHECK(is_refused(hedge_Refusal_bad_contract_size, [] { Keeper keeper(0); }));

  Keeper keeper(100 * tonne);
  CHECK(is_refused(hedge_Refusal_bad_month, [&] { keeper.deal({1, INT64_MIN, tonne}); }));
  CHECK(is_refused(hedge_Refusal_position_too_large, [&] { keeper.deal({1, may, INT64_MIN}); }));
  CHECK(keeper.status(may).physical == 0);
}

}  // namespace

int main() {
  leftover_tonnage_is_exact();
  bad_input_is_refused_without_a_crash();
}
