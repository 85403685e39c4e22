// An assertion for the tests, which NDEBUG doesn't turn off.
#pragma once

#include <cstdio>
#include <cstdlib>

#include "keeper.hpp"

#define CHECK(condition)                                                           \
  do {                                                                             \
    if (!(condition)) {                                                            \
      std::fprintf(stderr, "%s:%d: failed: %s\n", __FILE__, __LINE__, #condition); \
      std::exit(1);                                                                \
    }                                                                              \
  } while (false)

template <typename Call>
bool is_refused(hedge_Refusal reason, Call call) {
  try {
    call();
  } catch (const hedge::Refused& refused) {
    return refused.reason == reason && *refused.what() != '\0';
  }
  return false;
}
