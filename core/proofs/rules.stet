// Lemmas that draw further rules from the claims on `Keeper.handle`.

part of rules

// **The hedge keeps up.** A tolerance of 0 holds nothing back.
pub proof fn zero_tolerance_holds_nothing_back(book: Book, side: Side) {
  require has_ordered_enough(book), book.limits.tolerance == 0
  require not book.is_paused, open_on(book.live, side.opposite()) == 0

  claim open_on(book.live, side) >= allowed(book, side)
}

// A month that's free to trade never sits idle with more at risk than traders agreed to.
pub proof fn idle_month_is_within_tolerance(book: Book) {
  require has_ordered_enough(book), book.live.is_empty(), not book.is_paused
  require book.limits.sell_price is not none, book.limits.buy_price is not none
  require book.limits.max_working > 0, book.limits.tolerance >= 0

  claim book.hedged - book.target() <= book.limits.tolerance
  claim book.target() - book.hedged <= book.limits.tolerance
}

// **Stop when in doubt,** but never for a true total. An order is placed with room for all that it
// will fill. Each event leaves it that room if the exchange keeps its word, so it doesn't matter
// when or how often a report comes.
pub proof fn true_report_is_never_ruled_out(
  before: Order,
  said: Outcome?,
  after: Order,
  final_total: Int,
) {
  require final_total <= before.quantity, follows(before, said, after)
  require if said is some(outcome) { keeps_its_word(before, outcome, final_total) }

  claim final_total <= after.quantity
  claim if said is some(outcome) { not is_ruled_out(before, outcome) }
}
