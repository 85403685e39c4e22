// Which reports pause a month.

part of rules

// Whether a report pauses its order's month, if it's taken.
pub spec fn starts_pause(order: Order, outcome: Outcome) -> Bool {
  is_cut_short(order, outcome) or is_crossing_bust(order, outcome) or is_ruled_out(order, outcome)
}

// Whether the exchange ended an order short of the quantity that was last asked for.
pub spec fn is_cut_short(order: Order, outcome: Outcome) -> Bool {
  has_ended =
    outcome is :canceled(_) or (outcome == :rejected(order.revision) and order.stage is :placing)
  has_ended and max(order.filled, outcome.total_filled()) < asked_quantity(order)
}

// Whether a report raises the highest bust of an order that `open_orders` lists as amending.
pub spec fn is_crossing_bust(order: Order, outcome: Outcome) -> Bool {
  is_listed = order.filled < order.quantity
  is_listed
    and order.stage is :amending(_)
    and outcome is :busted(bust)
    and bust.total_busted > order.busted
}

// Whether a report's total is above what its order had filled plus what counted as able to fill.
pub spec fn is_ruled_out(order: Order, outcome: Outcome) -> Bool {
  outcome.total_filled() > order.quantity
}

// Whether a report is true of an order that fills `final_total` in the end. An acceptance gives the
// total at the time, and the order then fills no further than its new quantity.
pub spec fn keeps_its_word(order: Order, outcome: Outcome, final_total: Int) -> Bool {
  if outcome.total_filled() > final_total { return false }
  match outcome {
    :canceled(total) => final_total == total
    :rejected(0) => final_total == 0
    :accepted(answer) if answer.revision == order.revision and order.stage is :amending(terms) =>
      final_total <= max(terms.quantity, answer.total_filled)
    else => true
  }
}
