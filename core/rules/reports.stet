// How the exchange's reports change an order.

part of rules

// Whether an order's contracts and price moved just as the exchange said, and stayed put if it said
// nothing.
pub spec fn follows(before: Order, said: Outcome?, after: Order) -> Bool {
  if after.side != before.side or after.placed != before.placed { return false }
  outcome = said
    else return after.filled == before.filled
      and after.busted == before.busted
      and after.quantity == before.quantity
      and after.price == before.price

  // **Each fill counts once** and **Live until confirmed.**
  after.filled == max(before.filled, outcome.total_filled())
    and after.busted == max(before.busted, outcome.total_busted())
    and after.quantity == max(confirmed_quantity(before, outcome), after.filled)
    and after.price == confirmed_price(before, outcome)
}

// Whether these are the same orders, with the same contracts filled, busted and open.
pub spec fn same_contracts(before: Map<OrderId, Order>, after: Map<OrderId, Order>) -> Bool {
  every id: OrderId {
    if before.get(id) is some(was) {
      after.get(id) is some(now) and follows(was, none, now)
    } else {
      not after.has(id)
    }
  }
}

// The most that an order can fill in all, if the exchange keeps its word. Only a cancellation, a
// rejection of the order itself, or an acceptance of its latest amendment lowers that.
pub spec fn confirmed_quantity(order: Order, outcome: Outcome) -> Int {
  if outcome is :canceled(_) { return 0 }
  if outcome == :rejected(order.revision) and order.stage is :placing { return 0 }
  if outcome is :accepted(answer) and answer.revision == order.revision {
    if order.stage is :amending(terms) { return min(terms.quantity, order.quantity) }
  }

  order.quantity
}

// The price that the exchange has for an order. Only an acceptance of its latest amendment moves
// it.
pub spec fn confirmed_price(order: Order, outcome: Outcome) -> Price {
  if outcome is :accepted(answer) and answer.revision == order.revision {
    if order.stage is :amending(terms) { return terms.price }
  }

  order.price
}

// How an order's latest request stands after a report. An answer to an older one changes nothing.
pub spec fn stage_after(order: Order, outcome: Outcome) -> Stage {
  is_accepted = outcome is :accepted(answer) and answer.revision == order.revision
  is_rejected = outcome == :rejected(order.revision)
  is_new_fill = outcome is :filled(_) | :busted(_) and outcome.total_filled() > order.filled
  match order.stage {
    :placing if is_accepted or is_new_fill => :working
    :amending(_) if is_accepted => :working
    :amending(_) if is_rejected => :amend_rejected
    :canceling if is_rejected => :cancel_rejected
    else => order.stage
  }
}

// Whether an order has had this request, and it's not an amendment or a cancel that's under way.
pub spec fn has_settled(order: Order, revision: Int) -> Bool {
  is_under_way = revision == order.revision and order.stage is :amending(_) | :canceling
  0 <= revision <= order.revision and not is_under_way
}

// Whether a report rejects the placing of an order that was accepted, and might still fill.
pub spec fn rejects_accepted_order(order: Order, outcome: Outcome) -> Bool {
  outcome == :rejected(0) and order.stage is not :placing and order.filled < order.quantity
}
