// How the contracts that are allowed are shared among a month's open orders.

part of rules

// **The hedge keeps up.** What's no longer needed is withdrawn, and nothing else is.
pub spec fn has_revised_all(before: Book, after: Book) -> Bool {
  every id, order in before.live {
    after.live.get(id) is some(revised)
      and is_revised(order, share_of(before, id, order), before.limits, revised)
  }
}

// Whether an order was asked for just what leaves it `share` contracts at the traders' price.
pub spec fn is_revised(before: Order, share: Int, limits: Limits, after: Order) -> Bool {
  limit = if before.side is :buy { limits.buy_price } else { limits.sell_price }
  is_right = share == before.quantity - before.filled and limit == before.price
  if is_right or before.stage is not :working | :amend_rejected {
    return after.stage == before.stage and after.revision == before.revision
  }

  if share == 0 or before.stage is :amend_rejected { return after.stage is :canceling }
  after.stage is :amending(terms)
    and terms.quantity == before.filled + share
    and limit == terms.price
}

// The contracts that an order may keep open. Of those that are allowed, the orders that can't be
// canceled take theirs first, and then the others do, oldest first.
pub spec fn share_of(book: Book, id: OrderId, order: Order) -> Int {
  left = allowed(book, order.side) - stuck_in(book.live) - asked_before(book.live, id)
  min(max(left, 0), still_asked(order))
}

// The contracts that the exchange wouldn't cancel.
pub spec fn stuck_in(orders: Map<OrderId, Order>) -> Int {
  orders.values()
    .sum(order => if order.stage is :cancel_rejected { order.quantity - order.filled } else { 0 })
}

// The most that an order can fill in all, if its latest request is granted.
pub spec fn asked_quantity(order: Order) -> Int {
  match order.stage {
    :placing | :working | :amend_rejected => order.quantity
    :amending(terms) => min(terms.quantity, order.quantity)
    :canceling | :cancel_rejected => 0
  }
}

// The contracts that an order would then have open.
pub spec fn still_asked(order: Order) -> Int { max(asked_quantity(order) - order.filled, 0) }

// The same, for all the orders that are older than one.
pub spec fn asked_before(orders: Map<OrderId, Order>, id: OrderId) -> Int {
  orders.entry_list().sum(entry => if entry.key < id { still_asked(entry.value) } else { 0 })
}

// Ids are given out in order, so a lower one is older.
pub spec fn is_oldest_first(orders: Map<OrderId, Order>) -> Bool {
  entries = orders.entry_list()
  every j in 0..entries.size {
    every i in 0..j { entries[i].key < entries[j].key }
  }
}

// A working order only gives up contracts that the target and the cap have no use for, given the
// other orders. So one that's still needed keeps its place in the queue.
pub spec fn spares_what_is_needed(before: Book, after: Book) -> Bool {
  every id, order in before.live {
    open = order.quantity - order.filled
    others = open_on(before.live, order.side) - open
    order.stage is not :working
      or (after.live.get(id) is some(revised)
        and still_asked(revised) >= min(open, allowed(before, order.side) - others))
  }
}
