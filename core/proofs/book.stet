// Lemmas for the claims on `Book.revise_orders`.

part of book

// What the oldest `count` orders still ask for.
spec fn asked_of_first(orders: Map<OrderId, Order>, count: Int) -> Int {
  opaque

  claim result >= 0

  orders.entry_list()[..count.clamp(0, orders.size)].sum(entry => still_asked(entry.value))
}

// The orders that are older than one are those that the loop has passed.
proof fn older_come_first(orders: Map<OrderId, Order>, at: Int) {
  require is_oldest_first(orders), 0 <= at < orders.size

  spec entry = orders.entry_list()[at]
  claim asked_before(orders, entry.key) == asked_of_first(orders, at)
  claim asked_of_first(orders, at + 1) == asked_of_first(orders, at) + still_asked(entry.value)
}

proof fn shares_spare_what_is_needed(before: Book, after: Book) {
  require has_revised_all(before, after), same_contracts(before.live, after.live)
  claim spares_what_is_needed(before, after)

  prove every id, order in before.live {
    order.stage is not :working
      or stuck_in(before.live) + asked_before(before.live, id) + order.open()
        <= open_on(before.live, order.side)
  } by {
    others_are_open(before, id)
  }
}

// What comes out of a working order's share is all open in other orders.
proof fn others_are_open(book: Book, id: OrderId) {
  require book.live.has(id)

  spec order = book.live[id]
  claim order.stage is not :working
    or stuck_in(book.live) + asked_before(book.live, id) + order.open()
      <= open_on(book.live, order.side)
}
