// Lemmas for the claims on `Book.revise_orders`.

part of book

// The loop's state, where `rest` is the orders that it hasn't reached. The others are the oldest,
// and have taken their shares, which leaves `room`.
spec fn has_shared_so_far(
  start: Book,
  orders: Map<OrderId, Order>,
  rest: SpecMap<OrderId, Order>,
  room: Int,
) -> Bool {
  entries = start.live.entry_list()
  done = entries.size - rest.size()
  if not 0 <= done <= entries.size { return false }
  has_done_oldest = every at, entry in entries { rest.has(entry.key) == (at >= done) }

  // The orders are all on one side, so either they all share the room or none does.
  spare = room_in(start)
  is_needed_side = start.need() is some(need) and open_on(start.live, need.side.opposite()) == 0
  is_room_left = 0 <= room <= spare
    and (not is_needed_side or room == max(spare - asked_of_first(start.live, done), 0))

  has_given_shares = every id, was in start.live {
    rest.has(id)
      or (orders.get(id) is some(now)
        and is_revised(was, share_of(start, id, was), start.limits, now))
  }

  // What they leave resting fits in the room that they took.
  is_within_room = stuck_in(orders) == stuck_in(start.live)
    and orders.values().sum(order => left_resting(order))
      <= spare - room + entries[done..].sum(entry => left_resting(entry.value))

  has_no_stray = every id, order in orders {
    rest.has(id) or not is_stray(order, start.limits, allowed(start, order.side))
  }

  has_done_oldest and is_room_left and has_given_shares and is_within_room and has_no_stray
}

// Whether each request that the loop has made has one instruction.
spec fn has_sent_so_far(
  start: Map<OrderId, Order>,
  orders: Map<OrderId, Order>,
  rest: SpecMap<OrderId, Order>,
  instructions: [Instruction],
) -> Bool {
  is_each_done = every sent in instructions { orders.has(sent.order) and not rest.has(sent.order) }
  is_each_in_step = every id, was in start {
    orders.get(id) is some(now)
      and is_in_step(was, was.stage, instructions.any(sent => sent.order == id), now)
  }

  has_rising_order_ids(instructions) and is_each_done and is_each_in_step
}

// The contracts that there are to share out.
spec fn room_in(book: Book) -> Int {
  max((book.need()?.contracts else 0) - stuck_in(book.live), 0)
}

// The figures that the loop uses for an order are those that `share_of` does.
proof fn next_order_gets_its_share(book: Book, need: Need?, id: OrderId) {
  require need == book.need(), book.live.has(id)

  spec order = book.live[id]
  spec is_needed_side = need is some(found) and open_on(book.live, found.side.opposite()) == 0
  claim (need?.side == order.side) == is_needed_side
  claim allowed(book, order.side) == if is_needed_side { need?.contracts else 0 } else { 0 }
  claim order.wanted() == still_asked(order)
  claim every at, entry in book.live.entry_list() {
    if entry.key == id {
      asked_before(book.live, id) == asked_of_first(book.live, at)
        and asked_of_first(book.live, at + 1) == asked_of_first(book.live, at) + still_asked(order)
    }
  }
}

// What the oldest `count` orders still ask for.
spec fn asked_of_first(orders: Map<OrderId, Order>, count: Int) -> Int {
  opaque

  claim result >= 0

  orders.entry_list()[..count.clamp(0, orders.size)].sum(entry => still_asked(entry.value))
}

proof fn shares_spare_what_is_needed(before: Book, after: Book) {
  require has_revised_all(before, after), same_contracts(before.live, after.live)
  claim spares_what_is_needed(before, after)

  prove every id, order in before.live {
    order.stage is not :working
      or stuck_in(before.live) + asked_before(before.live, id) + order.open()
        <= open_on(before.live, order.side)
  } by {
    others_are_open(before, id)
  }
}

// What comes out of a working order's share is all open in other orders.
proof fn others_are_open(book: Book, id: OrderId) {
  require book.live.has(id)

  spec order = book.live[id]
  claim order.stage is not :working
    or stuck_in(book.live) + asked_before(book.live, id) + order.open()
      <= open_on(book.live, order.side)
}
