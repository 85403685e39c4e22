// What a month should have on order, given its target and the traders' limits.

part of rules

// Whether a month's orders were brought in line with its position, which stayed as it was.
pub spec fn is_rebalanced(before: Book, after: Book) -> Bool {
  after.physical == before.physical
    and after.hedged == before.hedged
    and after.booked == before.booked
    and has_revised_all(before, after)
    and spares_what_is_needed(before, after)
    and has_ordered_enough(after)
    and has_no_stray_order(after)
    and has_no_excess(after)
}

// The contracts that the target calls for on one side, and that the limits allow.
pub spec fn allowed(book: Book, side: Side) -> Int {
  price = if side is :buy { book.limits.buy_price } else { book.limits.sell_price }
  missing = if side is :buy { book.target() - book.hedged } else { book.hedged - book.target() }
  if price is none { 0 } else { max(min(missing, book.limits.max_working), 0) }
}

// **No overshoot.** The hedge wouldn't pass its target if everything on this side filled, and
// nothing on the other side did.
pub spec fn cannot_overshoot(book: Book, side: Side) -> Bool {
  match side {
    :sell => book.hedged - open_on(book.live, :sell) >= book.target()
    :buy => book.hedged + open_on(book.live, :buy) <= book.target()
  }
}

// Whether the hedge is no further from its target than the tolerance, on either side.
pub spec fn is_close_enough(book: Book) -> Bool {
  book.target() - book.limits.tolerance <= book.hedged <= book.target() + book.limits.tolerance
}

// **The hedge keeps up.** All that's allowed is on order, unless the month is paused, is close
// enough, or is waiting for the other side to be canceled.
pub spec fn has_ordered_enough(book: Book) -> Bool {
  buying = open_on(book.live, :buy)
  selling = open_on(book.live, :sell)
  book.is_paused
    or is_close_enough(book)
    or ((selling > 0 or buying >= allowed(book, :buy))
      and (buying > 0 or selling >= allowed(book, :sell)))
}

// **The hedge keeps up.** An order is only left alone if it's on a side that's needed, and at the
// traders' price.
pub spec fn has_no_stray_order(book: Book) -> Bool {
  every _, order in book.live { not is_stray(order, book.limits, allowed(book, order.side)) }
}

pub spec fn is_stray(order: Order, limits: Limits, most: Int) -> Bool {
  limit = if order.side is :buy { limits.buy_price } else { limits.sell_price }
  order.stage is :working | :amend_rejected
    and (limit != order.price or order.quantity - order.filled > most)
}

// The orders that are left alone don't pass the target or the cap together, even if those that
// couldn't be canceled fill too.
pub spec fn has_no_excess(book: Book) -> Bool {
  book.live.values().sum(order => left_resting(order))
    <= max(allowed(book, :buy) + allowed(book, :sell) - stuck_in(book.live), 0)
}

// The contracts of an order that the keeper is free to withdraw, and has left on the exchange.
pub spec fn left_resting(order: Order) -> Int {
  if order.stage is :working | :amend_rejected { order.quantity - order.filled } else { 0 }
}
