// The terms that the claims use. None of this is built into the library.

import ./book { Book }
import ./messages { Instruction, OrderId, Side }
import ./order { Order }

// The contracts that might still fill on one side.
pub spec fn open_on(orders: Map<OrderId, Order>, side: Side) -> Int {
  orders.values().sum(order => if order.side == side { order.quantity - order.filled } else { 0 })
}

// The contracts that the exchange wouldn't cancel.
pub spec fn stuck_in(orders: Map<OrderId, Order>) -> Int {
  orders.values()
    .sum(order => if order.stage is :cancel_rejected { order.quantity - order.filled } else { 0 })
}

// The futures position that some orders' fills add up to.
pub spec fn traded_by(orders: Map<OrderId, Order>) -> Int {
  orders.values().sum(order => if order.side is :buy { order.filled } else { -order.filled })
}

// **No overshoot.** The hedge wouldn't pass its target if everything on this side filled, and
// nothing on the other side did.
pub spec fn cannot_overshoot(book: Book, side: Side) -> Bool {
  match side {
    :sell => book.hedged - open_on(book.live, :sell) >= book.target()
    :buy => book.hedged + open_on(book.live, :buy) <= book.target()
  }
}

// Whether an instruction is safe to send. `book` is as it stands once the instruction is counted.
pub spec fn is_safe(instruction: Instruction, book: Book) -> Bool {
  order = book.live.get(instruction.order) else return false
  side = instruction.side
  if instruction.month != book.month
      or side != order.side
      or instruction.revision != order.revision {
    return false
  }

  // **Traders set the limits.**
  limit = if side is :buy { book.limits.buy_price } else { book.limits.sell_price }
  match instruction.action {
    :place => limit == instruction.price
      and 0 < instruction.quantity == order.quantity - order.filled
      and open_on(book.live, side) <= book.limits.max_working
      and cannot_overshoot(book, side)
    :amend => limit == instruction.price
      and order.filled < instruction.quantity <= order.quantity
      and order.stage is :amending(terms)
      and terms.quantity == instruction.quantity
    :cancel => order.stage is :canceling
  }
}
