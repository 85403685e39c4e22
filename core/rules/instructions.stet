// What the gateway may be told to send.

part of rules

// Whether an instruction is safe to send. `book` is as it stands once the instruction is counted.
pub spec fn is_safe(instruction: Instruction, book: Book) -> Bool {
  order = book.live.get(instruction.order) else return false
  side = instruction.side
  if instruction.month != book.month
      or side != order.side
      or instruction.revision != order.revision {
    return false
  }

  // **Traders set the limits.**
  limit = if side is :buy { book.limits.buy_price } else { book.limits.sell_price }
  match instruction.action {
    :place => limit == instruction.price
      and 0 < instruction.quantity == order.quantity
      and order.placed == order.quantity
      and order.price == instruction.price
      and order.filled == 0
      and order.revision == 0
      and order.stage is :placing
      and open_on(book.live, side) <= book.limits.max_working
      and cannot_overshoot(book, side)
      and not is_close_enough(book)
    :amend => limit == instruction.price
      and order.filled < instruction.quantity <= order.quantity
      and order.stage is :amending(terms)
      and terms.quantity == instruction.quantity
      and terms.price == instruction.price
    :cancel => order.stage is :canceling
      and order.quantity == instruction.quantity
      and order.price == instruction.price
  }
}

// Whether these instructions are safe, and a book's orders have changed by just their being sent.
// `Keeper.has_only_sent` says the same of all the months together.
pub spec fn has_only_sent(before: Book, instructions: [Instruction], after: Book) -> Bool {
  is_each_safe = every sent in instructions {
    is_safe(sent, after) and (sent.action is not :place or not after.is_paused)
  }

  has_same_orders = every id: OrderId {
    if before.order(id) is some(was) {
      after.order(id) is some(now)
        and follows(was, none, now)
        and is_in_step(was, was.stage, instructions.any(sent => sent.order == id), now)
    }
  }

  has_placed = every id: OrderId {
    (before.order(id) is none and after.order(id) is not none)
      == instructions.any(sent => sent.action is :place and sent.order == id)
  }

  after.limits == before.limits
    and after.is_paused == before.is_paused
    and identical(after.rejected, before.rejected)
    and is_each_safe
    and has_same_orders
    and has_placed
}

// Whether an order got one more request if the gateway was told to send one, and none otherwise.
// `stage` is how it stood beforehand, and it has to be done with its last request to get another.
pub spec fn is_in_step(before: Order, stage: Stage, is_sent: Bool, after: Order) -> Bool {
  if is_sent {
    return stage is :working | :amend_rejected and after.revision == before.revision + 1
  }

  after.revision == before.revision and after.stage == stage
}

// Whether the instructions are sorted by order, oldest first, and no order has two.
pub spec fn has_rising_order_ids(sent: [Instruction]) -> Bool {
  every j in 0..sent.size {
    every i in 0..j { sent[i].order < sent[j].order }
  }
}

// Whether new orders are numbered earliest month first, with at most one for each month.
pub spec fn places_earliest_first(sent: [Instruction]) -> Bool {
  every a in sent {
    every b in sent {
      if a.action is :place and b.action is :place and a.order < b.order { a.month < b.month }
    }
  }
}
