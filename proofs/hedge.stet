// Lemmas for the claims on `Keeper.handle`.

part of hedge

// A booking of one leg with no contracts is refused just when that deal would be.
proof fn is_refused_as_a_deal(keeper: Keeper, booking: Booking, deal: Deal) {
  require deal_in(:booking(booking)) == deal

  claim keeper.refusal_for_booking(booking) == keeper.refusal_for(:deal(deal))

  prove every month: Month { leg_in(booking.legs, month) == leg_of(deal, month) }
  prove leg_in(booking.legs, deal.month) == booking.legs[0]

  // A booking that's kept as one has two months or some contracts, so it's never this deal.
  if keeper.bookings.get(deal.id) is some(legs) and legs.size > 1 {
    prove keeper.leg(deal.id, legs.keys()[0]) is not none
      and keeper.leg(deal.id, legs.keys()[1]) is not none
  }

  prove keeper.stands_for(deal.id, booking.legs) == (keeper.deals.get(deal.id) == deal)
}

// A report can only give a first answer to its own order, in that order's book.
proof fn one_book_keeps_first_answers(before: Keeper, after: Keeper, month: Month, report: Report) {
  require before.month_of(report.order) == month, after.order_months == before.order_months
  require after.has_only_heard(before, :report(report))
  require every other: Month {
    other == month or identical(after.books.get(other), before.books.get(other))
  }

  require every id: OrderId {
    every revision: Int {
      is_rejected = id == report.order and report.outcome == :rejected(revision)
      settled = if is_rejected { before.awaited(id, revision) } else { none }
      after.books[month].rejected.get((id, revision))
        == (settled else before.books[month].rejected.get((id, revision)))
    }
  }

  claim after.keeps_first_answers(before, :report(report))
}

// What one month's book has sent is all that the keeper has.
proof fn one_month_has_only_sent(
  before: Keeper,
  after: Keeper,
  month: Month,
  instructions: [Instruction],
) {
  require before.books.has(month), after.books.has(month)
  require has_only_sent(before.books[month], instructions, after.books[month])
  require every other: Month {
    other == month or identical(after.books.get(other), before.books.get(other))
  }

  require before.order_months.size <= after.order_months.size

  claim after.has_only_sent(before, instructions)

  spec was = before.books[month]
  spec now = after.books[month]
  prove every id: OrderId {
    if before.month_of(id) is some(other) { before.books[other].order(id) is not none }
  }

  prove every id: OrderId {
    if after.month_of(id) is some(other) { after.books[other].order(id) is not none }
  }

  prove every id: OrderId {
    if before.month_of(id) is not none { after.month_of(id) == before.month_of(id) }
  }

  prove every id: OrderId {
    after.month_of(id) == month or after.month_of(id) == before.month_of(id)
  }

  prove every sent in instructions { now.order(sent.order) is not none }
  prove every sent in instructions { after.month_of(sent.order) == month }
  prove every id: OrderId {
    if after.month_of(id) == month {
      after.order(id) == now.order(id) and before.order(id) == was.order(id)
    } else {
      after.order(id) == before.order(id)
    }
  }

  prove every id: OrderId {
    every revision: Int {
      after.rejection(id, revision) == before.rejection(id, revision)
    }
  }

  prove every id: OrderId {
    every revision: Int {
      after.was_amended(id, revision) == before.was_amended(id, revision)
    }
  }
}

// A later month's instructions are for other orders, and any order that it places is the newest.
proof fn months_send_in_turn(
  first: Keeper,
  middle: Keeper,
  last: Keeper,
  month: Month,
  earlier: [Instruction],
  later: [Instruction],
) {
  require middle.has_only_sent(first, earlier), last.has_only_sent(middle, later)
  require every sent in earlier { sent.month < month }
  require every sent in later { sent.month == month }
  require every other: Month {
    other == month or identical(last.books.get(other), middle.books.get(other))
  }

  claim last.has_only_sent(first, earlier + later)
  claim every a in earlier {
    every b in later {
      a.order != b.order and (b.action is not :place or a.order < b.order)
    }
  }

  prove every sent in earlier { middle.books[sent.month].order(sent.order) is not none }
  prove every sent in earlier { middle.month_of(sent.order) == sent.month }
  prove every sent in earlier { last.books[sent.month].order(sent.order) is not none }
  prove every sent in earlier { last.month_of(sent.order) == sent.month }
  prove every sent in later { last.books[month].order(sent.order) is not none }
  prove every sent in later {
    sent.action is not :place or middle.order(sent.order) is none
  }

  prove every sent in later {
    sent.action is not :place or middle.month_of(sent.order) is none
  }
}
