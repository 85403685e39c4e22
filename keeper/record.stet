// The first half of `Keeper.handle`, which refuses an event or records it. It makes no requests.

part of hedge

// The months that an event is about. Only a booking needs a list, so other events don't make one.
type Months = one(Month) | several(List<Month>)

fn Keeper.record(edit self, event: Event) -> Months fails Refusal {
  claim fails == ((old self).refusal_for(event) is not none)
  claim if fails Refusal(reason) { reason == (old self).refusal_for(event) }
  claim if fails { identical(self, old self) }
  claim if succeeds {
    every month: Month {
      result.has(month) == (old self).is_about(event, month)
        and (not result.has(month) or @books.has(month))
    }
  }

  claim if succeeds and result is :several(months) {
    every j in 0..months.size {
      every i in 0..j { months[i] != months[j] }
    }
  }

  claim if succeeds { @keeps_legs(old self, event) }
  claim if succeeds { @adds_legs(old self, event) }

  claim if succeeds {
    every other: Month {
      result.has(other) or identical(@books.get(other), (old @books).get(other))
    }
  }

  claim if succeeds {
    every month: Month {
      @limits(month) == (limits_for(month, event) else (old self).limits(month))
    }
  }

  claim if succeeds {
    every month: Month {
      @is_paused(month) == (old self).is_paused_after(month, event)
    }
  }

  claim if succeeds { @has_only_heard(old self, event) }
  claim if succeeds { @keeps_first_answers(old self, event) }
  claim if succeeds { @bars_second_answers(old self, event) }

  match event {
    :deal(deal) => {
      @record_deal(deal)
      :one(deal.month)
    }
    :limits(limits) => {
      @record_limits(limits)
      :one(limits.month)
    }
    :report(report) => :one(@record_report(report))
    :booking(booking) => {
      // This is the same as a deal, so either is a repeat of the other.
      if booking.legs is [Leg { month, tonnes, contracts: 0 }] {
        proof is_refused_as_a_deal(self, booking, Deal { id: booking.id, month, tonnes })
        @record_deal(Deal { id: booking.id, month, tonnes })
        return :one(month)
      }

      @record_booking(booking)
      :several(booking.legs.map(leg => leg.month))
    }
  }
}

fn Keeper.record_deal(edit self, deal: Deal) fails Refusal {
  if not is_valid_month(deal.month) { fail :bad_month }
  if @deals.get(deal.id) is some(known) {
    if known != deal { fail :deal_id_reused }
    return
  }

  if @bookings.has(deal.id) { fail :deal_id_reused }

  // The sum comes first, so that a refusal doesn't leave an empty book behind.
  physical =
    tonnage.add(@books.get(deal.month)?.physical else 0, deal.tonnes) else fail :position_too_large
  @books.get_or_insert(deal.month, Book.new(deal.month, @contract_size)).set_physical(physical)
  @deals[deal.id] = deal
}

fn Keeper.record_limits(edit self, limits: Limits) fails Refusal {
  claim if succeeds {
    every month: Month {
      @limits(month) == if month == limits.month { limits } else { (old self).limits(month) }
    }
  }

  if not is_valid_month(limits.month) { fail :bad_month }
  if not limits.is_valid() { fail :bad_limits }
  @books.get_or_insert(limits.month, Book.new(limits.month, @contract_size)).set_limits(limits)
}

// Returns the order's month. Most events are reports, so this is inline to save them a call.
inline fn Keeper.record_report(edit self, report: Report) -> Month fails Refusal {
  claim if succeeds { @has_only_heard(old self, :report(report)) }
  claim if succeeds { @keeps_first_answers(old self, :report(report)) }

  month = @month_of(report.order) else fail :unknown_order
  @books[month].record(report.order, report.outcome)
  proof one_book_keeps_first_answers(old self, self, month, report)
  month
}

fn Keeper.record_booking(edit self, booking: Booking) fails Refusal {
  proved require booking.legs.size != 1 or booking.legs[0].contracts != 0

  claim fails == ((old self).refusal_for_booking(booking) is not none)
  claim if fails Refusal(reason) { reason == (old self).refusal_for_booking(booking) }
  claim if fails { identical(self, old self) }
  claim if succeeds { not names_a_month_twice(booking.legs) }
  claim if succeeds { @keeps_legs(old self, :booking(booking)) }
  claim if succeeds { @adds_legs(old self, :booking(booking)) }
  claim if succeeds {
    every leg in booking.legs { @books.has(leg.month) }
  }

  claim every month: Month {
    leg_in(booking.legs, month) is not none or identical(@books.get(month), (old @books).get(month))
  }

  claim every month: Month {
    @limits(month) == (old self).limits(month) and @is_paused(month) == (old self).is_paused(month)
  }

  claim every id: OrderId {
    @order(id) == (old self).order(id) and every revision: Int {
      @rejection(id, revision) == (old self).rejection(id, revision)
    }
  }

  id = booking.id
  legs = by_month(booking.legs) else fail :bad_booking
  if not legs.all((month, _) => is_valid_month(month)) { fail :bad_month }
  if @bookings.get(id) is some(known) {
    prove (known == legs) == @stands_for(id, booking.legs)
    if known != legs { fail :deal_id_reused }
    return
  }

  if @deals.has(id) { fail :deal_id_reused }

  // Every leg is tested before any is added, so that a refusal changes nothing.
  if not legs.all((month, leg) => @has_room_for(month, leg)) { fail :position_too_large }
  prove every leg in booking.legs { is_valid_month(leg.month) and not @is_too_large(leg) }
  prove @refusal_for_booking(booking) is none
  for month, leg in legs {
    invariant every other: Month {
      if legs.get(other) is some(added) and not _rest.has(other) {
        @books.get(other) is some(book)
          and has_added((old @books).get(other) else Book.new(other, @contract_size), added, book)
      } else {
        identical(@books.get(other), (old @books).get(other))
      }
    }

    @books.get_or_insert(month, Book.new(month, @contract_size)).add_leg(leg)
  }

  @bookings[id] = legs
}

// Returns none if there are no legs, or if two have the same month.
fn by_month(legs: [Leg]) -> Map<Month, Leg>? {
  claim (result is none) == (legs.is_empty() or names_a_month_twice(legs))
  claim if result is some(found) {
    found.size == legs.size and every month: Month { found.get(month) == leg_in(legs, month) }
  }

  claim if result is some(found) {
    every leg in legs { found.get(leg.month) == leg }
  }

  if legs.is_empty() { return none }
  var found = Map<Month, Leg>()
  for at, leg in legs {
    invariant every i in 0..at { found.get(legs[i].month) == legs[i] }
    invariant every month, _ in found {
      any i in 0..at { legs[i].month == month }
    }

    if found.has(leg.month) { return none }
    found[leg.month] = leg
  }

  found
}

fn Keeper.has_room_for(self, month: Month, leg: Leg) -> Bool {
  book = @books.get(month) else return Book.new(month, @contract_size).has_room_for(leg)
  book.has_room_for(leg)
}

fn Keeper.month_of(self, order: OrderId) -> Month? {
  if Int(order) < 1 { none } else { @order_months.get(Int(order) - 1) }
}
