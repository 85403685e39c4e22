// The terms that claims use about a whole keeper. Those about one month or one order are in
// core/rules.stet. None of this is built into the library.

part of hedge

// ## Months

spec fn Keeper.grams(self, month: Month) -> Int { @books.get(month)?.physical.units else 0 }

spec fn Keeper.booked(self, month: Month) -> Int { @books.get(month)?.booked else 0 }

spec fn Keeper.limits(self, month: Month) -> Limits {
  @books.get(month)?.limits else Limits { month, sell_price: none, buy_price: none, max_working: 0 }
}

spec fn Keeper.is_paused(self, month: Month) -> Bool { @books.get(month)?.is_paused else false }

spec fn Keeper.is_paused_after(self, month: Month, event: Event) -> Bool {
  if limits_for(month, event) is not none { return false }
  if event is :report(report) and @month_of(report.order) == month {
    if @order(report.order) is some(order) and starts_pause(order, report.outcome) { return true }
  }

  @is_paused(month)
}

// Whether a month has beans, futures, an open order or a pause, by the figures that `status` gives.
spec fn Keeper.has_anything_in(self, month: Month) -> Bool {
  if grams_in(@deals, @bookings, month) != 0 or @is_paused(month) { return true }
  book = @books.get(month) else return false
  book.hedged != 0 or open_on(book.live, :sell) > 0 or open_on(book.live, :buy) > 0
}

spec fn Keeper.is_about(self, event: Event, month: Month) -> Bool {
  leg_for(month, event) is not none
    or limits_for(month, event) is not none
    or (event is :report(report) and @month_of(report.order) == month)
}

spec fn Months.has(self, month: Month) -> Bool {
  match self {
    :one(only) => month == only
    :several(months) => months.has(month)
  }
}

// ## Deals and bookings

spec fn Keeper.has_used(self, id: DealId) -> Bool { @deals.has(id) or @bookings.has(id) }

// What a deal or a booking that was taken has in one month.
spec fn Keeper.leg(self, id: DealId, month: Month) -> Leg? {
  if @deals.get(id) is some(deal) { return leg_of(deal, month) }
  legs = try @bookings.get(id)
  legs.get(month)
}

// Whether an id stands for just these legs, in any order.
spec fn Keeper.stands_for(self, id: DealId, legs: [Leg]) -> Bool {
  every month: Month { @leg(id, month) == leg_in(legs, month) }
}

// Whether an event's id came to stand for its legs, and every other id was left as it was. One
// that's the same as a deal has to be kept as that deal.
spec fn Keeper.keeps_legs(self, before: Keeper, event: Event) -> Bool {
  has_legs = every id: DealId {
    is_named = deal_id_of(event) == id
    @has_used(id) == (is_named or before.has_used(id)) and every month: Month {
      @leg(id, month) == if is_named { leg_for(month, event) } else { before.leg(id, month) }
    }
  }

  deal = deal_in(event)
  has_legs and every id: DealId {
    @deals.get(id) == if deal?.id == id { deal } else { before.deals.get(id) }
  }
}

// Whether each month's tonnage and booked contracts moved by the event's leg, if its id was new,
// and stayed put otherwise.
spec fn Keeper.adds_legs(self, before: Keeper, event: Event) -> Bool {
  is_new = deal_id_of(event) is some(id) and not before.has_used(id)
  every month: Month {
    leg = if is_new { leg_for(month, event) } else { none }
    @grams(month) == before.grams(month) + (leg?.tonnes.units else 0)
      and @booked(month) == before.booked(month) + (leg?.contracts else 0)
  }
}

// ## Orders and their instructions

spec fn Keeper.order(self, id: OrderId) -> Order? {
  book = try @books.get(try @month_of(id))
  book.order(id)
}

// Whether this is a true account of an order that might still fill.
spec fn Keeper.is_open(self, listed: OpenOrder) -> Bool {
  book = @books.get(listed.month) else return false
  order = book.live.get(listed.order) else return false
  listed.side == order.side
    and listed.terms.quantity == order.quantity
    and listed.terms.price == order.price
    and listed.filled == order.filled
    and listed.revision == order.revision
    and listed.stage == order.stage
}

// The keeper once an event is recorded, and before any new request is made. Only claims call this.
fn Keeper.once_heard(self, event: Event) -> Keeper fails Refusal {
  claim never panics
  claim terminates

  var keeper = copy self
  _ = keeper.record(event)
  keeper
}

// How an order stands after an event, before any new request is made.
spec fn Keeper.stage_once_heard(self, id: OrderId, order: Order, event: Event) -> Stage {
  if outcome_for(id, event) is some(outcome) { return stage_after(order, outcome) }
  is_retried =
    event is :limits(limits) and @month_of(id) == limits.month and order.filled < order.quantity
  if is_retried and order.stage is :cancel_rejected { :working } else { order.stage }
}

// Whether the orders have changed by just what an event said, with no new order or request.
spec fn Keeper.has_only_heard(self, before: Keeper, event: Event) -> Bool {
  every id: OrderId {
    if before.order(id) is some(was) {
      @order(id) is some(now)
        and follows(was, outcome_for(id, event), now)
        and is_in_step(was, before.stage_once_heard(id, was, event), false, now)
    } else {
      @order(id) is none
    }
  }
}

// Whether these months were rebalanced, and the others were left alone.
spec fn Keeper.has_rebalanced(self, before: Keeper, months: [Month]) -> Bool {
  every month: Month {
    if months.has(month) {
      before.books.get(month) is some(was)
        and @books.get(month) is some(now)
        and is_rebalanced(was, now)
    } else {
      identical(@books.get(month), before.books.get(month))
    }
  }
}

// Whether these instructions are safe, and the orders have changed by just their being sent. No
// month's limits or pause has changed, and nor has any first answer.
spec fn Keeper.has_only_sent(self, before: Keeper, instructions: [Instruction]) -> Bool {
  is_each_safe = every sent in instructions {
    @books.get(sent.month) is some(book)
      and is_safe(sent, book)
      and (sent.action is not :place or not book.is_paused)
  }

  has_same_terms = every month: Month {
    @limits(month) == before.limits(month) and @is_paused(month) == before.is_paused(month)
  }

  has_same_orders = every id: OrderId {
    if before.order(id) is some(was) {
      @order(id) is some(now)
        and follows(was, none, now)
        and is_in_step(was, was.stage, instructions.any(sent => sent.order == id), now)
    }
  }

  has_placed = every id: OrderId {
    (before.order(id) is none and @order(id) is not none)
      == instructions.any(sent => sent.action is :place and sent.order == id)
  }

  has_same_answers = every id: OrderId {
    every revision: Int {
      @rejection(id, revision) == before.rejection(id, revision)
        and @was_amended(id, revision) == before.was_amended(id, revision)
    }
  }

  before.order_months.size <= @order_months.size
    and is_each_safe
    and has_same_terms
    and has_same_orders
    and has_placed
    and has_same_answers
}

// ## First answers

// What a request asked for, if it's waiting for its answer. A fill answers a placement.
spec fn Keeper.awaited(self, id: OrderId, revision: Int) -> Action? {
  order = try @order(id)
  if revision != order.revision { return none }
  match order.stage {
    :placing if order.filled == 0 => :place
    :amending(_) => :amend
    :canceling => :cancel
    else => none
  }
}

// What a request asked for, if its first answer was a rejection.
spec fn Keeper.rejection(self, id: OrderId, revision: Int) -> Action? {
  book = try @books.get(try @month_of(id))
  book.rejected.get((id, revision))
}

// Whether a request was an amendment whose first answer was an acceptance.
spec fn Keeper.was_amended(self, id: OrderId, revision: Int) -> Bool {
  order = @order(id) else return false
  revision > 0 and has_settled(order, revision) and @rejection(id, revision) is none
}

// Whether each first answer is remembered, and an event added only the one that it gave.
spec fn Keeper.keeps_first_answers(self, before: Keeper, event: Event) -> Bool {
  has_rejections = every id: OrderId {
    every revision: Int {
      is_rejected = outcome_for(id, event) == :rejected(revision)
      settled = if is_rejected { before.awaited(id, revision) } else { none }
      @rejection(id, revision) == (before.rejection(id, revision) else settled)
    }
  }

  has_amendments = every id: OrderId {
    every revision: Int {
      is_accepted =
        outcome_for(id, event) is some(:accepted(answer)) and answer.revision == revision
      is_granted = is_accepted and before.awaited(id, revision) is some(:amend)
      @was_amended(id, revision) == (before.was_amended(id, revision) or is_granted)
    }
  }

  has_rejections and has_amendments
}

// Whether the acceptance of a request would be refused as a conflicting answer.
spec fn Keeper.bars_acceptance(self, id: OrderId, revision: Int) -> Bool {
  opaque

  claim result == (@rejection(id, revision) is some(:place | :amend))

  outcome: Outcome = :accepted(Acceptance { revision, total_filled: 0 })
  @refusal_for(:report(Report { order: id, outcome })) == :conflicting_answer
}

// The same for its rejection.
spec fn Keeper.bars_rejection(self, id: OrderId, revision: Int) -> Bool {
  opaque

  claim result == @was_amended(id, revision)

  @refusal_for(:report(Report { order: id, outcome: :rejected(revision) })) == :conflicting_answer
}

// Whether an event left the same answers barred, and added only the opposite of a first answer that
// it gave. Neither answer to a cancel is ever barred, and nor is a placement's rejection.
spec fn Keeper.bars_second_answers(self, before: Keeper, event: Event) -> Bool {
  every id: OrderId {
    every revision: Int {
      said = outcome_for(id, event)
      is_accepted = said is some(:accepted(answer)) and answer.revision == revision
      is_rejected = said == :rejected(revision)
      request = before.awaited(id, revision)
      @bars_acceptance(id, revision)
          == (before.bars_acceptance(id, revision)
            or (is_rejected and request is some(:place | :amend)))
        and @bars_rejection(id, revision)
          == (before.bars_rejection(id, revision) or (is_accepted and request is some(:amend)))
    }
  }
}

// ## Refusals

// What's wrong with an event, if anything.
spec fn Keeper.refusal_for(self, event: Event) -> Refusal? {
  most = 1_000_000_000_000_000_000
  match event {
    :deal(deal) => {
      if not is_valid_month(deal.month) { return :bad_month }
      if @deals.get(deal.id) == deal { return none }
      if @has_used(deal.id) { return :deal_id_reused }
      grams = grams_in(@deals, @bookings, deal.month) + deal.tonnes.units
      if not -most <= grams <= most { return :position_too_large }
    }
    :limits(limits) => {
      if not is_valid_month(limits.month) { return :bad_month }
      if not limits.is_valid() { return :bad_limits }
    }
    :report(Report { order: id, outcome }) => {
      month = @month_of(id) else return :unknown_order
      book = @books.get(month) else return :unknown_order
      order = book.order(id) else return :unknown_order
      if not 0 <= outcome.total_filled() <= order.placed { return :impossible_fill }
      if outcome is :busted(bust) and not 0 <= bust.total_busted <= bust.total_filled {
        return :impossible_fill
      }

      if not 0 <= (outcome.revision() else 0) <= order.revision { return :unknown_revision }
      if rejects_accepted_order(order, outcome) { return :already_accepted }
      new_fills = max(outcome.total_filled() - order.filled, 0)
      new_busts = max(outcome.total_busted() - order.busted, 0)
      gained = new_fills - new_busts
      hedged = book.hedged + (if order.side is :buy { gained } else { -gained })
      if not -most <= hedged <= most { return :position_too_large }
      if outcome is :accepted(answer) and @rejection(id, answer.revision) is some(:place | :amend) {
        return :conflicting_answer
      }

      if outcome is :rejected(revision) and @was_amended(id, revision) {
        return :conflicting_answer
      }
    }
    :booking(booking) => return @refusal_for_booking(booking)
  }

  none
}

spec fn Keeper.refusal_for_booking(self, booking: Booking) -> Refusal? {
  opaque

  Booking { id, legs } = booking
  if legs.is_empty() or names_a_month_twice(legs) { return :bad_booking }
  if legs.any(leg => not is_valid_month(leg.month)) { return :bad_month }
  if @has_used(id) {
    return if @stands_for(id, legs) { none } else { :deal_id_reused }
  }

  if legs.any(leg => @is_too_large(leg)) { return :position_too_large }
  none
}

// Whether a leg would take its month past 10^12 tonnes or 10^18 contracts.
spec fn Keeper.is_too_large(self, leg: Leg) -> Bool {
  most = 1_000_000_000_000_000_000
  grams = @grams(leg.month) + leg.tonnes.units
  hedged = (@books.get(leg.month)?.hedged else 0) + leg.contracts
  booked = @booked(leg.month) + leg.contracts
  not (-most <= grams <= most and -most <= hedged <= most and -most <= booked <= most)
}
