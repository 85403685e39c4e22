// Keeps futures orders matched to an exporter's physical position in soybeans.

// A panic would end the gateway's process.
must only panic explicitly

part keeper/rebalance, keeper/record, proofs/hedge

import ./core/book { Book }
import ./core/messages {
  Acceptance, Action, Booking, Deal, DealId, Event, Instruction, Leg, Limits, Month, OpenOrder,
  OrderId, Outcome, Refusal, Report, Stage, Status, is_valid_month,
}
import ./core/order { Order, out_of_revisions }
import ./core/rules {
  contracts_in, deal_id_of, deal_in, follows, grams_in, has_added, has_no_excess,
  has_no_stray_order, has_one_for_each, has_ordered_enough, has_revised_all, has_sent, has_settled,
  is_in_step, is_rebalanced, is_safe, leg_for, leg_in, leg_of, limits_for, names_a_month_twice,
  open_on, outcome_for, places_earliest_first, rejects_accepted_order, spares_what_is_needed,
  stage_after, starts_pause, traded_by,
}
import ./core/tonnage { ContractSize, Tonnes }

// The hedge in one futures product, for all of its delivery months.
pub type Keeper {
  contract_size: ContractSize,
  books: Map<Month, Book> = Map(),
  deals: Map<DealId, Deal> = Map(),
  // Each booking's legs. One that's the same as a deal is kept as that deal instead.
  bookings: Map<DealId, Map<Month, Leg>> = Map(),
  // The month of each order that has been placed. Order 1 is first.
  order_months: List<Month> = [],
}
  // **No tonnage is lost.**
  claim every month: Month {
    grams_in(@deals, @bookings, month)
      == if @books.get(month) is some(book) { book.physical.units } else { 0 }
  }
  // **Each fill counts once,** and so does each contract that's booked.
  claim every month: Month {
    contracts_in(@bookings, month) == (@books.get(month)?.booked else 0)
  }
  // An id stands for one thing, which can only be kept in one way.
  claim every id, legs in @bookings {
    not @deals.has(id) and (legs.size > 1 or legs.any((_, leg) => leg.contracts != 0))
  }
  claim every month, book in @books { book.month == month and book.contract_size == @contract_size }
  claim every _, book in @books { Int(book.last_id) <= @order_months.size }
  claim every month, book in @books {
    every id: OrderId { (book.order(id) is not none) == (@month_of(id) == month) }
  }
  claim every month in @order_months { @books.has(month) }
  claim every id, deal in @deals { deal.id == id and @books.has(deal.month) }
  claim every _, legs in @bookings {
    every month, _ in legs { @books.has(month) }
  }

// Returns a keeper with no position and no limits.
export fn Keeper.new(contract_size: Tonnes) -> Keeper fails Refusal {
  claim fails == not 0 < contract_size <= 1_000_000_000_000
  claim if succeeds {
    result.contract_size == contract_size and result.books.is_empty()
  }

  claim never panics

  Keeper { contract_size: ContractSize.of(contract_size) else fail :bad_contract_size }
}

// Records an event, and returns the instructions that it calls for. Send each of them once, in
// order. They count as sent from now on.
export fn Keeper.handle(edit self, event: Event) -> List<Instruction> fails Refusal {
  // **No overshoot,** **Traders set the limits** and **Close enough.**
  claim if succeeds {
    every instruction in result {
      @books.get(instruction.month) is some(book) and is_safe(instruction, book)
    }
  }

  // **Each fill counts once** and **Live until confirmed.** No order is ever forgotten.
  claim if succeeds {
    every id: OrderId {
      if (old self).order(id) is some(before) {
        @order(id) is some(after) and follows(before, outcome_for(id, event), after)
      }
    }
  }

  // The keeper never quietly goes on relying on an order that the exchange says is dead.
  claim if succeeds and event is :report(report) and report.outcome is :canceled(_) | :rejected(0) {
    @order(report.order) is some(order) and order.filled == order.quantity
  }

  // **The first answer stands** and **No false alarm.**
  claim if succeeds { @bars_second_answers(old self, event) }

  // An order is new exactly when the gateway is told to place it, so no id is used twice.
  claim if succeeds {
    every id: OrderId {
      ((old self).order(id) is none and @order(id) is not none)
        == result.any(sent => sent.action is :place and sent.order == id)
    }
  }

  // Each answer is matched to its request, and the gateway is told of each new request.
  claim if succeeds {
    every id: OrderId {
      if (old self).order(id) is some(before) and @order(id) is some(after) {
        is_in_step(
          before,
          (old self).stage_once_heard(id, before, event),
          result.any(sent => sent.order == id),
          after,
        )
      }
    }
  }

  claim if succeeds { has_one_for_each(result) and places_earliest_first(result) }

  // **No tonnage is lost.** Each deal is kept once, under its id.
  claim if succeeds {
    every id: DealId {
      @deals.get(id)
        == if deal_in(event) is some(deal) and deal.id == id {
          some(deal)
        } else {
          (old @deals).get(id)
        }
    }
  }

  // **A booking counts whole or not at all.** Its id stands for all of its legs, for good.
  claim if succeeds { @keeps_legs(old self, event) }

  // Each leg moves its month by just its amounts, unless it's a repeat.
  claim if succeeds { @adds_legs(old self, event) }

  claim @contract_size == old @contract_size

  // Only traders change the limits, and a month has no prices until they do.
  claim if succeeds {
    every month: Month {
      @limits(month) == (limits_for(month, event) else (old self).limits(month))
    }
  }

  // **Stop when in doubt.** A month also pauses when the exchange cuts an order short. It stays
  // paused until its limits are sent.
  claim if succeeds {
    every month: Month {
      @is_paused(month) == (old self).is_paused_after(month, event)
    }
  }

  claim if succeeds {
    every sent in result { sent.action is not :place or not @is_paused(sent.month) }
  }

  // **The hedge keeps up,** in each month that the event changed.
  claim every month, book in @books {
    identical(some(book), (old @books).get(month))
      or (has_ordered_enough(book) and has_no_stray_order(book) and has_no_excess(book))
  }

  // Orders are amended or canceled just as far as they have to be, going by the whole event. A
  // month that it isn't about is left alone.
  claim if succeeds {
    heard = (old self).once_heard(event)
    every month: Month {
      if (old self).is_about(event, month) {
        heard.books.get(month) is some(before)
          and @books.get(month) is some(book)
          and is_rebalanced(before, book)
      } else {
        identical(@books.get(month), (old @books).get(month))
      }
    }
  }

  // An event is only refused for the reason that's given, and then changes nothing.
  claim fails == ((old self).refusal_for(event) is not none)
  claim if fails Refusal(reason) { reason == (old self).refusal_for(event) }
  claim if fails { identical(self, old self) }

  // No event ends the gateway's process, short of an order's 2^63rd request.
  claim never panics except [out_of_revisions]

  match @record(event) {
    :one(month) => @rebalance(month)
    :several(months) => @rebalance_all(months)
  }
}

// Returns where a month stands. One that no event has named has nothing in it.
export fn Keeper.status(self, month: Month) -> Status {
  // **No tonnage is lost.**
  claim result.physical.units == grams_in(@deals, @bookings, month)
  claim result.physical.units == -result.target * @contract_size.units + result.carried.units
  claim -@contract_size < result.carried < @contract_size

  // The target is never larger than the beans.
  claim min(result.physical, 0) <= result.carried <= max(result.physical, 0)

  // **Each fill counts once,** and so does each bust and each contract that's booked.
  claim result.booked == contracts_in(@bookings, month)
  claim if @books.get(month) is some(book) {
    result.hedged == result.booked + traded_by(book.live) + traded_by(book.closed)
      and result.hedged == book.hedged
      and result.target == book.target()
      and result.selling == open_on(book.live, :sell)
      and result.buying == open_on(book.live, :buy)
      and result.is_paused == book.is_paused
  } else {
    result.hedged == 0 and result.selling == 0 and result.buying == 0 and not result.is_paused
  }

  claim never panics

  book = @books.get(month) else return Book.new(month, @contract_size).status()
  book.status()
}

// Returns each month that has beans, futures, an open order or a pause, earliest first. Check each
// one's status, since a month that has no limits is never hedged.
export fn Keeper.months(self) -> List<Month> {
  // **No month is hidden.**
  claim every month: Month { result.has(month) == @has_anything_in(month) }
  claim every j in 0..result.size {
    every i in 0..j { result[i] < result[j] }
  }

  claim never panics

  var months = List<Month>()
  for month, book in @books {
    invariant every other: Month {
      months.has(other) == (@has_anything_in(other) and not _rest.has(other))
    }

    invariant every j in 0..months.size {
      every i in 0..j { months[i] != months[j] }
    }

    if not book.is_clear() { months.push(month) }
  }

  months.sort()
  months
}

// Returns the orders that might still fill, oldest first. The keeper has no clock, so use this to
// find the requests that have gone unanswered, and to check against the exchange after a break.
export fn Keeper.open_orders(self) -> List<OpenOrder> {
  claim every listed in result { @is_open(listed) }
  claim every _, book in @books {
    every id, _ in book.live { result.any(listed => listed.order == id) }
  }

  claim every j in 0..result.size {
    every i in 0..j { result[i].order <= result[j].order }
  }

  claim result.size == @books.values().sum(book => book.live.size)

  claim never panics

  var orders = List<OpenOrder>()
  for month, book in @books {
    for id, order in book.live { orders.push(order.describe(id, month)) }
  }

  orders.sort_by(open => open.order)
  orders
}

spec fn Keeper.order(self, id: OrderId) -> Order? {
  book = try @books.get(try @month_of(id))
  book.order(id)
}

// Whether these instructions are safe, and the orders have changed by just their being sent. No
// month's limits or pause has changed, and nor has any first answer.
spec fn Keeper.has_only_sent(self, before: Keeper, instructions: [Instruction]) -> Bool {
  is_each_safe = every sent in instructions {
    @books.get(sent.month) is some(book)
      and is_safe(sent, book)
      and (sent.action is not :place or not book.is_paused)
  }

  has_same_terms = every month: Month {
    @limits(month) == before.limits(month) and @is_paused(month) == before.is_paused(month)
  }

  has_same_orders = every id: OrderId {
    if before.order(id) is some(was) {
      @order(id) is some(now)
        and follows(was, none, now)
        and is_in_step(was, was.stage, instructions.any(sent => sent.order == id), now)
    }
  }

  has_placed = every id: OrderId {
    (before.order(id) is none and @order(id) is not none)
      == instructions.any(sent => sent.action is :place and sent.order == id)
  }

  has_same_answers = every id: OrderId {
    every revision: Int {
      @rejection(id, revision) == before.rejection(id, revision)
        and @was_amended(id, revision) == before.was_amended(id, revision)
    }
  }

  before.order_months.size <= @order_months.size
    and is_each_safe
    and has_same_terms
    and has_same_orders
    and has_placed
    and has_same_answers
}

// Whether these months were rebalanced, and the others were left alone.
spec fn Keeper.has_rebalanced(self, before: Keeper, months: [Month]) -> Bool {
  every month: Month {
    if months.has(month) {
      before.books.get(month) is some(was)
        and @books.get(month) is some(now)
        and is_rebalanced(was, now)
    } else {
      identical(@books.get(month), before.books.get(month))
    }
  }
}

spec fn Months.has(self, month: Month) -> Bool {
  match self {
    :one(only) => month == only
    :several(months) => months.has(month)
  }
}

spec fn Keeper.is_about(self, event: Event, month: Month) -> Bool {
  leg_for(month, event) is not none
    or limits_for(month, event) is not none
    or (event is :report(report) and @month_of(report.order) == month)
}

// The keeper once an event is recorded, and before any new request is made. Only claims call this.
fn Keeper.once_heard(self, event: Event) -> Keeper fails Refusal {
  claim never panics
  claim terminates

  var keeper = copy self
  _ = keeper.record(event)
  keeper
}

// How an order stands after an event, before any new request is made.
spec fn Keeper.stage_once_heard(self, id: OrderId, order: Order, event: Event) -> Stage {
  if outcome_for(id, event) is some(outcome) { return stage_after(order, outcome) }
  is_retried =
    event is :limits(limits) and @month_of(id) == limits.month and order.filled < order.quantity
  if is_retried and order.stage is :cancel_rejected { :working } else { order.stage }
}

spec fn Keeper.limits(self, month: Month) -> Limits {
  @books.get(month)?.limits else Limits { month, sell_price: none, buy_price: none, max_working: 0 }
}

// Whether this is a true account of an order that might still fill.
spec fn Keeper.is_open(self, listed: OpenOrder) -> Bool {
  book = @books.get(listed.month) else return false
  order = book.live.get(listed.order) else return false
  listed.side == order.side
    and listed.terms.quantity == order.quantity
    and listed.terms.price == order.price
    and listed.filled == order.filled
    and listed.revision == order.revision
    and listed.stage == order.stage
}

spec fn Keeper.is_paused(self, month: Month) -> Bool { @books.get(month)?.is_paused else false }

// Whether a month has beans, futures, an open order or a pause, by the figures that `status` gives.
spec fn Keeper.has_anything_in(self, month: Month) -> Bool {
  if grams_in(@deals, @bookings, month) != 0 or @is_paused(month) { return true }
  book = @books.get(month) else return false
  book.hedged != 0 or open_on(book.live, :sell) > 0 or open_on(book.live, :buy) > 0
}

spec fn Keeper.is_paused_after(self, month: Month, event: Event) -> Bool {
  if limits_for(month, event) is not none { return false }
  if event is :report(report) and @month_of(report.order) == month {
    if @order(report.order) is some(order) and starts_pause(order, report.outcome) { return true }
  }

  @is_paused(month)
}

// What a request asked for, if it's waiting for its answer. A fill answers a placement.
spec fn Keeper.awaited(self, id: OrderId, revision: Int) -> Action? {
  order = try @order(id)
  if revision != order.revision { return none }
  match order.stage {
    :placing if order.filled == 0 => :place
    :amending(_) => :amend
    :canceling => :cancel
    else => none
  }
}

// What a request asked for, if its first answer was a rejection.
spec fn Keeper.rejection(self, id: OrderId, revision: Int) -> Action? {
  book = try @books.get(try @month_of(id))
  book.rejected.get((id, revision))
}

// Whether a request was an amendment whose first answer was an acceptance.
spec fn Keeper.was_amended(self, id: OrderId, revision: Int) -> Bool {
  order = @order(id) else return false
  revision > 0 and has_settled(order, revision) and @rejection(id, revision) is none
}

// Whether the acceptance of a request would be refused as a conflicting answer.
spec fn Keeper.bars_acceptance(self, id: OrderId, revision: Int) -> Bool {
  opaque

  claim result == (@rejection(id, revision) is some(:place | :amend))

  outcome: Outcome = :accepted(Acceptance { revision, total_filled: 0 })
  @refusal_for(:report(Report { order: id, outcome })) == :conflicting_answer
}

// The same for its rejection.
spec fn Keeper.bars_rejection(self, id: OrderId, revision: Int) -> Bool {
  opaque

  claim result == @was_amended(id, revision)

  @refusal_for(:report(Report { order: id, outcome: :rejected(revision) })) == :conflicting_answer
}

// Whether an event left the same answers barred, and added only the opposite of a first answer that
// it gave. Neither answer to a cancel is ever barred, and nor is a placement's rejection.
spec fn Keeper.bars_second_answers(self, before: Keeper, event: Event) -> Bool {
  every id: OrderId {
    every revision: Int {
      said = outcome_for(id, event)
      is_accepted = said is some(:accepted(answer)) and answer.revision == revision
      is_rejected = said == :rejected(revision)
      request = before.awaited(id, revision)
      @bars_acceptance(id, revision)
          == (before.bars_acceptance(id, revision)
            or (is_rejected and request is some(:place | :amend)))
        and @bars_rejection(id, revision)
          == (before.bars_rejection(id, revision) or (is_accepted and request is some(:amend)))
    }
  }
}

// What's wrong with an event, if anything.
spec fn Keeper.refusal_for(self, event: Event) -> Refusal? {
  most = 1_000_000_000_000_000_000
  match event {
    :deal(deal) => {
      if not is_valid_month(deal.month) { return :bad_month }
      if @deals.get(deal.id) == deal { return none }
      if @has_used(deal.id) { return :deal_id_reused }
      grams = grams_in(@deals, @bookings, deal.month) + deal.tonnes.units
      if not -most <= grams <= most { return :position_too_large }
    }
    :limits(limits) => {
      if not is_valid_month(limits.month) { return :bad_month }
      if not limits.is_valid() { return :bad_limits }
    }
    :report(Report { order: id, outcome }) => {
      month = @month_of(id) else return :unknown_order
      book = @books.get(month) else return :unknown_order
      order = book.order(id) else return :unknown_order
      if not 0 <= outcome.total_filled() <= order.placed { return :impossible_fill }
      if outcome is :busted(bust) and not 0 <= bust.total_busted <= bust.total_filled {
        return :impossible_fill
      }

      if not 0 <= (outcome.revision() else 0) <= order.revision { return :unknown_revision }
      if rejects_accepted_order(order, outcome) { return :already_accepted }
      new_fills = max(outcome.total_filled() - order.filled, 0)
      new_busts = max(outcome.total_busted() - order.busted, 0)
      gained = new_fills - new_busts
      hedged = book.hedged + (if order.side is :buy { gained } else { -gained })
      if not -most <= hedged <= most { return :position_too_large }
      if outcome is :accepted(answer) and @rejection(id, answer.revision) is some(:place | :amend) {
        return :conflicting_answer
      }

      if outcome is :rejected(revision) and @was_amended(id, revision) {
        return :conflicting_answer
      }
    }
    :booking(booking) => return @refusal_for_booking(booking)
  }

  none
}

spec fn Keeper.refusal_for_booking(self, booking: Booking) -> Refusal? {
  opaque

  Booking { id, legs } = booking
  if legs.is_empty() or names_a_month_twice(legs) { return :bad_booking }
  if legs.any(leg => not is_valid_month(leg.month)) { return :bad_month }
  if @has_used(id) {
    return if @stands_for(id, legs) { none } else { :deal_id_reused }
  }

  if legs.any(leg => @is_too_large(leg)) { return :position_too_large }
  none
}

spec fn Keeper.has_used(self, id: DealId) -> Bool { @deals.has(id) or @bookings.has(id) }

// What a deal or a booking that was taken has in one month.
spec fn Keeper.leg(self, id: DealId, month: Month) -> Leg? {
  if @deals.get(id) is some(deal) { return leg_of(deal, month) }
  legs = try @bookings.get(id)
  legs.get(month)
}

// Whether an id stands for just these legs, in any order.
spec fn Keeper.stands_for(self, id: DealId, legs: [Leg]) -> Bool {
  every month: Month { @leg(id, month) == leg_in(legs, month) }
}

// Whether an event's id came to stand for its legs, and every other id was left as it was.
spec fn Keeper.keeps_legs(self, before: Keeper, event: Event) -> Bool {
  every id: DealId {
    is_named = deal_id_of(event) == id
    @has_used(id) == (is_named or before.has_used(id)) and every month: Month {
      @leg(id, month) == if is_named { leg_for(month, event) } else { before.leg(id, month) }
    }
  }
}

// Whether each month's tonnage and booked contracts moved by the event's leg, if its id was new,
// and stayed put otherwise.
spec fn Keeper.adds_legs(self, before: Keeper, event: Event) -> Bool {
  is_new = deal_id_of(event) is some(id) and not before.has_used(id)
  every month: Month {
    leg = if is_new { leg_for(month, event) } else { none }
    @grams(month) == before.grams(month) + (leg?.tonnes.units else 0)
      and @booked(month) == before.booked(month) + (leg?.contracts else 0)
  }
}

spec fn Keeper.grams(self, month: Month) -> Int { @books.get(month)?.physical.units else 0 }

spec fn Keeper.booked(self, month: Month) -> Int { @books.get(month)?.booked else 0 }

// Whether a leg would take its month past 10^12 tonnes or 10^18 contracts.
spec fn Keeper.is_too_large(self, leg: Leg) -> Bool {
  most = 1_000_000_000_000_000_000
  grams = @grams(leg.month) + leg.tonnes.units
  hedged = (@books.get(leg.month)?.hedged else 0) + leg.contracts
  booked = @booked(leg.month) + leg.contracts
  not (-most <= grams <= most and -most <= hedged <= most and -most <= booked <= most)
}

// Returns a sentence for a log or an alert.
export fn explain(refusal: Refusal) -> Text { "{refusal}" }
