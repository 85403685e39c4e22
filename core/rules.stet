// The terms that the claims use. None of this is built into the library.

import ./book { Book }
import ./messages {
  Booking, Deal, DealId, Event, Instruction, Leg, Limits, Month, OrderId, Outcome, Price, Side,
  Stage,
}
import ./order { Order }

// The contracts that might still fill on one side.
pub spec fn open_on(orders: Map<OrderId, Order>, side: Side) -> Int {
  orders.values().sum(order => if order.side == side { order.quantity - order.filled } else { 0 })
}

// Ids are given out in order, so a lower one is older.
pub spec fn is_oldest_first(orders: Map<OrderId, Order>) -> Bool {
  entries = orders.entry_list()
  every j in 0..entries.size {
    every i in 0..j { entries[i].key < entries[j].key }
  }
}

// The contracts that the exchange wouldn't cancel.
pub spec fn stuck_in(orders: Map<OrderId, Order>) -> Int {
  orders.values()
    .sum(order => if order.stage is :cancel_rejected { order.quantity - order.filled } else { 0 })
}

// The futures position that some orders' fills add up to, less their busts.
pub spec fn traded_by(orders: Map<OrderId, Order>) -> Int {
  orders.values().sum(order => if order.side is :buy {
    order.filled - order.busted
  } else {
    order.busted - order.filled
  })
}

// The tonnage that a month's deals and bookings add up to.
pub spec fn grams_in(
  deals: Map<DealId, Deal>,
  bookings: Map<DealId, Map<Month, Leg>>,
  month: Month,
) -> Int {
  deals.values().sum(deal => if deal.month == month { deal.tonnes.units } else { 0 })
    + bookings.values().sum(legs => if legs.get(month) is some(leg) { leg.tonnes.units } else { 0 })
}

// The contracts that a month's bookings add up to.
pub spec fn contracts_in(bookings: Map<DealId, Map<Month, Leg>>, month: Month) -> Int {
  bookings.values().sum(legs => if legs.get(month) is some(leg) { leg.contracts } else { 0 })
}

pub spec fn names_a_month_twice(legs: [Leg]) -> Bool {
  any j in 0..legs.size {
    any i in 0..j { legs[i].month == legs[j].month }
  }
}

pub spec fn leg_in(legs: [Leg], month: Month) -> Leg? {
  legs.first_where(leg => leg.month == month)
}

// A deal is the same as a booking of one leg with no contracts.
pub spec fn leg_of(deal: Deal, month: Month) -> Leg? {
  if deal.month == month { Leg { month, tonnes: deal.tonnes, contracts: 0 } } else { none }
}

// Whether a leg's amounts were added to a book, and nothing else in it changed.
pub spec fn has_added(before: Book, leg: Leg, after: Book) -> Bool {
  after.physical.units == before.physical.units + leg.tonnes.units
    and after.hedged == before.hedged + leg.contracts
    and after.booked == before.booked + leg.contracts
    and after.month == before.month
    and after.contract_size == before.contract_size
    and after.limits == before.limits
    and after.is_paused == before.is_paused
    and after.last_id == before.last_id
    and identical(after.live, before.live)
    and identical(after.closed, before.closed)
    and identical(after.rejected, before.rejected)
}

// The id of an event that's a deal or a booking.
pub spec fn deal_id_of(event: Event) -> DealId? {
  match event {
    :deal(deal) => deal.id
    :booking(booking) => booking.id
    :limits(_) | :report(_) => none
  }
}

// What such an event has in one month, if anything.
pub spec fn leg_for(month: Month, event: Event) -> Leg? {
  match event {
    :deal(deal) => leg_of(deal, month)
    :booking(booking) => leg_in(booking.legs, month)
    :limits(_) | :report(_) => none
  }
}

// The deal that an event is, or is the same as.
pub spec fn deal_in(event: Event) -> Deal? {
  if event is :deal(deal) { return deal }
  :booking(Booking { id, legs }) = event else return none
  if legs.size != 1 or legs[0].contracts != 0 { return none }
  Deal { id, month: legs[0].month, tonnes: legs[0].tonnes }
}

// **No overshoot.** The hedge wouldn't pass its target if everything on this side filled, and
// nothing on the other side did.
pub spec fn cannot_overshoot(book: Book, side: Side) -> Bool {
  match side {
    :sell => book.hedged - open_on(book.live, :sell) >= book.target()
    :buy => book.hedged + open_on(book.live, :buy) <= book.target()
  }
}

// The contracts that the target calls for on one side, and that the limits allow.
pub spec fn allowed(book: Book, side: Side) -> Int {
  price = if side is :buy { book.limits.buy_price } else { book.limits.sell_price }
  missing = if side is :buy { book.target() - book.hedged } else { book.hedged - book.target() }
  if price is none { 0 } else { max(min(missing, book.limits.max_working), 0) }
}

// **Close enough.** The hedge is no further from its target than the tolerance, on either side.
pub spec fn is_close_enough(book: Book) -> Bool {
  book.target() - book.limits.tolerance <= book.hedged <= book.target() + book.limits.tolerance
}

// **The hedge keeps up.** All that's allowed is on order, unless the month is paused, is close
// enough, or is waiting for the other side to be canceled.
pub spec fn has_ordered_enough(book: Book) -> Bool {
  buying = open_on(book.live, :buy)
  selling = open_on(book.live, :sell)
  book.is_paused
    or is_close_enough(book)
    or ((selling > 0 or buying >= allowed(book, :buy))
      and (buying > 0 or selling >= allowed(book, :sell)))
}

// **A tolerance of 0 holds nothing back.**
pub proof fn zero_tolerance_holds_nothing_back(book: Book, side: Side) {
  require has_ordered_enough(book), book.limits.tolerance == 0
  require not book.is_paused, open_on(book.live, side.opposite()) == 0

  claim open_on(book.live, side) >= allowed(book, side)
}

// A month that's free to trade never sits idle with more at risk than traders agreed to.
pub proof fn idle_month_is_within_tolerance(book: Book) {
  require has_ordered_enough(book), book.live.is_empty(), not book.is_paused
  require book.limits.sell_price is not none, book.limits.buy_price is not none
  require book.limits.max_working > 0, book.limits.tolerance >= 0

  claim book.hedged - book.target() <= book.limits.tolerance
  claim book.target() - book.hedged <= book.limits.tolerance
}

// **The hedge keeps up.** An order is only left alone if it's on a side that's needed, and at the
// traders' price.
pub spec fn has_no_stray_order(book: Book) -> Bool {
  every _, order in book.live { not is_stray(order, book.limits, allowed(book, order.side)) }
}

pub spec fn is_stray(order: Order, limits: Limits, most: Int) -> Bool {
  limit = if order.side is :buy { limits.buy_price } else { limits.sell_price }
  order.stage is :working | :amend_rejected
    and (limit != order.price or order.quantity - order.filled > most)
}

// The contracts of an order that the keeper is free to withdraw, and has left on the exchange.
pub spec fn left_resting(order: Order) -> Int {
  if order.stage is :working | :amend_rejected { order.quantity - order.filled } else { 0 }
}

// The orders that are left alone don't pass the target or the cap together, even if those that
// couldn't be canceled fill too.
pub spec fn has_no_excess(book: Book) -> Bool {
  book.live.values().sum(order => left_resting(order))
    <= max(allowed(book, :buy) + allowed(book, :sell) - stuck_in(book.live), 0)
}

// A working order only gives up contracts that the target and the cap have no use for, given the
// other orders. So one that's still needed keeps its place in the queue.
pub spec fn spares_what_is_needed(before: Book, after: Book) -> Bool {
  every id, order in before.live {
    open = order.quantity - order.filled
    others = open_on(before.live, order.side) - open
    order.stage is not :working
      or (after.live.get(id) is some(revised)
        and still_asked(revised) >= min(open, allowed(before, order.side) - others))
  }
}

// The most that an order can fill in all, if its latest request is granted.
pub spec fn asked_quantity(order: Order) -> Int {
  match order.stage {
    :placing | :working | :amend_rejected => order.quantity
    :amending(terms) => min(terms.quantity, order.quantity)
    :canceling | :cancel_rejected => 0
  }
}

// The contracts that an order would then have open.
pub spec fn still_asked(order: Order) -> Int { max(asked_quantity(order) - order.filled, 0) }

// The same, for all the orders that are older than one.
pub spec fn asked_before(orders: Map<OrderId, Order>, id: OrderId) -> Int {
  orders.entry_list().sum(entry => if entry.key < id { still_asked(entry.value) } else { 0 })
}

// The contracts that an order may keep open. Of those that are allowed, the orders that can't be
// canceled take theirs first, and then the others do, oldest first.
pub spec fn share_of(book: Book, id: OrderId, order: Order) -> Int {
  left = allowed(book, order.side) - stuck_in(book.live) - asked_before(book.live, id)
  min(max(left, 0), still_asked(order))
}

// Whether an order was asked for just what leaves it `share` contracts at the traders' price.
pub spec fn is_revised(before: Order, share: Int, limits: Limits, after: Order) -> Bool {
  limit = if before.side is :buy { limits.buy_price } else { limits.sell_price }
  is_right = share == before.quantity - before.filled and limit == before.price
  if is_right or before.stage is not :working | :amend_rejected {
    return after.stage == before.stage and after.revision == before.revision
  }

  if share == 0 or before.stage is :amend_rejected { return after.stage is :canceling }
  after.stage is :amending(terms)
    and terms.quantity == before.filled + share
    and limit == terms.price
}

// **The hedge keeps up.** What's no longer needed is withdrawn, and nothing else is.
pub spec fn has_revised_all(before: Book, after: Book) -> Bool {
  every id, order in before.live {
    after.live.get(id) is some(revised)
      and is_revised(order, share_of(before, id, order), before.limits, revised)
  }
}

// Whether a month's orders were brought in line with its position, which stayed as it was.
pub spec fn is_rebalanced(before: Book, after: Book) -> Bool {
  after.physical == before.physical
    and after.hedged == before.hedged
    and after.booked == before.booked
    and has_revised_all(before, after)
    and spares_what_is_needed(before, after)
    and has_ordered_enough(after)
    and has_no_stray_order(after)
    and has_no_excess(after)
}

// Whether an instruction is safe to send. `book` is as it stands once the instruction is counted.
pub spec fn is_safe(instruction: Instruction, book: Book) -> Bool {
  order = book.live.get(instruction.order) else return false
  side = instruction.side
  if instruction.month != book.month
      or side != order.side
      or instruction.revision != order.revision {
    return false
  }

  // **Traders set the limits.**
  limit = if side is :buy { book.limits.buy_price } else { book.limits.sell_price }
  match instruction.action {
    :place => limit == instruction.price
      and 0 < instruction.quantity == order.quantity
      and order.placed == order.quantity
      and order.price == instruction.price
      and order.filled == 0
      and order.revision == 0
      and order.stage is :placing
      and open_on(book.live, side) <= book.limits.max_working
      and cannot_overshoot(book, side)
      and not is_close_enough(book)
    :amend => limit == instruction.price
      and order.filled < instruction.quantity <= order.quantity
      and order.stage is :amending(terms)
      and terms.quantity == instruction.quantity
      and terms.price == instruction.price
    :cancel => order.stage is :canceling
      and order.quantity == instruction.quantity
      and order.price == instruction.price
  }
}

// Whether these instructions are safe, and a book's orders have changed by just their being sent.
// `Keeper.has_only_sent` says the same of all the months together.
pub spec fn has_only_sent(before: Book, instructions: [Instruction], after: Book) -> Bool {
  is_each_safe = every sent in instructions {
    is_safe(sent, after) and (sent.action is not :place or not after.is_paused)
  }

  has_same_orders = every id: OrderId {
    if before.order(id) is some(was) {
      after.order(id) is some(now)
        and follows(was, none, now)
        and is_in_step(was, was.stage, instructions.any(sent => sent.order == id), now)
    }
  }

  has_placed = every id: OrderId {
    (before.order(id) is none and after.order(id) is not none)
      == instructions.any(sent => sent.action is :place and sent.order == id)
  }

  after.limits == before.limits
    and after.is_paused == before.is_paused
    and identical(after.rejected, before.rejected)
    and is_each_safe
    and has_same_orders
    and has_placed
}

// Whether the instructions are sorted by order, oldest first, and no order has two.
pub spec fn has_rising_order_ids(sent: [Instruction]) -> Bool {
  every j in 0..sent.size {
    every i in 0..j { sent[i].order < sent[j].order }
  }
}

// Whether new orders are numbered earliest month first, with at most one for each month.
pub spec fn places_earliest_first(sent: [Instruction]) -> Bool {
  every a in sent {
    every b in sent {
      if a.action is :place and b.action is :place and a.order < b.order { a.month < b.month }
    }
  }
}

// The most that an order can fill in all, if the exchange keeps its word. Only a cancellation, a
// rejection of the order itself, or an acceptance of its latest amendment lowers that.
pub spec fn confirmed_quantity(order: Order, outcome: Outcome) -> Int {
  if outcome is :canceled(_) { return 0 }
  if outcome == :rejected(order.revision) and order.stage is :placing { return 0 }
  if outcome is :accepted(answer) and answer.revision == order.revision {
    if order.stage is :amending(terms) { return min(terms.quantity, order.quantity) }
  }

  order.quantity
}

// The price that the exchange has for an order. Only an acceptance of its latest amendment moves
// it.
pub spec fn confirmed_price(order: Order, outcome: Outcome) -> Price {
  if outcome is :accepted(answer) and answer.revision == order.revision {
    if order.stage is :amending(terms) { return terms.price }
  }

  order.price
}

// How an order's latest request stands after a report. An answer to an older one changes nothing.
pub spec fn stage_after(order: Order, outcome: Outcome) -> Stage {
  is_accepted = outcome is :accepted(answer) and answer.revision == order.revision
  is_rejected = outcome == :rejected(order.revision)
  is_new_fill = outcome is :filled(_) | :busted(_) and outcome.total_filled() > order.filled
  match order.stage {
    :placing if is_accepted or is_new_fill => :working
    :amending(_) if is_accepted => :working
    :amending(_) if is_rejected => :amend_rejected
    :canceling if is_rejected => :cancel_rejected
    else => order.stage
  }
}

// Whether a report rejects the placing of an order that was accepted, and might still fill.
pub spec fn rejects_accepted_order(order: Order, outcome: Outcome) -> Bool {
  outcome == :rejected(0) and order.stage is not :placing and order.filled < order.quantity
}

// Whether an order has had this request, and it's not an amendment or a cancel that's under way.
pub spec fn has_settled(order: Order, revision: Int) -> Bool {
  is_under_way = revision == order.revision and order.stage is :amending(_) | :canceling
  0 <= revision <= order.revision and not is_under_way
}

// Whether an order got one more request if the gateway was told to send one, and none otherwise.
// `stage` is how it stood beforehand, and it has to be done with its last request to get another.
pub spec fn is_in_step(before: Order, stage: Stage, is_sent: Bool, after: Order) -> Bool {
  if is_sent {
    return stage is :working | :amend_rejected and after.revision == before.revision + 1
  }

  after.revision == before.revision and after.stage == stage
}

// Whether the exchange ended an order short of the quantity that was last asked for.
pub spec fn is_cut_short(order: Order, outcome: Outcome) -> Bool {
  has_ended =
    outcome is :canceled(_) or (outcome == :rejected(order.revision) and order.stage is :placing)
  has_ended and max(order.filled, outcome.total_filled()) < asked_quantity(order)
}

// Whether a report raises the highest bust of an order that `open_orders` lists as amending.
pub spec fn is_crossing_bust(order: Order, outcome: Outcome) -> Bool {
  is_listed = order.filled < order.quantity
  is_listed
    and order.stage is :amending(_)
    and outcome is :busted(bust)
    and bust.total_busted > order.busted
}

// Whether a report's total is above what its order had filled plus what counted as able to fill.
pub spec fn is_ruled_out(order: Order, outcome: Outcome) -> Bool {
  outcome.total_filled() > order.quantity
}

// Whether a report pauses its order's month, if it's taken.
pub spec fn starts_pause(order: Order, outcome: Outcome) -> Bool {
  is_cut_short(order, outcome) or is_crossing_bust(order, outcome) or is_ruled_out(order, outcome)
}

// Whether a report is true of an order that fills `final_total` in the end. An acceptance gives the
// total at the time, and the order then fills no further than its new quantity.
pub spec fn keeps_its_word(order: Order, outcome: Outcome, final_total: Int) -> Bool {
  if outcome.total_filled() > final_total { return false }
  match outcome {
    :canceled(total) => final_total == total
    :rejected(0) => final_total == 0
    :accepted(answer) if answer.revision == order.revision and order.stage is :amending(terms) =>
      final_total <= max(terms.quantity, answer.total_filled)
    else => true
  }
}

// **No false pause.** An order is placed with room for all that it will fill. Each event leaves it
// that room if the exchange keeps its word, so it doesn't matter when or how often a report comes.
pub proof fn true_report_is_never_ruled_out(
  before: Order,
  said: Outcome?,
  after: Order,
  final_total: Int,
) {
  require final_total <= before.quantity, follows(before, said, after)
  require if said is some(outcome) { keeps_its_word(before, outcome, final_total) }

  claim final_total <= after.quantity
  claim if said is some(outcome) { not is_ruled_out(before, outcome) }
}

// The limits that an event sets for one month, if any.
pub spec fn limits_for(month: Month, event: Event) -> Limits? {
  if event is :limits(limits) and limits.month == month { limits } else { none }
}

// What an event says about one order, if anything.
pub spec fn outcome_for(id: OrderId, event: Event) -> Outcome? {
  if event is :report(report) and report.order == id { report.outcome } else { none }
}

// Whether an order's contracts and price moved just as the exchange said, and stayed put if it said
// nothing.
pub spec fn follows(before: Order, said: Outcome?, after: Order) -> Bool {
  if after.side != before.side or after.placed != before.placed { return false }
  outcome = said
    else return after.filled == before.filled
      and after.busted == before.busted
      and after.quantity == before.quantity
      and after.price == before.price

  // **Each fill counts once** and **Live until confirmed.**
  after.filled == max(before.filled, outcome.total_filled())
    and after.busted == max(before.busted, outcome.total_busted())
    and after.quantity == max(confirmed_quantity(before, outcome), after.filled)
    and after.price == confirmed_price(before, outcome)
}

// Whether these are the same orders, with the same contracts filled, busted and open.
pub spec fn same_contracts(before: Map<OrderId, Order>, after: Map<OrderId, Order>) -> Bool {
  every id: OrderId {
    if before.get(id) is some(was) {
      after.get(id) is some(now) and follows(was, none, now)
    } else {
      not after.has(id)
    }
  }
}
