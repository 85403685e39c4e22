// One delivery month's position and orders.

must only panic explicitly

part proofs/book

import ./messages {
  Action, Instruction, Leg, Limits, Month, OrderId, Outcome, Price, Refusal, Side, Status,
}
import ./order { Contracts, Order, max_contracts }
import ./rules {
  allowed, asked_before, has_no_excess, has_no_stray_order, has_rising_order_ids,
  has_ordered_enough, has_revised_all, has_settled, is_in_step, is_oldest_first, is_revised,
  is_safe, is_stray, left_resting, open_on, same_contracts, share_of, spares_what_is_needed,
  starts_pause, still_asked, stuck_in, traded_by,
}
import ./tonnage { ContractSize, NetContracts, NetTonnes, Tonnes }

pub type Book {
  pub readonly month: Month,
  pub readonly contract_size: ContractSize,
  pub readonly limits: Limits,
  pub readonly physical: NetTonnes = 0,
  pub readonly hedged: NetContracts = 0,
  // The part of `hedged` that was traded elsewhere.
  pub readonly booked: NetContracts = 0,
  pub readonly is_paused: Bool = false,
  // The orders that might still fill, oldest first.
  pub readonly live: Map<OrderId, Order> = Map(),
  // The others are kept so that a late report can be told from a new fill.
  pub readonly closed: Map<OrderId, Order> = Map(),
  // What each request asked for, by its order and revision, if its first answer was a rejection.
  pub readonly rejected: Map<(OrderId, Int), Action> = Map(),
  // No order here has a higher id.
  pub readonly last_id: OrderId = OrderId(0),
}
  // **Each fill counts once.**
  claim @hedged == @booked + traded_by(@live) + traded_by(@closed)
  claim every id, order in @live {
    order.filled < order.quantity and id <= @last_id and not @closed.has(id)
  }
  claim every id, order in @closed { order.filled == order.quantity and id <= @last_id }
  claim is_oldest_first(@live)
  // Each rejection is of a request that was made, and is no longer under way.
  claim every id: OrderId {
    every revision: Int {
      if @rejected.get((id, revision)) is some(action) {
        (@live.get(id) else @closed.get(id)) is some(order)
          and has_settled(order, revision)
          and (action is :place) == (revision == 0)
      }
    }
  }
  // **The desk never trades with itself.**
  claim open_on(@live, :buy) == 0 or open_on(@live, :sell) == 0
  claim open_on(@live, :buy) <= max_contracts and open_on(@live, :sell) <= max_contracts
  claim every method except [record] { old @is_paused or not @is_paused }

// What should be on order now.
data Need { side: Side, contracts: Contracts, price: Price }

pub fn Book.new(month: Month, contract_size: ContractSize) -> Book {
  limits = Limits { month, sell_price: none, buy_price: none, max_working: 0 }
  Book { month, contract_size, limits }
}

pub fn Book.set_physical(edit self, physical: NetTonnes) { @physical = physical }

pub fn Book.has_room_for(self, leg: Leg) -> Bool {
  tonnage.add(@physical, leg.tonnes) is not none
    and tonnage.add_contracts(@hedged, leg.contracts) is not none
    and tonnage.add_contracts(@booked, leg.contracts) is not none
}

pub fn Book.add_leg(edit self, leg: Leg) {
  require @has_room_for(leg)

  @physical += leg.tonnes
  @hedged += leg.contracts
  @booked += leg.contracts
}

pub fn Book.set_limits(edit self, limits: Limits) {
  claim same_contracts(old @live, @live) and not @is_paused
  claim every id, before in old @live {
    @live.get(id) is some(after)
      and is_in_step(
        before,
        if before.stage is :cancel_rejected { :working } else { before.stage },
        false,
        after,
      )
  }

  @limits = limits
  @is_paused = false
  for _, edit order in @live { order.allow_retry() }
}

pub fn Book.record(edit self, id: OrderId, outcome: Outcome) fails Refusal {
  claim if fails { @is_paused == old @is_paused }
  claim if succeeds and (old self).order(id) is some(before) {
    @is_paused == (old @is_paused or starts_pause(before, outcome))
  }

  before = @order(id) else fail :unknown_order
  after = before.after(outcome)
  hedged = NetContracts.of(@hedged + after.traded() - before.traded()) else fail :position_too_large

  // Either answer could be the true one, so a person has to look.
  if @conflicts(id, before, outcome) { fail :conflicting_answer }

  @hedged = hedged
  if outcome is :rejected(revision) and before.awaited(revision) is some(action) {
    @rejected[(id, revision)] = action
  }

  if calls_for_pause(before, after) { @is_paused = true }

  if after.open() > 0 {
    @live[id] = after
  } else {
    @live.retain((other, _) => other != id)
    @closed[id] = after
  }
}

// Whether a report that changed an order in this way pauses its month.
fn calls_for_pause(before: Order, after: Order) -> Bool {
  // The exchange took away contracts that were still wanted. Ordering them again at once would
  // most likely end the same way, and go on in a loop.
  was_cut_short = after.quantity < before.filled + before.wanted()

  // The exchange had said that this much couldn't fill, so the rest may be resting uncounted.
  has_overfilled = after.filled > before.quantity

  // If the exchange lowers its totals, the amendment may put the busted contracts back uncounted.
  was_busted_while_amending =
    after.busted > before.busted and before.stage is :amending(_) and before.open() > 0

  was_busted_while_amending or has_overfilled or was_cut_short
}

pub fn Book.order(self, id: OrderId) -> Order? { @live.get(id) else @closed.get(id) }

pub fn Book.target(self) -> NetContracts { tonnage.cover(@physical, @contract_size).target }

// Reprices, reduces or cancels each order that doesn't suit the target and the limits. The oldest
// are kept first, as they're nearest the front of the exchange's queue.
pub fn Book.revise_orders(edit self) -> List<Instruction> {
  claim every instruction in result {
    instruction.action is not :place and is_safe(instruction, self)
  }

  claim same_contracts(old @live, @live)
  claim has_no_stray_order(self)
  claim has_revised_all(old self, self)
  claim has_no_excess(self)
  claim spares_what_is_needed(old self, self) by { shares_spare_what_is_needed(old self, self) }
  claim has_rising_order_ids(result)
  claim every id, before in old @live {
    @live.get(id) is some(after)
      and is_in_step(before, before.stage, result.any(sent => sent.order == id), after)
  }

  need = @need()
  var instructions = List<Instruction>()

  // An order that the exchange wouldn't cancel has most likely filled, so the others make way.
  var room = max((need?.contracts else 0) - @uncancelable(), 0)
  for id, edit order in @live {
    invariant has_shared_so_far(old self, @live, _rest, room)
    invariant has_sent_so_far(old @live, @live, _rest, instructions)

    proof next_order_gets_its_share(old self, need, id)

    keep = if need?.side == order.side { min(order.wanted(), room) } else { 0 }
    room -= keep
    if order.revise(keep, need?.price else order.price) is some(action) {
      instructions.push(order.instruction(action, id, @month))
    }
  }

  instructions
}

// Orders whatever is needed and isn't on order already, unless the month is close enough.
pub fn Book.place_order(edit self, id: OrderId) -> Instruction? {
  proved require id > @last_id

  claim if result is some(placement) { placement.action is :place and is_safe(placement, self) }
  claim has_ordered_enough(self)
  claim if has_no_stray_order(old self) { has_no_stray_order(self) }
  claim if has_no_excess(old self) { has_no_excess(self) }

  if @is_paused or @is_within_tolerance() { return none }
  need = try @need()

  // An order on the other side could trade with this one, so that has to be gone first.
  if @outstanding(need.side.opposite()) > 0 { return none }
  quantity = need.contracts - @outstanding(need.side)
  if quantity <= 0 { return none }

  @last_id = id
  order = Order.new(need.side, quantity, need.price)
  @live[id] = order
  order.instruction(:place, id, @month)
}

pub fn Book.status(self) -> Status {
  Status {
    physical: @physical,
    carried: tonnage.cover(@physical, @contract_size).carried,
    target: @target(),
    hedged: @hedged,
    selling: @outstanding(:sell),
    buying: @outstanding(:buy),
    is_paused: @is_paused,
    booked: @booked,
  }
}

// Whether the month has no beans, futures, open order or pause.
pub fn Book.is_clear(self) -> Bool {
  @physical == 0 and @hedged == 0 and @live.is_empty() and not @is_paused
}

// Whether a report contradicts a placement's rejection, or an amendment's first answer.
fn Book.conflicts(self, id: OrderId, order: Order, outcome: Outcome) -> Bool {
  match outcome {
    :accepted(answer) => @rejected.get((id, answer.revision)) is some(:place | :amend)
    // Only a rejection settles a cancel. So a request after the placement that's settled, and
    // wasn't rejected, is an accepted amendment. Those are common, and this saves remembering them.
    :rejected(revision) =>
      revision > 0 and order.awaited(revision) is none and not @rejected.has((id, revision))
    :filled(_) | :canceled(_) | :busted(_) => false
  }
}

// This only holds back new orders. It's no part of `need`, or it would cancel those that are open.
fn Book.is_within_tolerance(self) -> Bool { (@target() - @hedged).abs() <= @limits.tolerance }

// Returns none if the hedge is on target, or if the limits allow no trade toward it.
fn Book.need(self) -> Need? {
  gap = @target() - @hedged
  side = if gap < 0 { Side.sell } else { :buy }
  contracts = min(gap.abs(), @limits.max_working)
  if contracts <= 0 { return none }
  Need { side, contracts, price: try @limits.price(side) }
}

fn Book.outstanding(self, side: Side) -> Contracts {
  claim result == open_on(@live, side)

  var total = 0
  for _, order in @live {
    if order.side == side { total += order.open() }
  }

  total
}

fn Book.uncancelable(self) -> Contracts {
  claim result == stuck_in(@live)

  prove stuck_in(@live) <= open_on(@live, :buy) + open_on(@live, :sell)
  var total = 0
  for _, order in @live {
    if order.stage is :cancel_rejected { total += order.open() }
  }

  total
}
