// What the tests of each subject share. Everything is in May unless a month is given.

import /core/messages {
  Acceptance, Action, Booking, Bust, Deal, DealId, Event, Instruction, Leg, Limits, Month, OrderId,
  Outcome, Price, Refusal, Report, Side,
}
import /core/tonnage { Tonnes }
import /hedge { Keeper }

pub const may = Month(202705)
pub const july = Month(202707)

// ## Events

pub fn deal(id: Int, tonnes: Tonnes, month: Month = may) -> Event {
  :deal(Deal { id: DealId(id), month, tonnes })
}

// Each leg is a month, its tonnes and its contracts.
pub fn booking(id: Int, legs: [(Month, Tonnes, Int)]) -> Event {
  :booking(Booking {
    id: DealId(id),
    legs: legs.map(((month, tonnes, contracts)) => Leg { month, tonnes, contracts }),
  })
}

pub fn limits(
  sell_price: Price? = 1050,
  buy_price: Price? = 1040,
  max_working: Int = 50,
  month: Month = may,
  tolerance: Int = 0,
) -> Event {
  :limits(Limits { month, sell_price, buy_price, max_working, tolerance })
}

pub fn report(order: Int, outcome: Outcome) -> Event {
  :report(Report { order: OrderId(order), outcome })
}

pub fn accepted(order: Int, revision: Int = 0, total_filled: Int = 0) -> Event {
  report(order, :accepted(Acceptance { revision, total_filled }))
}

pub fn busted(order: Int, total_filled: Int, total_busted: Int) -> Event {
  report(order, :busted(Bust { total_filled, total_busted }))
}

// ## Instructions

pub fn place(
  order: Int,
  side: Side,
  quantity: Int,
  price: Price,
  month: Month = may,
) -> Instruction {
  Instruction { action: :place, order: OrderId(order), revision: 0, month, side, quantity, price }
}

pub fn amend(order: Int, revision: Int, side: Side, quantity: Int, price: Price) -> Instruction {
  Instruction { ..place(order, side, quantity, price), action: :amend, revision }
}

pub fn cancel(order: Int, revision: Int, side: Side, quantity: Int, price: Price) -> Instruction {
  Instruction { ..place(order, side, quantity, price), action: :cancel, revision }
}

// ## Checks

// The event has to be taken, and send nothing.
pub fn expect_quiet(edit keeper: Keeper, event: Event) { expect keeper.handle(event) == [] }

// The event has to be taken, and change nothing.
pub fn expect_ignored(edit keeper: Keeper, event: Event) {
  before = copy keeper
  expect_quiet(edit keeper, event)
  expect keeper == before
}

// The event has to be refused for this reason, and change nothing.
pub fn expect_refused(edit keeper: Keeper, event: Event, reason: Refusal) {
  before = copy keeper
  sent = keeper.handle(event) catch given {
    expect given == reason and keeper == before
    return
  }

  panic("the event was taken, and sent {sent}")
}

// The event has to start a pause in May, and send nothing.
pub fn expect_pause(edit keeper: Keeper, event: Event) {
  expect not keeper.status(may).is_paused
  expect_quiet(edit keeper, event)
  expect keeper.status(may).is_paused
}

// The event has to leave May unpaused, and send just these.
pub fn expect_no_pause(edit keeper: Keeper, event: Event, sent: [Instruction] = []) {
  expect keeper.handle(event) == sent and not keeper.status(may).is_paused
}

// ## Keepers to start from

// Returns a keeper that has taken these events, and sent nothing. Contracts of 100 t keep the sums
// easy to follow.
pub fn new_keeper(events: [Event] = [], contract_size: Tonnes = 100) -> Keeper {
  var keeper = Keeper.new(contract_size)
  for event in events { expect_quiet(edit keeper, event) }
  keeper
}

// Returns a keeper with limits and 1,000 t in May, whose order 1 to sell 10 has had no answer.
pub fn keeper_placing_ten() -> Keeper {
  var keeper = new_keeper([limits()])
  expect_no_pause(edit keeper, deal(1, 1000), [place(1, :sell, 10, 1050)])
  keeper
}

// The same, once that order has been accepted.
pub fn keeper_selling_ten() -> Keeper {
  var keeper = keeper_placing_ten()
  expect_no_pause(edit keeper, accepted(1))
  keeper
}

// ## Buying or selling

// Lets a test run once for each side. A deal is given as the contracts that it adds to that side's
// target, so 10 is a purchase of 1,000 t when selling, and a sale of it when buying.
pub type Desk { side: Side, keeper: Keeper, deals: Int = 0 }

// Returns a desk with a cap of 50, and with a working order of each of these sizes.
pub fn Desk.new(side: Side, orders: [Int]) -> Desk {
  var desk = Desk { side, keeper: new_keeper([limits()]) }
  for at, contracts in orders {
    expect desk.need(contracts) == [(:place, at + 1, contracts)]
    expect desk.hear(accepted(at + 1)) == []
  }

  desk
}

// Returns each instruction's action, order and quantity.
pub fn Desk.hear(edit self, event: Event) -> List<(Action, Int, Int)> {
  sent = @keeper.handle(event)
  expect sent.all(instruction => instruction.side == @side)
  sent.map(instruction => (instruction.action, Int(instruction.order), instruction.quantity))
}

pub fn Desk.need(edit self, contracts: Int) -> List<(Action, Int, Int)> {
  @deals += 1
  @hear(
    deal(@deals, Tonnes.units(contracts * if @side is :sell { 100_000_000 } else { -100_000_000 }))
  )
}
