// One delivery month's position and orders.

must only panic explicitly

import ./messages { Instruction, Limits, Month, OrderId, Price, Refusal, Side, Status }
import ./order { Contracts, Order, max_contracts }
import ./tonnage { ContractSize, NetContracts, NetTonnes, Tonnes }

pub type Book {
  pub readonly month: Month,
  pub readonly contract_size: ContractSize,
  pub readonly limits: Limits,
  pub readonly physical: NetTonnes = 0,
  // The orders that might still fill, oldest first.
  pub readonly live: Map<OrderId, Order> = Map(),
}
  // **The desk never trades with itself.**
  claim open_on(@live, :buy) == 0 or open_on(@live, :sell) == 0
  claim open_on(@live, :buy) <= max_contracts and open_on(@live, :sell) <= max_contracts

// What should be on order now.
data Need { side: Side, contracts: Contracts, price: Price }

// The contracts that might still fill on one side.
pub spec fn open_on(orders: Map<OrderId, Order>, side: Side) -> Int {
  orders.values().sum(order => if order.side == side { order.quantity - order.filled } else { 0 })
}

pub fn Book.new(month: Month, contract_size: ContractSize) -> Book {
  limits = Limits { month, sell_price: none, buy_price: none, max_working: 0 }
  Book { month, contract_size, limits }
}

pub fn Book.add_tonnes(edit self, tonnes: Tonnes) fails Refusal {
  sum = @physical.checked_add(tonnes) else fail :position_too_large
  @physical = NetTonnes.of(sum) else fail :position_too_large
}

pub fn Book.set_limits(edit self, limits: Limits) { @limits = limits }

pub fn Book.target(self) -> NetContracts { tonnage.cover(@physical, @contract_size).target }

// Orders whatever is needed and isn't on order already.
pub fn Book.place_order(edit self, id: OrderId) -> Instruction? {
  need = try @need()

  // An order on the other side could trade with this one, so that has to be gone first.
  if @outstanding(need.side.opposite()) > 0 { return none }
  quantity = need.contracts - @outstanding(need.side)
  if quantity <= 0 { return none }

  @live[id] = Order.new(need.side, quantity, need.price)
  Instruction {
    action: :place,
    order: id,
    revision: 0,
    month: @month,
    side: need.side,
    quantity,
    price: need.price,
  }
}

pub fn Book.status(self) -> Status {
  Status {
    physical: @physical,
    carried: tonnage.cover(@physical, @contract_size).carried,
    target: @target(),
    selling: @outstanding(:sell),
    buying: @outstanding(:buy),
  }
}

// Returns none if the hedge is on target, or if the limits allow no trade toward it.
fn Book.need(self) -> Need? {
  gap = @target()
  side = if gap < 0 { Side.sell } else { :buy }
  contracts = min(gap.abs(), @limits.max_working)
  if contracts <= 0 { return none }
  Need { side, contracts, price: try @limits.price(side) }
}

fn Book.outstanding(self, side: Side) -> Contracts {
  claim result == open_on(@live, side)

  var total = 0
  for _, order in @live {
    if order.side == side { total += order.open() }
  }

  total
}
