// What a month's deals, bookings and orders add up to.

part of rules

// The tonnage that a month's deals and bookings add up to.
pub spec fn grams_in(
  deals: Map<DealId, Deal>,
  bookings: Map<DealId, Map<Month, Leg>>,
  month: Month,
) -> Int {
  deals.values().sum(deal => if deal.month == month { deal.tonnes.units } else { 0 })
    + bookings.values().sum(legs => if legs.get(month) is some(leg) { leg.tonnes.units } else { 0 })
}

// The contracts that a month's bookings add up to.
pub spec fn contracts_in(bookings: Map<DealId, Map<Month, Leg>>, month: Month) -> Int {
  bookings.values().sum(legs => if legs.get(month) is some(leg) { leg.contracts } else { 0 })
}

// The futures position that some orders' fills add up to, less their busts.
pub spec fn traded_by(orders: Map<OrderId, Order>) -> Int {
  orders.values().sum(order => if order.side is :buy {
    order.filled - order.busted
  } else {
    order.busted - order.filled
  })
}

// The contracts that might still fill on one side.
pub spec fn open_on(orders: Map<OrderId, Order>, side: Side) -> Int {
  orders.values().sum(order => if order.side == side { order.quantity - order.filled } else { 0 })
}

// Whether a leg's amounts were added to a book, and nothing else in it changed.
pub spec fn has_added(before: Book, leg: Leg, after: Book) -> Bool {
  after.physical.units == before.physical.units + leg.tonnes.units
    and after.hedged == before.hedged + leg.contracts
    and after.booked == before.booked + leg.contracts
    and after.month == before.month
    and after.contract_size == before.contract_size
    and after.limits == before.limits
    and after.is_paused == before.is_paused
    and after.last_id == before.last_id
    and identical(after.live, before.live)
    and identical(after.closed, before.closed)
    and identical(after.rejected, before.rejected)
}
