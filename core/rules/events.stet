// What an event says about one month, one deal or one order.

part of rules

// The id of an event that's a deal or a booking.
pub spec fn deal_id_of(event: Event) -> DealId? {
  match event {
    :deal(deal) => deal.id
    :booking(booking) => booking.id
    :limits(_) | :report(_) => none
  }
}

// The deal that an event is, or is the same as.
pub spec fn deal_in(event: Event) -> Deal? {
  if event is :deal(deal) { return deal }
  :booking(Booking { id, legs }) = event else return none
  if legs.size != 1 or legs[0].contracts != 0 { return none }
  Deal { id, month: legs[0].month, tonnes: legs[0].tonnes }
}

// What such an event has in one month, if anything.
pub spec fn leg_for(month: Month, event: Event) -> Leg? {
  match event {
    :deal(deal) => leg_of(deal, month)
    :booking(booking) => leg_in(booking.legs, month)
    :limits(_) | :report(_) => none
  }
}

// A deal is the same as a booking of one leg with no contracts.
pub spec fn leg_of(deal: Deal, month: Month) -> Leg? {
  if deal.month == month { Leg { month, tonnes: deal.tonnes, contracts: 0 } } else { none }
}

pub spec fn leg_in(legs: [Leg], month: Month) -> Leg? {
  legs.first_where(leg => leg.month == month)
}

pub spec fn names_a_month_twice(legs: [Leg]) -> Bool {
  any j in 0..legs.size {
    any i in 0..j { legs[i].month == legs[j].month }
  }
}

// The limits that an event sets for one month, if any.
pub spec fn limits_for(month: Month, event: Event) -> Limits? {
  if event is :limits(limits) and limits.month == month { limits } else { none }
}

// What an event says about one order, if anything.
pub spec fn outcome_for(id: OrderId, event: Event) -> Outcome? {
  if event is :report(report) and report.order == id { report.outcome } else { none }
}
