// What the gateway and the keeper say to each other.
//
// An event's numbers have no ranges in their types, because C++ can't survive breaking one. The
// keeper tests them, and returns a Refusal.

import ./tonnage { Tonnes }

// A delivery month as FIX writes it, so May 2027 is 202705.
pub type Month = distinct Int

// The gateway's number for a deal or a booking, which no other in any month may have.
pub type DealId = distinct Int

// A purchase of beans, or a sale if `tonnes` is negative. `month` is the contract that hedges it.
pub data Deal { id: DealId, month: Month, tonnes: Tonnes }

// One month's part of a booking: tonnes as in a deal, and contracts that were traded elsewhere,
// which are negative if they were sold. Either may be 0.
pub data Leg { month: Month, tonnes: Tonnes, contracts: Int }

// Beans and futures that change hands together, as in an opening position, an exchange of futures
// or a roll. A deal is the same as a booking of one leg with no contracts.
pub data Booking { id: DealId, legs: List<Leg> }

pub type Side = buy | sell

// A price in the exchange's own unit, such as cents a bushel.
pub type Price = Decimal(4)

// The traders' limits for a month, which replace its earlier ones. Each order is a limit order at
// its side's price, and a side that has no price isn't traded. Sending limits, even the same ones,
// also ends a pause and retries the cancels that were rejected.
pub data Limits {
  month: Month,
  sell_price: Price?,
  buy_price: Price?,
  // The most contracts that may be on order at once.
  max_working: Int,
  // No order is placed while the hedge is within this many contracts of its target, on either side.
  tolerance: Int = 0,
}

// The keeper numbers its orders from 1, across all months.
pub type OrderId = distinct Int

// An order's price and its total quantity, which includes whatever has filled.
pub data Terms { quantity: Int, price: Price }

// What the exchange said about an order. A revision says which of the order's requests is being
// answered. A total is all that the order has filled so far (CumQty in FIX), and never one fill's
// size. It includes any contracts that were busted.
pub type Outcome =
  // The request was accepted. If it was a cancel, the order isn't gone until it's `canceled`.
  | accepted(Acceptance)
  // The request with this revision had no effect. A request that timed out isn't rejected.
  | rejected(Int)
  // A fill brought the order to this total.
  | filled(Int)
  // The order was canceled or has expired, with this final total.
  | canceled(Int)
  // The exchange annulled some of the order's fills. This counts as a fill of its total too.
  | busted(Bust)

pub data Acceptance { revision: Int, total_filled: Int }

// Both of these are running totals for the order.
pub data Bust { total_filled: Int, total_busted: Int }

pub data Report { order: OrderId, outcome: Outcome }

// How an order's latest request stands.
pub type Stage = placing | working | amending(Terms) | amend_rejected | canceling | cancel_rejected

pub type Event = deal(Deal) | limits(Limits) | report(Report) | booking(Booking)

pub type Action = place | amend | cancel

// A request for the gateway to send. `order` and `revision` together identify it.
pub data Instruction {
  action: Action,
  order: OrderId,
  revision: Int,
  month: Month,
  side: Side,
  // The order's total quantity, which includes whatever has filled (OrderQty in FIX).
  quantity: Int,
  price: Price,
}

// Why a call was refused. It then changed nothing.
pub type Refusal =
  | bad_contract_size
  | bad_month
  | bad_limits
  | deal_id_reused
  | position_too_large
  | unknown_order
  | unknown_revision
  | impossible_fill
  | already_accepted
  | conflicting_answer
  | bad_booking

Refusal is Shown {
  fn text(self) -> Text {
    match self {
      :bad_contract_size => "a contract has to be more than 0 and at most 10^12 tonnes"
      :bad_month => "a delivery month has to be written as YYYYMM"
      :bad_limits => "a price has to be above 0, and a cap or a tolerance can't be negative"
      :deal_id_reused => "a different deal or booking already has that id"
      :position_too_large => "the month's position would be over 10^12 tonnes or 10^18 contracts"
      :unknown_order => "this keeper placed no order with that id"
      :unknown_revision => "the order has had no request with that revision"
      :impossible_fill =>
        "a total is negative, or more was filled than was placed, or more busted than filled"
      :already_accepted => "the order was accepted, so it counts as open until it's canceled"
      :conflicting_answer => "the exchange has already given that request the opposite answer"
      :bad_booking => "a booking has to have a leg, and can't name a month twice"
    }
  }
}

// Where one delivery month stands.
pub data Status {
  // Tonnes bought, less tonnes sold.
  physical: Tonnes,
  // The part of `physical` that's too small for a contract.
  carried: Tonnes,
  // The futures position that would offset the rest. It's negative when it's short.
  target: Int,
  // The futures position that's held: what was booked and what has filled, less what was busted.
  hedged: Int,
  // Contracts that might still be sold, including those whose cancellation isn't confirmed.
  selling: Int,
  // The same for buying.
  buying: Int,
  // The exchange rejected or dropped an order, or contracts may be resting that aren't counted. No
  // more orders are placed until limits are sent again.
  is_paused: Bool,
  // The part of `hedged` that came from bookings.
  booked: Int,
}

// An order that might still fill, with the terms that the exchange last accepted. Until it has
// accepted any, they're those that it was placed with.
pub data OpenOrder {
  order: OrderId,
  month: Month,
  side: Side,
  terms: Terms,
  filled: Int,
  // The number of its latest request.
  revision: Int,
  stage: Stage,
}

pub fn is_valid_month(month: Month) -> Bool {
  claim result == (1000 <= Int(month) / 100 <= 9999 and Int(month) % 100 is 1..=12)

  100_001 <= Int(month) <= 999_912 and 1 <= Int(month) % 100 <= 12
}

pub fn Side.opposite(self) -> Side {
  if self is :buy { :sell } else { :buy }
}

// A price of 0 is most likely a field that was left unset, and would sell at any price.
pub fn Limits.is_valid(self) -> Bool {
  claim result
    == ((@sell_price else 1) > 0
      and (@buy_price else 1) > 0
      and @max_working >= 0
      and @tolerance >= 0)

  if @sell_price is some(price) and price <= 0 { return false }
  if @buy_price is some(price) and price <= 0 { return false }
  @max_working >= 0 and @tolerance >= 0
}

pub fn Limits.price(self, side: Side) -> Price? {
  match side {
    :sell => @sell_price
    :buy => @buy_price
  }
}

// Returns how much of the order the exchange says has filled. A rejection doesn't say.
pub fn Outcome.total_filled(self) -> Int {
  claim if self is :accepted(answer) { result == answer.total_filled }
  claim if self is :filled(total) | :canceled(total) { result == total }
  claim if self is :busted(bust) { result == bust.total_filled }
  claim if self is :rejected(_) { result == 0 }

  match self {
    :accepted(answer) => answer.total_filled
    :filled(total) | :canceled(total) => total
    :busted(bust) => bust.total_filled
    :rejected(_) => 0
  }
}

// Returns how much of that the exchange says it has annulled. Only a bust says.
pub fn Outcome.total_busted(self) -> Int {
  claim result == if self is :busted(bust) { bust.total_busted } else { 0 }

  match self {
    :busted(bust) => bust.total_busted
    :accepted(_) | :rejected(_) | :filled(_) | :canceled(_) => 0
  }
}

// Returns the request that this answers, if it answers one.
pub fn Outcome.revision(self) -> Int? {
  claim if self is :accepted(answer) { result == answer.revision }
  claim if self is :rejected(revision) { result == revision }
  claim if self is :filled(_) | :canceled(_) | :busted(_) { result is none }

  match self {
    :accepted(answer) => answer.revision
    :rejected(revision) => revision
    :filled(_) | :canceled(_) | :busted(_) => none
  }
}
