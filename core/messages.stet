// What the gateway and the keeper say to each other.
//
// An event's numbers have no ranges in their types, because C++ can't survive breaking one. The
// keeper tests them, and returns a Refusal.

import ./tonnage { Tonnes }

// A delivery month as FIX writes it, so May 2027 is 202705.
pub type Month = distinct Int

// The gateway's number for a deal, which no other deal in any month may have.
pub type DealId = distinct Int

// A purchase of beans, or a sale if `tonnes` is negative. `month` is the contract that hedges it.
pub data Deal { id: DealId, month: Month, tonnes: Tonnes }

pub type Event = deal(Deal)

// Why a call was refused. It then changed nothing.
pub type Refusal = bad_contract_size | bad_month | deal_id_reused | position_too_large

Refusal is Shown {
  fn text(self) -> Text {
    match self {
      :bad_contract_size => "a contract has to be more than 0 and at most 10^12 tonnes"
      :bad_month => "a delivery month has to be written as YYYYMM"
      :deal_id_reused => "a different deal already has that id"
      :position_too_large => "the month's position would be over 10^12 tonnes"
    }
  }
}

// Where one delivery month stands.
pub data Status {
  // Tonnes bought, less tonnes sold.
  physical: Tonnes,
  // The part of `physical` that's too small for a contract.
  carried: Tonnes,
  // The futures position that would offset the rest. It's negative when it's short.
  target: Int,
}

pub fn is_valid_month(month: Month) -> Bool {
  100_001 <= Int(month) <= 999_912 and 1 <= Int(month) % 100 <= 12
}
