// One order, from when it's placed until no more of it can fill.

must only panic explicitly

import ./messages {
  Action, Instruction, Month, OpenOrder, OrderId, Outcome, Price, Refusal, Side, Stage, Terms,
}
import ./rules { confirmed_quantity, rejects_accepted_order, stage_after }

// This is the widest gap between two NetContracts.
pub const max_contracts = 2_000_000_000_000_000_000

pub type Contracts = Int where 0 <= it <= max_contracts

pub type Order {
  pub readonly side: Side,
  pub readonly price: Price,
  // The quantity that it was placed with.
  pub readonly placed: Contracts,
  // The most that it can fill in all, going by what the exchange has confirmed.
  pub readonly quantity: Contracts,
  pub readonly filled: Contracts = 0,
  // The part of `filled` that the exchange has annulled. It doesn't go back on the order.
  pub readonly busted: Contracts = 0,
  // The number of its latest request, where placing it was 0.
  pub readonly revision: Int = 0,
  pub readonly stage: Stage = :placing,
} where busted <= filled <= quantity <= placed and revision >= 0
  claim if @stage is :placing { @revision == 0 }
  claim if @stage is :amending(_) | :canceling { @revision > 0 }

pub fn Order.new(side: Side, quantity: Contracts, price: Price) -> Order {
  Order { side, price, placed: quantity, quantity }
}

// Returns the contracts that might still fill.
pub fn Order.open(self) -> Contracts { @quantity - @filled }

// Returns what its fills have added to the futures position, less those that were busted.
pub fn Order.traded(self) -> Int {
  if @side is :buy { @filled - @busted } else { @busted - @filled }
}

// Returns the contracts that will be open once its latest request is granted.
pub fn Order.wanted(self) -> Contracts {
  match @stage {
    :placing | :working | :amend_rejected => @open()
    :amending(terms) => min(max(terms.quantity, @filled), @quantity) - @filled
    :canceling | :cancel_rejected => 0
  }
}

// An order has one request at a time, so that it's always clear which terms are in force.
pub fn Order.takes_requests(self) -> Bool { @stage is :working | :amend_rejected }

// Returns what a request asked for, if a rejection could still settle it. One can't settle the
// placing of an order that has filled.
pub fn Order.awaited(self, revision: Int) -> Action? {
  if revision != @revision { return none }
  match @stage {
    :placing => if @filled == 0 { :place } else { none }
    :amending(_) => :amend
    :canceling => :cancel
    :working | :amend_rejected | :cancel_rejected => none
  }
}

// Asks for whatever would leave `keep` contracts open at `price`, if that can be asked now. An
// order is never enlarged, since that would cost it its place in the exchange's queue.
pub fn Order.revise(edit self, keep: Contracts, price: Price) -> Action? {
  require keep <= @open()

  // **Live until confirmed.**
  claim identical(self, Order { ..old self, revision: @revision, stage: @stage })

  if not @takes_requests() or (keep == @open() and price == @price) { return none }
  @revision = @revision.checked_add(1) else out_of_revisions()

  // Another amendment would only be rejected again, so the order is replaced.
  if keep == 0 or @stage is :amend_rejected {
    @stage = :canceling
    return :cancel
  }

  @stage = :amending(Terms { quantity: @filled + keep, price })
  :amend
}

// This has a name so that a claim can allow it, and no other panic.
pub fn out_of_revisions() -> never { panic("an order has had 2^63 requests") }

// Lets an order whose cancel was rejected be revised again.
pub fn Order.allow_retry(edit self) {
  if @stage is :cancel_rejected { @stage = :working }
}

// Returns the instruction for the request that has just been made.
pub fn Order.instruction(self, action: Action, id: OrderId, month: Month) -> Instruction {
  Terms { quantity, price } = if @stage is :amending(terms) { terms } else { @terms() }
  Instruction { action, order: id, revision: @revision, month, side: @side, quantity, price }
}

pub fn Order.describe(self, id: OrderId, month: Month) -> OpenOrder {
  OpenOrder {
    order: id,
    month,
    side: @side,
    terms: @terms(),
    filled: @filled,
    revision: @revision,
    stage: @stage,
  }
}

// Returns the order as it stands after a report, which may be late or a repeat.
pub fn Order.after(self, outcome: Outcome) -> Order fails Refusal {
  claim fails
    == (not 0 <= outcome.total_busted() <= outcome.total_filled() <= @placed
      or not @has_had_revision(outcome.revision())
      or rejects_accepted_order(self, outcome))

  // **Each fill counts once.** That includes one that the exchange had said could no longer come.
  claim if succeeds { result.filled == max(@filled, outcome.total_filled()) }
  claim if succeeds { result.busted == max(@busted, outcome.total_busted()) }

  // A total that brings no new contracts is no news of any kind.
  claim if succeeds and outcome is :filled(reported) and reported <= @filled { result == self }

  // **Live until confirmed.** Just what's confirmed is freed, and a closed order never opens again.
  claim if succeeds {
    result.quantity == max(confirmed_quantity(self, outcome), result.filled)
  }

  claim if succeeds {
    result.stage == stage_after(self, outcome) and result.revision == @revision
  }

  claim if succeeds { result.side == @side and result.open() <= @open() }

  total = outcome.total_filled()
  busted = outcome.total_busted()
  if not 0 <= busted <= total <= @placed { fail :impossible_fill }
  if not @has_had_revision(outcome.revision()) { fail :unknown_revision }

  // If the order is dead, ignoring this would leave its beans unhedged. If it's live, as when the
  // exchange rejects a second copy of it, closing it would hedge them twice. A person has to look.
  if outcome is :rejected(0) and @stage is not :placing and @open() > 0 { fail :already_accepted }

  filled = max(@filled, total)
  order = Order { ..self, filled, busted: max(@busted, busted), quantity: max(@quantity, filled) }
  is_latest = outcome.revision() == @revision
  match outcome {
    // Only an order that was accepted can fill, even if the acceptance is still on its way.
    :filled(_) | :busted(_) => if @stage is :placing and total > @filled {
      order.accepted()
    } else {
      order
    }
    :canceled(_) => order.closed()
    :accepted(_) => if is_latest { order.accepted() } else { order }
    :rejected(_) => if is_latest { order.rejected() } else { order }
  }
}

fn Order.terms(self) -> Terms { Terms { quantity: @quantity, price: @price } }

fn Order.has_had_revision(self, revision: Int?) -> Bool {
  number = revision else return true
  0 <= number <= @revision
}

fn Order.closed(self) -> Order { Order { ..self, quantity: @filled } }

fn Order.accepted(self) -> Order {
  match @stage {
    :placing => Order { ..self, stage: :working }
    :amending(terms) => {
      // Fills that crossed with the amendment may have passed its quantity.
      quantity = max(min(terms.quantity, @quantity), @filled)
      Order { ..self, quantity, price: terms.price, stage: :working }
    }
    :working | :amend_rejected | :canceling | :cancel_rejected => self
  }
}

fn Order.rejected(self) -> Order {
  match @stage {
    :placing => @closed()
    :amending(_) => Order { ..self, stage: :amend_rejected }
    :canceling => Order { ..self, stage: :cancel_rejected }
    :working | :amend_rejected | :cancel_rejected => self
  }
}
