// Random events, which needn't agree with each other.

import random

import /core/messages { Event, Instruction, OrderId, Price, Report }
import /core/tonnage { Tonnes }
import ./helpers { accepted, booking, busted, deal, july, limits, may, new_keeper, report }

// Any event about the first few orders, whether or not an honest exchange could send it.
fn wild_event(edit rng: random.Rng) -> Event {
  order = rng.between(1, 6)
  match rng.below(14) {
    0..=2 => deal(rng.below(40), Tonnes.units(rng.between(-900_000_000, 900_000_000)))
    3..=4 => limits(
      Price.units(rng.between(1, 2)),
      Price.units(rng.between(1, 2)),
      rng.below(20),
      tolerance: if rng.chance(0.5) { 0 } else { rng.between(-1, 5) },
    )
    5..=7 => accepted(order, rng.below(3), rng.below(2))
    8..=9 => report(order, :rejected(rng.below(3)))
    10 => report(order, :filled(rng.below(4)))
    11 => report(order, :canceled(rng.below(4)))
    12 => busted(order, rng.below(4), rng.between(-1, 3))
    else => {
      legs = List.filled_by(
        rng.below(3),
        _ => (
          if rng.chance(0.5) { may } else { july },
          Tonnes.units(rng.between(-3, 3) * 150_000_000),
          rng.between(-3, 3),
        ),
      )
      booking(rng.below(40), legs)
    }
  }
}

test "an old deal, booking or report does nothing if it comes again, even when reports conflict" (
  seed: u64,
) {
  var rng = random.new(seed), keeper = new_keeper([limits(max_working: 1000)])
  var heard = List<Event>()
  for _ in 0..100 {
    event = wild_event(edit rng)
    _ = keeper.handle(event) catch _ { continue }
    if event is not :limits(_) { heard.push(event) }

    before = copy keeper
    for earlier in heard { expect keeper.handle(earlier) == [] }
    expect keeper == before
  }
}

// What a gateway has seen, from which it can tell a conflicting answer without asking the keeper.
type Logbook { sent: List<Instruction> = [], taken: List<Report> = [] }

fn Logbook.request(self, order: OrderId, revision: Int) -> Instruction? {
  @sent.first_where(request => request.order == order and request.revision == revision)
}

// Returns none if the request has had no answer. An order that has filled was accepted.
fn Logbook.was_accepted_first(self, order: OrderId, revision: Int) -> Bool? {
  for earlier in @taken.filter(each => each.order == order) {
    if earlier.outcome.revision() == revision { return earlier.outcome is :accepted(_) }
    if revision == 0 and earlier.outcome.total_filled() > 0 { return true }
  }

  none
}

fn Logbook.is_conflicting(self, event: Event) -> Bool {
  :report(Report { order, outcome }) = event else return false
  revision = outcome.revision() else return false
  request = @request(order, revision) else return false
  placement = @request(order, 0) else panic("an order was revised and never placed")
  if outcome.total_filled() > placement.quantity { return false }  // That's an impossible fill.

  was_accepted = @was_accepted_first(order, revision) else return false
  match request.action {
    :place => outcome is :accepted(_) and not was_accepted
    :amend => (outcome is :accepted(_)) != was_accepted
    :cancel => false
  }
}

// Half of these answer a request that was sent, most often a recent one.
fn Logbook.next_event(self, edit rng: random.Rng) -> Event {
  if rng.chance(0.5) { return wild_event(edit rng) }
  reach = if rng.chance(0.7) { 3 } else { @sent.size }
  request = rng.choice(@sent.last_items(reach)) else return wild_event(edit rng)
  order = Int(request.order)
  if rng.chance(0.3) { return report(order, :rejected(request.revision)) }
  accepted(order, request.revision, rng.below(2))
}

test "an answer is refused as conflicting just when the gateway's log shows that it is" (
  seed: u64,
) {
  var rng = random.new(seed), keeper = new_keeper([limits(max_working: 1000)])
  var log = Logbook {}
  for _ in 0..200 {
    event = log.next_event(edit rng)
    before = copy keeper
    sent = keeper.handle(event) catch reason {
      expect (reason is :conflicting_answer) == log.is_conflicting(event)
      expect keeper == before
      continue
    }

    expect not log.is_conflicting(event)
    log.sent.append(sent)
    if event is :report(taken) { log.taken.push(taken) }
  }
}
