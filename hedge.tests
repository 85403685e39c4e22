import random

import ./core/messages { Price, Side, Terms }
import ./tests/helpers {
  Desk, accepted, amend, booking, busted, cancel, deal, expect_ignored, expect_no_pause,
  expect_pause, expect_quiet, expect_refused, july, keeper_placing_ten, keeper_selling_ten, limits,
  may, new_keeper, place, report,
}

test "a deal that's too large is refused, and doesn't use up its id" {
  var keeper = new_keeper()
  _ = keeper.handle(deal(1, 1_000_000_000_000))
  expect_refused(
    edit keeper,
    deal(2, each(0.000001, Tonnes.units(Int.max_value()))),
    :position_too_large,
  )
  _ = keeper.handle(deal(2, -1_000_000_000_000))
  expect keeper.status(may).physical == 0
}

test "open orders are listed across months, with what each is waiting for" {
  var keeper = keeper_selling_ten()
  events = [
    limits(month: july),
    deal(2, -100, july),
    deal(3, 100),
    deal(4, 100),
    report(3, :filled(1)),
    report(1, :filled(2)),
    limits(sell_price: 1051),
  ]
  for event in events { _ = keeper.handle(event) }

  orders = keeper.open_orders()
  expect orders.map(open => (Int(open.order), open.month)) == [(1, may), (2, july), (4, may)]
  expect orders[0] == OpenOrder {
    order: OrderId(1),
    month: may,
    side: :sell,
    terms: Terms { quantity: 10, price: 1050 },
    filled: 2,
    revision: 1,
    stage: :amending(Terms { quantity: 10, price: 1051 }),
  }
}

// The most contracts, or grams, that a month can hold.
const most = 1_000_000_000_000_000_000

// Returns a keeper whose order 2 has sold that many, after order 1 ended with none filled.
fn keeper_short_the_most(ending: Outcome) -> Keeper {
  no_cap = limits(max_working: Int.max_value())
  var keeper = new_keeper([no_cap], contract_size: 0.000001)
  for event in [deal(1, Tonnes.units(most)), report(1, ending), no_cap] { _ = keeper.handle(event) }
  expect_quiet(edit keeper, report(2, :filled(most)))
  keeper
}

test "a fill that would take the hedge past 10^18 contracts is refused" {
  var keeper = keeper_short_the_most(:canceled(0))
  expect_refused(edit keeper, report(1, :filled(1)), :position_too_large)
  expect keeper.handle(deal(2, Tonnes.units(-2 * most))) == [place(3, :buy, 2 * most, 1040)]
}

test "an acceptance that conflicts and would pass 10^18 contracts is refused for its size" {
  var keeper = keeper_short_the_most(:rejected(0))
  expect_refused(edit keeper, accepted(1, 0, 1), :position_too_large)
  expect_refused(edit keeper, accepted(1), :conflicting_answer)
}

test "a bust is judged on the hedge after the whole report" {
  var keeper = keeper_short_the_most(:canceled(0))
  expect_refused(edit keeper, busted(1, 5, 4), :position_too_large)
  expect_quiet(edit keeper, busted(1, 5, 5))
  expect keeper.status(may).hedged == -most
}

test "tonnage, the hedge and the booked contracts each keep to their limits" {
  sign = each(1, -1)
  var keeper = new_keeper(contract_size: 0.000001)
  full = booking(1, [(may, 0, sign * most), (july, Tonnes.units(sign * most), 0)])
  expect_quiet(edit keeper, full)
  expect_ignored(edit keeper, full)
  expect_refused(
    edit keeper,
    booking(2, [(may, 1, 0), (july, Tonnes.units(sign), 0)]),
    :position_too_large,
  )
  for contracts in [Int.max_value(), Int.min_value()] {
    expect_refused(edit keeper, booking(2, [(may, 0, contracts)]), :position_too_large)
  }

  // Trading the contracts back makes room in the hedge, but not in what's booked.
  _ = keeper.handle(limits(max_working: 10))
  _ = keeper.handle(report(1, :filled(10)))
  expect_refused(edit keeper, booking(2, [(may, 0, sign)]), :position_too_large)
  expect_refused(edit keeper, booking(2, [(may, 0, -2 * sign * most)]), :position_too_large)

  _ = keeper.handle(booking(2, [(may, 0, -sign * (2 * most - 10))]))
  expect keeper.status(may).hedged == -sign * most
}

test "a bust that would take the hedge past 10^18 contracts is refused" {
  var keeper = keeper_placing_ten()
  expect_quiet(edit keeper, report(1, :filled(10)))
  expect keeper.handle(deal(2, -400)) == [place(2, :buy, 4, 1040)]
  expect_quiet(edit keeper, report(2, :filled(4)))
  _ = keeper.handle(booking(3, [(may, 0, most)]))
  expect_refused(edit keeper, busted(1, 10, 7), :position_too_large)
  expect_quiet(edit keeper, busted(1, 10, 6))
  expect keeper.status(may).hedged == most
}

test "the tolerance is exact when the hedge is as far from its target as it can be" {
  sign = each(1, -1)
  var keeper = new_keeper(contract_size: 0.000001)
  expect_quiet(edit keeper, limits(tolerance: Int.max_value()))
  expect_quiet(edit keeper, booking(1, [(may, Tonnes.units(sign * most), sign * most)]))
  expect_quiet(edit keeper, limits(tolerance: 2 * most))
  expect keeper.handle(limits(tolerance: 2 * most - 1))
    == [if sign > 0 { place(1, :sell, 50, 1050) } else { place(1, :buy, 50, 1040) }]
}

test "the sentences for refusals cover busts, bookings and tolerances" {
  expect explain(:impossible_fill)
    == "a total is negative, or more was filled than was placed, or more busted than filled"
  expect explain(:deal_id_reused) == "a different deal or booking already has that id"
  expect explain(:bad_limits)
    == "a price has to be above 0, and a cap or a tolerance can't be negative"
}

test "every month with beans, futures or an open order can be found, earliest first" {
  march = Month(202703)
  june = Month(202706)
  september = Month(202709)
  var keeper = keeper_placing_ten()
  expect_quiet(edit keeper, limits(month: july))
  expect_quiet(edit keeper, deal(2, 5000, june))
  expect_quiet(edit keeper, deal(3, 0.000001, march))
  expect keeper.months() == [march, may, june]

  expect_quiet(edit keeper, deal(4, -5000, june))
  expect_quiet(edit keeper, deal(5, -1000))
  expect keeper.months() == [march, may]

  expect keeper.handle(report(1, :filled(10))) == [place(2, :buy, 10, 1040)]
  expect_quiet(edit keeper, booking(6, [(may, 0, 10), (september, 0, -10)]))
  expect keeper.handle(accepted(2)) == [cancel(2, 1, :buy, 10, 1040)]
  expect_quiet(edit keeper, report(2, :canceled(0)))
  expect keeper.months() == [march, september] and keeper.status(may).booked == 10
}

// Any event about the first few orders, whether or not an honest exchange could send it.
fn wild_event(edit rng: random.Rng) -> Event {
  order = rng.between(1, 6)
  match rng.below(14) {
    0..=2 => deal(rng.below(40), Tonnes.units(rng.between(-900_000_000, 900_000_000)))
    3..=4 => limits(
      Price.units(rng.between(1, 2)),
      Price.units(rng.between(1, 2)),
      rng.below(20),
      tolerance: if rng.chance(0.5) { 0 } else { rng.between(-1, 5) },
    )
    5..=7 => accepted(order, rng.below(3), rng.below(2))
    8..=9 => report(order, :rejected(rng.below(3)))
    10 => report(order, :filled(rng.below(4)))
    11 => report(order, :canceled(rng.below(4)))
    12 => busted(order, rng.below(4), rng.between(-1, 3))
    else => {
      legs = List.filled_by(
        rng.below(3),
        _ => (
          if rng.chance(0.5) { may } else { july },
          Tonnes.units(rng.between(-3, 3) * 150_000_000),
          rng.between(-3, 3),
        ),
      )
      booking(rng.below(40), legs)
    }
  }
}

test "an old deal, booking or report does nothing if it comes again, even when reports conflict" (
  seed: u64,
) {
  var rng = random.new(seed), keeper = new_keeper([limits(max_working: 1000)])
  var heard = List<Event>()
  for _ in 0..100 {
    event = wild_event(edit rng)
    _ = keeper.handle(event) catch _ { continue }
    if event is not :limits(_) { heard.push(event) }

    before = copy keeper
    for earlier in heard { expect keeper.handle(earlier) == [] }
    expect keeper == before
  }
}

// What a gateway has seen, from which it can tell a conflicting answer without asking the keeper.
type Logbook { sent: List<Instruction> = [], taken: List<Report> = [] }

fn Logbook.request(self, order: OrderId, revision: Int) -> Instruction? {
  @sent.first_where(request => request.order == order and request.revision == revision)
}

// Returns none if the request has had no answer. An order that has filled was accepted.
fn Logbook.was_accepted_first(self, order: OrderId, revision: Int) -> Bool? {
  for earlier in @taken.filter(each => each.order == order) {
    if earlier.outcome.revision() == revision { return earlier.outcome is :accepted(_) }
    if revision == 0 and earlier.outcome.total_filled() > 0 { return true }
  }

  none
}

fn Logbook.is_conflicting(self, event: Event) -> Bool {
  :report(Report { order, outcome }) = event else return false
  revision = outcome.revision() else return false
  request = @request(order, revision) else return false
  placement = @request(order, 0) else panic("an order was revised and never placed")
  if outcome.total_filled() > placement.quantity { return false }  // That's an impossible fill.

  was_accepted = @was_accepted_first(order, revision) else return false
  match request.action {
    :place => outcome is :accepted(_) and not was_accepted
    :amend => (outcome is :accepted(_)) != was_accepted
    :cancel => false
  }
}

// Half of these answer a request that was sent, most often a recent one.
fn Logbook.next_event(self, edit rng: random.Rng) -> Event {
  if rng.chance(0.5) { return wild_event(edit rng) }
  reach = if rng.chance(0.7) { 3 } else { @sent.size }
  request = rng.choice(@sent.last_items(reach)) else return wild_event(edit rng)
  order = Int(request.order)
  if rng.chance(0.3) { return report(order, :rejected(request.revision)) }
  accepted(order, request.revision, rng.below(2))
}

test "an answer is refused as conflicting just when the gateway's log shows that it is" (
  seed: u64,
) {
  var rng = random.new(seed), keeper = new_keeper([limits(max_working: 1000)])
  var log = Logbook {}
  for _ in 0..200 {
    event = log.next_event(edit rng)
    before = copy keeper
    sent = keeper.handle(event) catch reason {
      expect (reason is :conflicting_answer) == log.is_conflicting(event)
      expect keeper == before
      continue
    }

    expect not log.is_conflicting(event)
    log.sent.append(sent)
    if event is :report(taken) { log.taken.push(taken) }
  }
}
