import random

import ./core/messages { Price, Side, Terms }
import ./tests/helpers {
  Desk, accepted, amend, booking, busted, cancel, deal, expect_ignored, expect_no_pause,
  expect_pause, expect_quiet, expect_refused, july, keeper_placing_ten, keeper_selling_ten, limits,
  may, new_keeper, place, report,
}

test "a deal that's too large is refused, and doesn't use up its id" {
  var keeper = new_keeper()
  _ = keeper.handle(deal(1, 1_000_000_000_000))
  expect_refused(
    edit keeper,
    deal(2, each(0.000001, Tonnes.units(Int.max_value()))),
    :position_too_large,
  )
  _ = keeper.handle(deal(2, -1_000_000_000_000))
  expect keeper.status(may).physical == 0
}

test "an order that's rejected or dropped pauses its month until limits are sent again" {
  var keeper = keeper_placing_ten()
  ending = report(1, each(:rejected(0), :canceled(0)))
  expect keeper.handle(ending) == [] and keeper.handle(deal(2, 100)) == []
  expect keeper.status(may) is Status { is_paused: true, selling: 0, .. }
  expect not keeper.status(july).is_paused

  expect keeper.handle(limits()) == [place(2, :sell, 11, 1050)]
  expect keeper.handle(ending) == [] and not keeper.status(may).is_paused
}

test "a total of 0 isn't an acceptance, so the order can still be rejected" {
  var keeper = keeper_placing_ten()
  _ = keeper.handle(report(1, :filled(0)))
  _ = keeper.handle(report(1, :rejected(0)))
  expect keeper.status(may) is Status { is_paused: true, selling: 0, .. }
  expect keeper.handle(limits()) == [place(2, :sell, 10, 1050)]
}

test "an order's rejection isn't ignored when it comes after the acceptance" {
  var keeper = keeper_selling_ten()
  _ = keeper.handle(limits(sell_price: each(1050, 1051)))  // The second starts an amendment.
  expect_refused(edit keeper, report(1, :rejected(0)), :already_accepted)
  expect keeper.status(may).selling == 10

  // A person finds that the order is really gone.
  expect keeper.handle(report(1, :canceled(0))) == [] and keeper.status(may).is_paused
  expect keeper.handle(report(1, :rejected(0))) == []
  expect keeper.handle(limits()) == [place(2, :sell, 10, 1050)]
}

test "a paused month still withdraws orders" {
  var keeper = keeper_selling_ten()
  _ = keeper.handle(deal(2, 100))
  _ = keeper.handle(report(2, :rejected(0)))
  expect keeper.handle(deal(3, -1100)) == [cancel(1, 1, :sell, 10, 1050)]
}

test "an order that's canceled during an amendment only pauses if more of it was wanted" {
  var keeper = keeper_selling_ten()
  _ = keeper.handle(deal(2, -400))
  total = each(5, 6, 7)
  _ = keeper.handle(report(1, :canceled(total)))
  expect keeper.status(may).is_paused == (total == 5)
}

test "if an amendment is both accepted and rejected, the first answer stands" {
  var taken = keeper_selling_ten()
  _ = taken.handle(deal(2, -400))
  var turned_down = copy taken
  answers = [accepted(1, 1), report(1, :rejected(1))]
  _ = taken.handle(answers[0])
  _ = turned_down.handle(answers[1])
  expect_refused(edit taken, answers[1], :conflicting_answer)
  expect_refused(edit turned_down, answers[0], :conflicting_answer)
  expect taken.status(may).selling == 6 and turned_down.status(may).selling == 10
}

test "open orders are listed across months, with what each is waiting for" {
  var keeper = keeper_selling_ten()
  events = [
    limits(month: july),
    deal(2, -100, july),
    deal(3, 100),
    deal(4, 100),
    report(3, :filled(1)),
    report(1, :filled(2)),
    limits(sell_price: 1051),
  ]
  for event in events { _ = keeper.handle(event) }

  orders = keeper.open_orders()
  expect orders.map(open => (Int(open.order), open.month)) == [(1, may), (2, july), (4, may)]
  expect orders[0] == OpenOrder {
    order: OrderId(1),
    month: may,
    side: :sell,
    terms: Terms { quantity: 10, price: 1050 },
    filled: 2,
    revision: 1,
    stage: :amending(Terms { quantity: 10, price: 1051 }),
  }
}

// The most contracts, or grams, that a month can hold.
const most = 1_000_000_000_000_000_000

// Returns a keeper whose order 2 has sold that many, after order 1 ended with none filled.
fn keeper_short_the_most(ending: Outcome) -> Keeper {
  no_cap = limits(max_working: Int.max_value())
  var keeper = new_keeper([no_cap], contract_size: 0.000001)
  for event in [deal(1, Tonnes.units(most)), report(1, ending), no_cap] { _ = keeper.handle(event) }
  expect_quiet(edit keeper, report(2, :filled(most)))
  keeper
}

test "a fill that would take the hedge past 10^18 contracts is refused" {
  var keeper = keeper_short_the_most(:canceled(0))
  expect_refused(edit keeper, report(1, :filled(1)), :position_too_large)
  expect keeper.handle(deal(2, Tonnes.units(-2 * most))) == [place(3, :buy, 2 * most, 1040)]
}

test "a rejected order's acceptance is refused, even once the order has been replaced" {
  var keeper = keeper_placing_ten()
  expect_quiet(edit keeper, report(1, :rejected(0)))
  expect_refused(edit keeper, accepted(1), :conflicting_answer)
  expect keeper.status(may) is Status { is_paused: true, selling: 0, .. }
  expect_quiet(edit keeper, report(1, :rejected(0)))
  expect keeper.handle(limits()) == [place(2, :sell, 10, 1050)]
  expect_refused(edit keeper, accepted(1), :conflicting_answer)
}

test "a rejected order's fills count, but not the total in its acceptance" {
  var keeper = keeper_placing_ten()
  expect_quiet(edit keeper, report(1, :rejected(0)))
  expect_refused(edit keeper, accepted(1, 0, 11), :impossible_fill)
  expect_refused(edit keeper, accepted(1, 0, 3), :conflicting_answer)
  expect keeper.status(may).hedged == 0
  expect_quiet(edit keeper, report(1, :filled(3)))
  expect keeper.status(may) is Status { hedged: -3, selling: 0, is_paused: true, .. }
  expect_refused(edit keeper, accepted(1, 0, 3), :conflicting_answer)
  expect_quiet(edit keeper, report(1, :canceled(4)))
  expect keeper.status(may).hedged == -4
  expect keeper.handle(limits()) == [place(2, :sell, 6, 1050)]
}

test "an accepted order's rejection is harmless once the order has ended" {
  var keeper = keeper_selling_ten()
  expect_refused(edit keeper, report(1, :rejected(0)), :already_accepted)
  for event in [report(1, :filled(10)), report(1, :rejected(0)), accepted(1)] {
    expect_quiet(edit keeper, event)
  }

  expect keeper.status(may) is Status { hedged: -10, is_paused: false, .. }
}

test "an order that's canceled before any answer can still be rejected, unless it had filled" {
  var keeper = keeper_placing_ten()
  total = each(0, 3)
  expect_quiet(edit keeper, report(1, :canceled(total)))
  expect_quiet(edit keeper, report(1, :rejected(0)))
  if total == 0 {
    expect_refused(edit keeper, accepted(1), :conflicting_answer)
  } else {
    expect_quiet(edit keeper, accepted(1))
  }
}

test "an acceptance that conflicts and would pass 10^18 contracts is refused for its size" {
  var keeper = keeper_short_the_most(:rejected(0))
  expect_refused(edit keeper, accepted(1, 0, 1), :position_too_large)
  expect_refused(edit keeper, accepted(1), :conflicting_answer)
}

test "an accepted amendment's rejection is refused, even once the order has filled" {
  var keeper = keeper_selling_ten()
  expect keeper.handle(deal(2, -400)) == [amend(1, 1, :sell, 6, 1050)]
  expect_quiet(edit keeper, accepted(1, 1))
  expect_refused(edit keeper, report(1, :rejected(1)), :conflicting_answer)
  expect keeper.status(may).selling == 6
  expect_quiet(edit keeper, report(1, :filled(6)))
  expect_refused(edit keeper, report(1, :rejected(1)), :conflicting_answer)
  expect_pause(edit keeper, report(1, :filled(8)))
  expect keeper.handle(limits()) == [place(2, :buy, 2, 1040)]
  expect keeper.status(may).hedged == -8
}

test "a rejected amendment's acceptance is refused" {
  var keeper = keeper_selling_ten()
  expect keeper.handle(limits(sell_price: 1045)) == [amend(1, 1, :sell, 10, 1045)]
  expect_quiet(edit keeper, limits(sell_price: 1050))
  expect_quiet(edit keeper, report(1, :rejected(1)))
  expect_refused(edit keeper, accepted(1, 1), :conflicting_answer)
  expect keeper.open_orders().map(listed => (Int(listed.order), listed.terms, listed.stage))
    == [(1, Terms { quantity: 10, price: 1050 }, :amend_rejected)]
}

test "each amendment's first answer stands after newer requests, and after the order is canceled" {
  var keeper = keeper_selling_ten()
  expect keeper.handle(limits(sell_price: 1051)) == [amend(1, 1, :sell, 10, 1051)]
  expect_quiet(edit keeper, accepted(1, 1))
  expect keeper.handle(limits(sell_price: 1052)) == [amend(1, 2, :sell, 10, 1052)]
  expect keeper.handle(report(1, :rejected(2))) == [cancel(1, 3, :sell, 10, 1051)]

  second_answers = [report(1, :rejected(1)), accepted(1, 2)]
  for answer in second_answers { expect_refused(edit keeper, answer, :conflicting_answer) }
  for answer in [accepted(1), accepted(1, 1), report(1, :rejected(2))] {
    expect_quiet(edit keeper, answer)
  }

  expect keeper.handle(report(1, :canceled(0))) == [place(2, :sell, 10, 1052)]
  for answer in second_answers { expect_refused(edit keeper, answer, :conflicting_answer) }
}

test "a cancel can be both accepted and rejected" {
  var keeper = keeper_selling_ten()
  expect keeper.handle(deal(2, -1000)) == [cancel(1, 1, :sell, 10, 1050)]
  for answer in [accepted(1, 1), report(1, :rejected(1)), accepted(1, 1)] {
    expect_quiet(edit keeper, answer)
  }

  expect keeper.open_orders().map(listed => listed.stage) == [:cancel_rejected]

  expect keeper.handle(limits()) == [cancel(1, 2, :sell, 10, 1050)]
  for answer in [accepted(1, 1), report(1, :rejected(1))] { expect_quiet(edit keeper, answer) }
  expect keeper.status(may).selling == 10
}

test "a person can settle a conflict as README.md says, and nothing is ordered meanwhile" {
  var keeper = keeper_placing_ten()
  expect_quiet(edit keeper, report(1, :rejected(0)))
  expect keeper.handle(limits()) == [place(2, :sell, 10, 1050)]
  expect_quiet(edit keeper, accepted(2))
  expect_refused(edit keeper, accepted(1), :conflicting_answer)
  expect not keeper.status(may).is_paused

  expect keeper.handle(limits(max_working: 0)) == [cancel(2, 1, :sell, 10, 1050)]
  expect_quiet(edit keeper, report(2, :canceled(1)))
  expect_quiet(edit keeper, report(1, :canceled(4)))
  expect keeper.handle(limits()) == [place(3, :sell, 5, 1050)]
}

test "a bust is judged on the hedge after the whole report" {
  var keeper = keeper_short_the_most(:canceled(0))
  expect_refused(edit keeper, busted(1, 5, 4), :position_too_large)
  expect_quiet(edit keeper, busted(1, 5, 5))
  expect keeper.status(may).hedged == -most
}

test "neither a bust nor a booking ends a pause" {
  var keeper = keeper_placing_ten()
  expect_quiet(edit keeper, report(1, :canceled(4)))
  expect_quiet(edit keeper, busted(1, 4, 4))
  expect keeper.status(may) is Status { hedged: 0, is_paused: true, .. }
  expect_quiet(edit keeper, booking(2, [(may, 0, -3)]))
  expect keeper.status(may).is_paused
  expect keeper.handle(limits()) == [place(2, :sell, 7, 1050)]
}

test "tonnage, the hedge and the booked contracts each keep to their limits" {
  sign = each(1, -1)
  var keeper = new_keeper(contract_size: 0.000001)
  full = booking(1, [(may, 0, sign * most), (july, Tonnes.units(sign * most), 0)])
  expect_quiet(edit keeper, full)
  expect_ignored(edit keeper, full)
  expect_refused(
    edit keeper,
    booking(2, [(may, 1, 0), (july, Tonnes.units(sign), 0)]),
    :position_too_large,
  )
  for contracts in [Int.max_value(), Int.min_value()] {
    expect_refused(edit keeper, booking(2, [(may, 0, contracts)]), :position_too_large)
  }

  // Trading the contracts back makes room in the hedge, but not in what's booked.
  _ = keeper.handle(limits(max_working: 10))
  _ = keeper.handle(report(1, :filled(10)))
  expect_refused(edit keeper, booking(2, [(may, 0, sign)]), :position_too_large)
  expect_refused(edit keeper, booking(2, [(may, 0, -2 * sign * most)]), :position_too_large)

  _ = keeper.handle(booking(2, [(may, 0, -sign * (2 * most - 10))]))
  expect keeper.status(may).hedged == -sign * most
}

test "a bust that would take the hedge past 10^18 contracts is refused" {
  var keeper = keeper_placing_ten()
  expect_quiet(edit keeper, report(1, :filled(10)))
  expect keeper.handle(deal(2, -400)) == [place(2, :buy, 4, 1040)]
  expect_quiet(edit keeper, report(2, :filled(4)))
  _ = keeper.handle(booking(3, [(may, 0, most)]))
  expect_refused(edit keeper, busted(1, 10, 7), :position_too_large)
  expect_quiet(edit keeper, busted(1, 10, 6))
  expect keeper.status(may).hedged == most
}

test "the tolerance is exact when the hedge is as far from its target as it can be" {
  sign = each(1, -1)
  var keeper = new_keeper(contract_size: 0.000001)
  expect_quiet(edit keeper, limits(tolerance: Int.max_value()))
  expect_quiet(edit keeper, booking(1, [(may, Tonnes.units(sign * most), sign * most)]))
  expect_quiet(edit keeper, limits(tolerance: 2 * most))
  expect keeper.handle(limits(tolerance: 2 * most - 1))
    == [if sign > 0 { place(1, :sell, 50, 1050) } else { place(1, :buy, 50, 1040) }]
}

test "the sentences for refusals cover busts, bookings and tolerances" {
  expect explain(:impossible_fill)
    == "a total is negative, or more was filled than was placed, or more busted than filled"
  expect explain(:deal_id_reused) == "a different deal or booking already has that id"
  expect explain(:bad_limits)
    == "a price has to be above 0, and a cap or a tolerance can't be negative"
}

// Returns a keeper whose order 1 has sold 4 of 10, and whose amendment to 1049 has had no answer.
fn keeper_repricing() -> Keeper {
  var keeper = keeper_placing_ten()
  expect_no_pause(edit keeper, report(1, :filled(4)))
  expect_no_pause(edit keeper, limits(sell_price: 1049), [amend(1, 1, :sell, 10, 1049)])
  keeper
}

test "a bust that crosses an amendment pauses its month, once" {
  var keeper = keeper_repricing()
  expect_pause(edit keeper, busted(1, 4, 4))
  expect keeper.status(may) is Status { hedged: 0, selling: 6, .. }
  expect_quiet(edit keeper, accepted(1, 1, 4))
  expect_quiet(edit keeper, report(1, :canceled(4)))
  expect_no_pause(edit keeper, limits(sell_price: 1049), [place(2, :sell, 10, 1049)])
  expect_ignored(edit keeper, busted(1, 4, 4))
}

test "busted contracts that an amendment put back are booked if they fill" {
  var keeper = keeper_repricing()
  expect_pause(edit keeper, busted(1, 4, 4))
  expect_quiet(edit keeper, accepted(1, 1, 4))
  expect_refused(edit keeper, report(1, :filled(14)), :impossible_fill)
  expect_quiet(edit keeper, report(1, :filled(10)))
  expect_quiet(edit keeper, booking(2, [(may, 0, -4)]))
  expect_no_pause(edit keeper, limits(sell_price: 1049))
  expect keeper.status(may) is Status { hedged: -10, selling: 0, buying: 0, .. }
}

test "a bust doesn't pause if the amendment was accepted, the bust is old or the order has ended" {
  var keeper = keeper_repricing()
  expect_no_pause(edit keeper, accepted(1, 1, 4))
  expect_no_pause(edit keeper, busted(1, 4, 2), [place(2, :sell, 2, 1049)])
  expect_no_pause(edit keeper, limits(sell_price: 1048), [amend(1, 2, :sell, 10, 1048)])
  expect_no_pause(edit keeper, busted(1, 4, 2))
  expect_no_pause(edit keeper, busted(1, 5, 2))
  expect keeper.status(may).hedged == -3
  expect_no_pause(edit keeper, report(1, :filled(10)))
  expect_no_pause(edit keeper, busted(1, 10, 3), [place(3, :sell, 1, 1048)])
}

test "a bust crosses an amendment even if its total is late, or ends the order" {
  var keeper = keeper_repricing()
  expect_refused(edit keeper, busted(1, 4, 5), :impossible_fill)
  expect_pause(edit keeper, busted(1, each(1, 10), 1))
}

test "a rejected order's fill pauses its month, whose orders still make way for it" {
  var keeper = keeper_placing_ten()
  expect_quiet(edit keeper, report(1, :rejected(0)))
  expect_no_pause(edit keeper, limits(), [place(2, :sell, 10, 1050)])
  expect_no_pause(edit keeper, accepted(2))
  expect_refused(edit keeper, accepted(1, 0, 4), :conflicting_answer)
  expect keeper.handle(report(1, :filled(4))) == [amend(2, 1, :sell, 6, 1050)]
  expect keeper.status(may).is_paused

  for event in [accepted(2, 1), report(2, :filled(6)), report(1, :filled(10))] {
    expect_quiet(edit keeper, event)
  }

  expect keeper.status(may).hedged == -16
  expect_no_pause(edit keeper, limits(), [place(3, :buy, 6, 1040)])
  expect_ignored(edit keeper, report(1, :filled(10)))
}

// Returns a keeper whose amendment of order 1, from 10 to 4, has had no answer.
fn keeper_cutting_to_four() -> Keeper {
  var keeper = keeper_selling_ten()
  expect_no_pause(edit keeper, deal(2, -600), [amend(1, 1, :sell, 4, 1050)])
  keeper
}

test "a fill beyond an accepted amendment pauses its month, and is traded back once limits come" {
  var keeper = keeper_cutting_to_four()
  expect_no_pause(edit keeper, accepted(1, 1))
  expect_no_pause(edit keeper, report(1, :filled(each(3, 4))))  // The first leaves the order open.
  expect_pause(edit keeper, report(1, :filled(6)))
  expect keeper.status(may).hedged == -6
  expect_quiet(edit keeper, report(1, :canceled(6)))
  expect_no_pause(edit keeper, limits(), [place(2, :buy, 2, 1040)])
}

test "one contract too many pauses a month, whichever kind of report brings it" {
  var keeper = keeper_cutting_to_four()
  expect_no_pause(edit keeper, accepted(1, 1))
  beyond = each(report(1, :filled(5)), report(1, :canceled(5)), accepted(1, 1, 5), busted(1, 5, 0))
  expect_pause(edit keeper, beyond)
  expect_no_pause(edit keeper, limits(), [place(2, :buy, 1, 1040)])
  expect_ignored(edit keeper, beyond)
}

test "a fill that crosses an amendment doesn't pause, whichever is reported first" {
  var answer_first = keeper_cutting_to_four(), fill_first = keeper_cutting_to_four()
  expect_no_pause(edit answer_first, accepted(1, 1, 6), [place(2, :buy, 2, 1040)])
  expect_no_pause(edit answer_first, report(1, :filled(6)))
  expect_no_pause(edit fill_first, report(1, :filled(6)))
  expect_no_pause(edit fill_first, accepted(1, 1, 0), [place(2, :buy, 2, 1040)])
}

test "a higher total after a cancel pauses its month, even if it's all busted" {
  var keeper = keeper_selling_ten()
  expect_quiet(edit keeper, limits(month: july))
  expect_no_pause(edit keeper, deal(2, -1000), [cancel(1, 1, :sell, 10, 1050)])
  expect_no_pause(edit keeper, report(1, :canceled(0)))
  expect keeper.months() == []
  expect_refused(edit keeper, report(1, :filled(11)), :impossible_fill)
  expect_pause(edit keeper, busted(1, 2, 2))
  expect keeper.status(may).hedged == 0 and keeper.months() == [may]
  expect_no_pause(edit keeper, limits())
  expect keeper.months() == []

  expect_pause(edit keeper, report(1, :canceled(3)))
  expect keeper.status(may).hedged == -1
  expect_no_pause(edit keeper, limits(), [place(2, :buy, 1, 1040)])
}

test "every month with beans, futures or an open order can be found, earliest first" {
  march = Month(202703)
  june = Month(202706)
  september = Month(202709)
  var keeper = keeper_placing_ten()
  expect_quiet(edit keeper, limits(month: july))
  expect_quiet(edit keeper, deal(2, 5000, june))
  expect_quiet(edit keeper, deal(3, 0.000001, march))
  expect keeper.months() == [march, may, june]

  expect_quiet(edit keeper, deal(4, -5000, june))
  expect_quiet(edit keeper, deal(5, -1000))
  expect keeper.months() == [march, may]

  expect keeper.handle(report(1, :filled(10))) == [place(2, :buy, 10, 1040)]
  expect_quiet(edit keeper, booking(6, [(may, 0, 10), (september, 0, -10)]))
  expect keeper.handle(accepted(2)) == [cancel(2, 1, :buy, 10, 1040)]
  expect_quiet(edit keeper, report(2, :canceled(0)))
  expect keeper.months() == [march, september] and keeper.status(may).booked == 10
}

test "a pause keeps to its month" {
  var keeper = keeper_placing_ten()
  expect_quiet(edit keeper, limits(month: july))
  expect_pause(edit keeper, report(1, :rejected(0)))
  expect keeper.handle(deal(2, 300, july)) == [place(2, :sell, 3, 1050, july)]
  expect_quiet(edit keeper, limits(month: july))
  expect keeper.status(may).is_paused and not keeper.status(july).is_paused
  expect_no_pause(edit keeper, limits(), [place(3, :sell, 10, 1050)])
}

test "a bust that crosses a cancel doesn't pause" {
  var keeper = keeper_placing_ten()
  expect_no_pause(edit keeper, report(1, :filled(4)))
  expect_no_pause(edit keeper, deal(2, -600), [cancel(1, 1, :sell, 10, 1050)])
  expect_no_pause(edit keeper, busted(1, 4, 1))
  expect keeper.status(may) is Status { hedged: -3, selling: 6, .. }
  expect_no_pause(edit keeper, report(1, :canceled(4)), [place(2, :sell, 1, 1050)])
}

test "a bust after a rejected amendment doesn't pause" {
  var keeper = keeper_repricing()
  expect_no_pause(edit keeper, limits(sell_price: 1050))
  expect_no_pause(edit keeper, report(1, :rejected(1)))
  expect_no_pause(edit keeper, busted(1, 4, 2), [place(2, :sell, 2, 1050)])
  expect keeper.status(may) is Status { hedged: -2, selling: 8, .. }
}

test "a bust that crosses a purchase's amendment pauses, even if that's then rejected" {
  var keeper = keeper_placing_ten()
  higher_bid = limits(buy_price: 1041)
  expect_no_pause(edit keeper, report(1, :filled(10)))
  expect_no_pause(edit keeper, deal(2, -1000), [place(2, :buy, 10, 1040)])
  expect_no_pause(edit keeper, report(2, :filled(3)))
  expect_no_pause(edit keeper, higher_bid, [amend(2, 1, :buy, 10, 1041)])
  expect_pause(edit keeper, busted(2, 3, 1))
  expect keeper.status(may) is Status { hedged: -8, buying: 7, .. }

  expect keeper.handle(report(2, :rejected(1))) == [cancel(2, 2, :buy, 10, 1040)]
  expect keeper.status(may).is_paused
  expect_quiet(edit keeper, report(2, :canceled(3)))
  expect_no_pause(edit keeper, higher_bid, [place(3, :buy, 8, 1041)])
}

// Any event about the first few orders, whether or not an honest exchange could send it.
fn wild_event(edit rng: random.Rng) -> Event {
  order = rng.between(1, 6)
  match rng.below(14) {
    0..=2 => deal(rng.below(40), Tonnes.units(rng.between(-900_000_000, 900_000_000)))
    3..=4 => limits(
      Price.units(rng.between(1, 2)),
      Price.units(rng.between(1, 2)),
      rng.below(20),
      tolerance: if rng.chance(0.5) { 0 } else { rng.between(-1, 5) },
    )
    5..=7 => accepted(order, rng.below(3), rng.below(2))
    8..=9 => report(order, :rejected(rng.below(3)))
    10 => report(order, :filled(rng.below(4)))
    11 => report(order, :canceled(rng.below(4)))
    12 => busted(order, rng.below(4), rng.between(-1, 3))
    else => {
      legs = List.filled_by(
        rng.below(3),
        _ => (
          if rng.chance(0.5) { may } else { july },
          Tonnes.units(rng.between(-3, 3) * 150_000_000),
          rng.between(-3, 3),
        ),
      )
      booking(rng.below(40), legs)
    }
  }
}

test "an old deal, booking or report does nothing if it comes again, even when reports conflict" (
  seed: u64,
) {
  var rng = random.new(seed), keeper = new_keeper([limits(max_working: 1000)])
  var heard = List<Event>()
  for _ in 0..100 {
    event = wild_event(edit rng)
    _ = keeper.handle(event) catch _ { continue }
    if event is not :limits(_) { heard.push(event) }

    before = copy keeper
    for earlier in heard { expect keeper.handle(earlier) == [] }
    expect keeper == before
  }
}

// What a gateway has seen, from which it can tell a conflicting answer without asking the keeper.
type Logbook { sent: List<Instruction> = [], taken: List<Report> = [] }

fn Logbook.request(self, order: OrderId, revision: Int) -> Instruction? {
  @sent.first_where(request => request.order == order and request.revision == revision)
}

// Returns none if the request has had no answer. An order that has filled was accepted.
fn Logbook.was_accepted_first(self, order: OrderId, revision: Int) -> Bool? {
  for earlier in @taken.filter(each => each.order == order) {
    if earlier.outcome.revision() == revision { return earlier.outcome is :accepted(_) }
    if revision == 0 and earlier.outcome.total_filled() > 0 { return true }
  }

  none
}

fn Logbook.is_conflicting(self, event: Event) -> Bool {
  :report(Report { order, outcome }) = event else return false
  revision = outcome.revision() else return false
  request = @request(order, revision) else return false
  placement = @request(order, 0) else panic("an order was revised and never placed")
  if outcome.total_filled() > placement.quantity { return false }  // That's an impossible fill.

  was_accepted = @was_accepted_first(order, revision) else return false
  match request.action {
    :place => outcome is :accepted(_) and not was_accepted
    :amend => (outcome is :accepted(_)) != was_accepted
    :cancel => false
  }
}

// Half of these answer a request that was sent, most often a recent one.
fn Logbook.next_event(self, edit rng: random.Rng) -> Event {
  if rng.chance(0.5) { return wild_event(edit rng) }
  reach = if rng.chance(0.7) { 3 } else { @sent.size }
  request = rng.choice(@sent.last_items(reach)) else return wild_event(edit rng)
  order = Int(request.order)
  if rng.chance(0.3) { return report(order, :rejected(request.revision)) }
  accepted(order, request.revision, rng.below(2))
}

test "an answer is refused as conflicting just when the gateway's log shows that it is" (
  seed: u64,
) {
  var rng = random.new(seed), keeper = new_keeper([limits(max_working: 1000)])
  var log = Logbook {}
  for _ in 0..200 {
    event = log.next_event(edit rng)
    before = copy keeper
    sent = keeper.handle(event) catch reason {
      expect (reason is :conflicting_answer) == log.is_conflicting(event)
      expect keeper == before
      continue
    }

    expect not log.is_conflicting(event)
    log.sent.append(sent)
    if event is :report(taken) { log.taken.push(taken) }
  }
}
