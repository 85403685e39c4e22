// Months that hold as much as they can.

import /core/messages { Outcome }
import /core/tonnage { Tonnes }
import /hedge { Keeper }
import ./helpers {
  accepted, booking, busted, deal, expect_ignored, expect_quiet, expect_refused, july,
  keeper_placing_ten, limits, may, new_keeper, place, report,
}

// The most contracts, or grams, that a month can hold.
const most = 1_000_000_000_000_000_000

// Returns a keeper whose order 2 has sold that many, after order 1 ended with none filled.
fn keeper_short_the_most(ending: Outcome) -> Keeper {
  no_cap = limits(max_working: Int.max_value())
  var keeper = new_keeper([no_cap], contract_size: 0.000001)
  for event in [deal(1, Tonnes.units(most)), report(1, ending), no_cap] { _ = keeper.handle(event) }
  expect_quiet(edit keeper, report(2, :filled(most)))
  keeper
}

test "a deal that's too large is refused, and doesn't use up its id" {
  var keeper = new_keeper()
  _ = keeper.handle(deal(1, 1_000_000_000_000))
  expect_refused(
    edit keeper,
    deal(2, each(0.000001, Tonnes.units(Int.max_value()))),
    :position_too_large,
  )
  _ = keeper.handle(deal(2, -1_000_000_000_000))
  expect keeper.status(may).physical == 0
}

test "a fill that would take the hedge past 10^18 contracts is refused" {
  var keeper = keeper_short_the_most(:canceled(0))
  expect_refused(edit keeper, report(1, :filled(1)), :position_too_large)
  expect keeper.handle(deal(2, Tonnes.units(-2 * most))) == [place(3, :buy, 2 * most, 1040)]
}

test "an acceptance that conflicts and would pass 10^18 contracts is refused for its size" {
  var keeper = keeper_short_the_most(:rejected(0))
  expect_refused(edit keeper, accepted(1, 0, 1), :position_too_large)
  expect_refused(edit keeper, accepted(1), :conflicting_answer)
}

test "a bust is judged on the hedge after the whole report" {
  var keeper = keeper_short_the_most(:canceled(0))
  expect_refused(edit keeper, busted(1, 5, 4), :position_too_large)
  expect_quiet(edit keeper, busted(1, 5, 5))
  expect keeper.status(may).hedged == -most
}

test "a bust that would take the hedge past 10^18 contracts is refused" {
  var keeper = keeper_placing_ten()
  expect_quiet(edit keeper, report(1, :filled(10)))
  expect keeper.handle(deal(2, -400)) == [place(2, :buy, 4, 1040)]
  expect_quiet(edit keeper, report(2, :filled(4)))
  _ = keeper.handle(booking(3, [(may, 0, most)]))
  expect_refused(edit keeper, busted(1, 10, 7), :position_too_large)
  expect_quiet(edit keeper, busted(1, 10, 6))
  expect keeper.status(may).hedged == most
}

test "tonnage, the hedge and the booked contracts each keep to their limits" {
  sign = each(1, -1)
  var keeper = new_keeper(contract_size: 0.000001)
  full = booking(1, [(may, 0, sign * most), (july, Tonnes.units(sign * most), 0)])
  expect_quiet(edit keeper, full)
  expect_ignored(edit keeper, full)
  expect_refused(
    edit keeper,
    booking(2, [(may, 1, 0), (july, Tonnes.units(sign), 0)]),
    :position_too_large,
  )
  for contracts in [Int.max_value(), Int.min_value()] {
    expect_refused(edit keeper, booking(2, [(may, 0, contracts)]), :position_too_large)
  }

  // Trading the contracts back makes room in the hedge, but not in what's booked.
  _ = keeper.handle(limits(max_working: 10))
  _ = keeper.handle(report(1, :filled(10)))
  expect_refused(edit keeper, booking(2, [(may, 0, sign)]), :position_too_large)
  expect_refused(edit keeper, booking(2, [(may, 0, -2 * sign * most)]), :position_too_large)

  _ = keeper.handle(booking(2, [(may, 0, -sign * (2 * most - 10))]))
  expect keeper.status(may).hedged == -sign * most
}

test "the tolerance is exact when the hedge is as far from its target as it can be" {
  sign = each(1, -1)
  var keeper = new_keeper(contract_size: 0.000001)
  expect_quiet(edit keeper, limits(tolerance: Int.max_value()))
  expect_quiet(edit keeper, booking(1, [(may, Tonnes.units(sign * most), sign * most)]))
  expect_quiet(edit keeper, limits(tolerance: 2 * most))
  expect keeper.handle(limits(tolerance: 2 * most - 1))
    == [if sign > 0 { place(1, :sell, 50, 1050) } else { place(1, :buy, 50, 1040) }]
}
