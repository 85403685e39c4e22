// Fills that the exchange annuls. Those that pause a month are in pauses.tests.

import /core/messages { Status }
import ./helpers {
  accepted, amend, busted, cancel, deal, expect_ignored, expect_quiet, expect_refused,
  keeper_placing_ten, limits, may, new_keeper, place, report,
}

test "busted contracts are ordered again, once, however late or often they're reported" {
  var keeper = keeper_placing_ten()
  expect_quiet(edit keeper, report(1, :filled(10)))
  expect keeper.handle(busted(1, 10, 4)) == [place(2, :sell, 4, 1050)]
  expect keeper.status(may).hedged == -6
  for late in [
    busted(1, 10, 4),
    busted(1, 7, 2),
    report(1, :filled(10)),
    report(1, :canceled(10)),
  ] {
    expect_ignored(edit keeper, late)
  }

  expect keeper.status(may) is Status { hedged: -6, booked: 0, is_paused: false, .. }
  for impossible in [busted(1, 3, 4), busted(1, 11, 4), busted(1, 10, -1)] {
    expect_refused(edit keeper, impossible, :impossible_fill)
  }

  expect_refused(edit keeper, busted(3, 1, 2), :unknown_order)
}

test "a bust can come before its fill, and its contracts don't go back on the order" {
  var keeper = keeper_placing_ten()
  expect keeper.handle(busted(1, 5, 2)) == [place(2, :sell, 2, 1050)]
  expect keeper.status(may).hedged == -3
  listed = keeper.open_orders()[0]
  expect listed.stage == :working and listed.terms.quantity == 10 and listed.filled == 5

  expect_ignored(edit keeper, report(1, :filled(5)))
  expect_quiet(edit keeper, accepted(2))
  expect keeper.handle(deal(2, -300)) == [amend(1, 1, :sell, 9, 1050), cancel(2, 1, :sell, 2, 1050)]
}

test "the highest total and the highest bust can come in different reports" {
  var keeper = keeper_placing_ten()
  expect_quiet(edit keeper, report(1, :filled(10)))
  expect keeper.handle(busted(1, 3, 3)) == [place(2, :sell, 3, 1050)]
  expect keeper.status(may).hedged == -7
}

test "a bust is only an acceptance if its total is above 0" {
  var keeper = keeper_placing_ten()
  expect_ignored(edit keeper, busted(1, 0, 0))
  expect keeper.handle(busted(1, 1, 1)) == [place(2, :sell, 1, 1050)]
  expect_refused(edit keeper, report(1, :rejected(0)), :already_accepted)
}

test "the bust of a purchase shrinks the sale that followed it" {
  var keeper = new_keeper([limits()])
  for event in [deal(1, -400), report(1, :filled(4)), deal(2, 1000), accepted(2)] {
    _ = keeper.handle(event)
  }

  expect keeper.handle(busted(1, 4, 3)) == [amend(2, 1, :sell, 7, 1050)]
  expect keeper.status(may).hedged == 1
}
