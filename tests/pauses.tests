// What pauses a month, and what ends the pause.

import /core/messages { Status }
import /hedge { Keeper }
import ./helpers {
  accepted, amend, booking, busted, cancel, deal, expect_ignored, expect_no_pause, expect_pause,
  expect_quiet, expect_refused, july, keeper_placing_ten, keeper_selling_ten, limits, may, place,
  report,
}

// ## An order is rejected or dropped

test "an order that's rejected or dropped pauses its month until limits are sent again" {
  var keeper = keeper_placing_ten()
  ending = report(1, each(:rejected(0), :canceled(0)))
  expect keeper.handle(ending) == [] and keeper.handle(deal(2, 100)) == []
  expect keeper.status(may) is Status { is_paused: true, selling: 0, .. }
  expect not keeper.status(july).is_paused

  expect keeper.handle(limits()) == [place(2, :sell, 11, 1050)]
  expect keeper.handle(ending) == [] and not keeper.status(may).is_paused
}

test "a total of 0 isn't an acceptance, so the order can still be rejected" {
  var keeper = keeper_placing_ten()
  _ = keeper.handle(report(1, :filled(0)))
  _ = keeper.handle(report(1, :rejected(0)))
  expect keeper.status(may) is Status { is_paused: true, selling: 0, .. }
  expect keeper.handle(limits()) == [place(2, :sell, 10, 1050)]
}

test "an order that's canceled during an amendment only pauses if more of it was wanted" {
  var keeper = keeper_selling_ten()
  _ = keeper.handle(deal(2, -400))
  total = each(5, 6, 7)
  _ = keeper.handle(report(1, :canceled(total)))
  expect keeper.status(may).is_paused == (total == 5)
}

// ## A bust crosses an amendment

// Returns a keeper whose order 1 has sold 4 of 10, and whose amendment to 1049 has had no answer.
fn keeper_repricing() -> Keeper {
  var keeper = keeper_placing_ten()
  expect_no_pause(edit keeper, report(1, :filled(4)))
  expect_no_pause(edit keeper, limits(sell_price: 1049), [amend(1, 1, :sell, 10, 1049)])
  keeper
}

test "a bust that crosses an amendment pauses its month, once" {
  var keeper = keeper_repricing()
  expect_pause(edit keeper, busted(1, 4, 4))
  expect keeper.status(may) is Status { hedged: 0, selling: 6, .. }
  expect_quiet(edit keeper, accepted(1, 1, 4))
  expect_quiet(edit keeper, report(1, :canceled(4)))
  expect_no_pause(edit keeper, limits(sell_price: 1049), [place(2, :sell, 10, 1049)])
  expect_ignored(edit keeper, busted(1, 4, 4))
}

test "busted contracts that an amendment put back are booked if they fill" {
  var keeper = keeper_repricing()
  expect_pause(edit keeper, busted(1, 4, 4))
  expect_quiet(edit keeper, accepted(1, 1, 4))
  expect_refused(edit keeper, report(1, :filled(14)), :impossible_fill)
  expect_quiet(edit keeper, report(1, :filled(10)))
  expect_quiet(edit keeper, booking(2, [(may, 0, -4)]))
  expect_no_pause(edit keeper, limits(sell_price: 1049))
  expect keeper.status(may) is Status { hedged: -10, selling: 0, buying: 0, .. }
}

test "a bust crosses an amendment even if its total is late, or ends the order" {
  var keeper = keeper_repricing()
  expect_refused(edit keeper, busted(1, 4, 5), :impossible_fill)
  expect_pause(edit keeper, busted(1, each(1, 10), 1))
}

test "a bust that crosses a purchase's amendment pauses, even if that's then rejected" {
  var keeper = keeper_placing_ten()
  higher_bid = limits(buy_price: 1041)
  expect_no_pause(edit keeper, report(1, :filled(10)))
  expect_no_pause(edit keeper, deal(2, -1000), [place(2, :buy, 10, 1040)])
  expect_no_pause(edit keeper, report(2, :filled(3)))
  expect_no_pause(edit keeper, higher_bid, [amend(2, 1, :buy, 10, 1041)])
  expect_pause(edit keeper, busted(2, 3, 1))
  expect keeper.status(may) is Status { hedged: -8, buying: 7, .. }

  expect keeper.handle(report(2, :rejected(1))) == [cancel(2, 2, :buy, 10, 1040)]
  expect keeper.status(may).is_paused
  expect_quiet(edit keeper, report(2, :canceled(3)))
  expect_no_pause(edit keeper, higher_bid, [place(3, :buy, 8, 1041)])
}

test "a bust doesn't pause if the amendment was accepted, the bust is old or the order has ended" {
  var keeper = keeper_repricing()
  expect_no_pause(edit keeper, accepted(1, 1, 4))
  expect_no_pause(edit keeper, busted(1, 4, 2), [place(2, :sell, 2, 1049)])
  expect_no_pause(edit keeper, limits(sell_price: 1048), [amend(1, 2, :sell, 10, 1048)])
  expect_no_pause(edit keeper, busted(1, 4, 2))
  expect_no_pause(edit keeper, busted(1, 5, 2))
  expect keeper.status(may).hedged == -3
  expect_no_pause(edit keeper, report(1, :filled(10)))
  expect_no_pause(edit keeper, busted(1, 10, 3), [place(3, :sell, 1, 1048)])
}

test "a bust after a rejected amendment doesn't pause" {
  var keeper = keeper_repricing()
  expect_no_pause(edit keeper, limits(sell_price: 1050))
  expect_no_pause(edit keeper, report(1, :rejected(1)))
  expect_no_pause(edit keeper, busted(1, 4, 2), [place(2, :sell, 2, 1050)])
  expect keeper.status(may) is Status { hedged: -2, selling: 8, .. }
}

test "a bust that crosses a cancel doesn't pause" {
  var keeper = keeper_placing_ten()
  expect_no_pause(edit keeper, report(1, :filled(4)))
  expect_no_pause(edit keeper, deal(2, -600), [cancel(1, 1, :sell, 10, 1050)])
  expect_no_pause(edit keeper, busted(1, 4, 1))
  expect keeper.status(may) is Status { hedged: -3, selling: 6, .. }
  expect_no_pause(edit keeper, report(1, :canceled(4)), [place(2, :sell, 1, 1050)])
}

// ## An order fills more than the exchange said it could

// Returns a keeper whose amendment of order 1, from 10 to 4, has had no answer.
fn keeper_cutting_to_four() -> Keeper {
  var keeper = keeper_selling_ten()
  expect_no_pause(edit keeper, deal(2, -600), [amend(1, 1, :sell, 4, 1050)])
  keeper
}

test "a rejected order's fill pauses its month, whose orders still make way for it" {
  var keeper = keeper_placing_ten()
  expect_quiet(edit keeper, report(1, :rejected(0)))
  expect_no_pause(edit keeper, limits(), [place(2, :sell, 10, 1050)])
  expect_no_pause(edit keeper, accepted(2))
  expect_refused(edit keeper, accepted(1, 0, 4), :conflicting_answer)
  expect keeper.handle(report(1, :filled(4))) == [amend(2, 1, :sell, 6, 1050)]
  expect keeper.status(may).is_paused

  for event in [accepted(2, 1), report(2, :filled(6)), report(1, :filled(10))] {
    expect_quiet(edit keeper, event)
  }

  expect keeper.status(may).hedged == -16
  expect_no_pause(edit keeper, limits(), [place(3, :buy, 6, 1040)])
  expect_ignored(edit keeper, report(1, :filled(10)))
}

test "a fill beyond an accepted amendment pauses its month, and is traded back once limits come" {
  var keeper = keeper_cutting_to_four()
  expect_no_pause(edit keeper, accepted(1, 1))
  expect_no_pause(edit keeper, report(1, :filled(each(3, 4))))  // The first leaves the order open.
  expect_pause(edit keeper, report(1, :filled(6)))
  expect keeper.status(may).hedged == -6
  expect_quiet(edit keeper, report(1, :canceled(6)))
  expect_no_pause(edit keeper, limits(), [place(2, :buy, 2, 1040)])
}

test "one contract too many pauses a month, whichever kind of report brings it" {
  var keeper = keeper_cutting_to_four()
  expect_no_pause(edit keeper, accepted(1, 1))
  beyond = each(report(1, :filled(5)), report(1, :canceled(5)), accepted(1, 1, 5), busted(1, 5, 0))
  expect_pause(edit keeper, beyond)
  expect_no_pause(edit keeper, limits(), [place(2, :buy, 1, 1040)])
  expect_ignored(edit keeper, beyond)
}

test "a fill that crosses an amendment doesn't pause, whichever is reported first" {
  var answer_first = keeper_cutting_to_four(), fill_first = keeper_cutting_to_four()
  expect_no_pause(edit answer_first, accepted(1, 1, 6), [place(2, :buy, 2, 1040)])
  expect_no_pause(edit answer_first, report(1, :filled(6)))
  expect_no_pause(edit fill_first, report(1, :filled(6)))
  expect_no_pause(edit fill_first, accepted(1, 1, 0), [place(2, :buy, 2, 1040)])
}

test "a higher total after a cancel pauses its month, even if it's all busted" {
  var keeper = keeper_selling_ten()
  expect_quiet(edit keeper, limits(month: july))
  expect_no_pause(edit keeper, deal(2, -1000), [cancel(1, 1, :sell, 10, 1050)])
  expect_no_pause(edit keeper, report(1, :canceled(0)))
  expect keeper.months() == []
  expect_refused(edit keeper, report(1, :filled(11)), :impossible_fill)
  expect_pause(edit keeper, busted(1, 2, 2))
  expect keeper.status(may).hedged == 0 and keeper.months() == [may]
  expect_no_pause(edit keeper, limits())
  expect keeper.months() == []

  expect_pause(edit keeper, report(1, :canceled(3)))
  expect keeper.status(may).hedged == -1
  expect_no_pause(edit keeper, limits(), [place(2, :buy, 1, 1040)])
}

// ## While a month is paused

test "a paused month still withdraws orders" {
  var keeper = keeper_selling_ten()
  _ = keeper.handle(deal(2, 100))
  _ = keeper.handle(report(2, :rejected(0)))
  expect keeper.handle(deal(3, -1100)) == [cancel(1, 1, :sell, 10, 1050)]
}

test "neither a bust nor a booking ends a pause" {
  var keeper = keeper_placing_ten()
  expect_quiet(edit keeper, report(1, :canceled(4)))
  expect_quiet(edit keeper, busted(1, 4, 4))
  expect keeper.status(may) is Status { hedged: 0, is_paused: true, .. }
  expect_quiet(edit keeper, booking(2, [(may, 0, -3)]))
  expect keeper.status(may).is_paused
  expect keeper.handle(limits()) == [place(2, :sell, 7, 1050)]
}

test "a pause keeps to its month" {
  var keeper = keeper_placing_ten()
  expect_quiet(edit keeper, limits(month: july))
  expect_pause(edit keeper, report(1, :rejected(0)))
  expect keeper.handle(deal(2, 300, july)) == [place(2, :sell, 3, 1050, july)]
  expect_quiet(edit keeper, limits(month: july))
  expect keeper.status(may).is_paused and not keeper.status(july).is_paused
  expect_no_pause(edit keeper, limits(), [place(3, :sell, 10, 1050)])
}
