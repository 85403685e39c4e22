// Requests that the exchange both accepts and rejects.

import /core/messages { Status, Terms }
import ./helpers {
  accepted, amend, cancel, deal, expect_pause, expect_quiet, expect_refused, keeper_placing_ten,
  keeper_selling_ten, limits, may, place, report,
}

// ## Placements

test "an order's rejection isn't ignored when it comes after the acceptance" {
  var keeper = keeper_selling_ten()
  _ = keeper.handle(limits(sell_price: each(1050, 1051)))  // The second starts an amendment.
  expect_refused(edit keeper, report(1, :rejected(0)), :already_accepted)
  expect keeper.status(may).selling == 10

  // A person finds that the order is really gone.
  expect keeper.handle(report(1, :canceled(0))) == [] and keeper.status(may).is_paused
  expect keeper.handle(report(1, :rejected(0))) == []
  expect keeper.handle(limits()) == [place(2, :sell, 10, 1050)]
}

test "an accepted order's rejection is harmless once the order has ended" {
  var keeper = keeper_selling_ten()
  expect_refused(edit keeper, report(1, :rejected(0)), :already_accepted)
  for event in [report(1, :filled(10)), report(1, :rejected(0)), accepted(1)] {
    expect_quiet(edit keeper, event)
  }

  expect keeper.status(may) is Status { hedged: -10, is_paused: false, .. }
}

test "a rejected order's acceptance is refused, even once the order has been replaced" {
  var keeper = keeper_placing_ten()
  expect_quiet(edit keeper, report(1, :rejected(0)))
  expect_refused(edit keeper, accepted(1), :conflicting_answer)
  expect keeper.status(may) is Status { is_paused: true, selling: 0, .. }
  expect_quiet(edit keeper, report(1, :rejected(0)))
  expect keeper.handle(limits()) == [place(2, :sell, 10, 1050)]
  expect_refused(edit keeper, accepted(1), :conflicting_answer)
}

test "a rejected order's fills count, but not the total in its acceptance" {
  var keeper = keeper_placing_ten()
  expect_quiet(edit keeper, report(1, :rejected(0)))
  expect_refused(edit keeper, accepted(1, 0, 11), :impossible_fill)
  expect_refused(edit keeper, accepted(1, 0, 3), :conflicting_answer)
  expect keeper.status(may).hedged == 0
  expect_quiet(edit keeper, report(1, :filled(3)))
  expect keeper.status(may) is Status { hedged: -3, selling: 0, is_paused: true, .. }
  expect_refused(edit keeper, accepted(1, 0, 3), :conflicting_answer)
  expect_quiet(edit keeper, report(1, :canceled(4)))
  expect keeper.status(may).hedged == -4
  expect keeper.handle(limits()) == [place(2, :sell, 6, 1050)]
}

test "an order that's canceled before any answer can still be rejected, unless it had filled" {
  var keeper = keeper_placing_ten()
  total = each(0, 3)
  expect_quiet(edit keeper, report(1, :canceled(total)))
  expect_quiet(edit keeper, report(1, :rejected(0)))
  if total == 0 {
    expect_refused(edit keeper, accepted(1), :conflicting_answer)
  } else {
    expect_quiet(edit keeper, accepted(1))
  }
}

test "a person can settle a conflict as README.md says, and nothing is ordered meanwhile" {
  var keeper = keeper_placing_ten()
  expect_quiet(edit keeper, report(1, :rejected(0)))
  expect keeper.handle(limits()) == [place(2, :sell, 10, 1050)]
  expect_quiet(edit keeper, accepted(2))
  expect_refused(edit keeper, accepted(1), :conflicting_answer)
  expect not keeper.status(may).is_paused

  expect keeper.handle(limits(max_working: 0)) == [cancel(2, 1, :sell, 10, 1050)]
  expect_quiet(edit keeper, report(2, :canceled(1)))
  expect_quiet(edit keeper, report(1, :canceled(4)))
  expect keeper.handle(limits()) == [place(3, :sell, 5, 1050)]
}

// ## Amendments and cancels

test "if an amendment is both accepted and rejected, the first answer stands" {
  var taken = keeper_selling_ten()
  _ = taken.handle(deal(2, -400))
  var turned_down = copy taken
  answers = [accepted(1, 1), report(1, :rejected(1))]
  _ = taken.handle(answers[0])
  _ = turned_down.handle(answers[1])
  expect_refused(edit taken, answers[1], :conflicting_answer)
  expect_refused(edit turned_down, answers[0], :conflicting_answer)
  expect taken.status(may).selling == 6 and turned_down.status(may).selling == 10
}

test "an accepted amendment's rejection is refused, even once the order has filled" {
  var keeper = keeper_selling_ten()
  expect keeper.handle(deal(2, -400)) == [amend(1, 1, :sell, 6, 1050)]
  expect_quiet(edit keeper, accepted(1, 1))
  expect_refused(edit keeper, report(1, :rejected(1)), :conflicting_answer)
  expect keeper.status(may).selling == 6
  expect_quiet(edit keeper, report(1, :filled(6)))
  expect_refused(edit keeper, report(1, :rejected(1)), :conflicting_answer)
  expect_pause(edit keeper, report(1, :filled(8)))
  expect keeper.handle(limits()) == [place(2, :buy, 2, 1040)]
  expect keeper.status(may).hedged == -8
}

test "a rejected amendment's acceptance is refused" {
  var keeper = keeper_selling_ten()
  expect keeper.handle(limits(sell_price: 1045)) == [amend(1, 1, :sell, 10, 1045)]
  expect_quiet(edit keeper, limits(sell_price: 1050))
  expect_quiet(edit keeper, report(1, :rejected(1)))
  expect_refused(edit keeper, accepted(1, 1), :conflicting_answer)
  expect keeper.open_orders().map(listed => (Int(listed.order), listed.terms, listed.stage))
    == [(1, Terms { quantity: 10, price: 1050 }, :amend_rejected)]
}

test "each amendment's first answer stands after newer requests, and after the order is canceled" {
  var keeper = keeper_selling_ten()
  expect keeper.handle(limits(sell_price: 1051)) == [amend(1, 1, :sell, 10, 1051)]
  expect_quiet(edit keeper, accepted(1, 1))
  expect keeper.handle(limits(sell_price: 1052)) == [amend(1, 2, :sell, 10, 1052)]
  expect keeper.handle(report(1, :rejected(2))) == [cancel(1, 3, :sell, 10, 1051)]

  second_answers = [report(1, :rejected(1)), accepted(1, 2)]
  for answer in second_answers { expect_refused(edit keeper, answer, :conflicting_answer) }
  for answer in [accepted(1), accepted(1, 1), report(1, :rejected(2))] {
    expect_quiet(edit keeper, answer)
  }

  expect keeper.handle(report(1, :canceled(0))) == [place(2, :sell, 10, 1052)]
  for answer in second_answers { expect_refused(edit keeper, answer, :conflicting_answer) }
}

test "a cancel can be both accepted and rejected" {
  var keeper = keeper_selling_ten()
  expect keeper.handle(deal(2, -1000)) == [cancel(1, 1, :sell, 10, 1050)]
  for answer in [accepted(1, 1), report(1, :rejected(1)), accepted(1, 1)] {
    expect_quiet(edit keeper, answer)
  }

  expect keeper.open_orders().map(listed => listed.stage) == [:cancel_rejected]

  expect keeper.handle(limits()) == [cancel(1, 2, :sell, 10, 1050)]
  for answer in [accepted(1, 1), report(1, :rejected(1))] { expect_quiet(edit keeper, answer) }
  expect keeper.status(may).selling == 10
}
