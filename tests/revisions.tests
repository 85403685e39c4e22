// Amending and canceling the orders that no longer suit the target or the limits.

import /core/messages { Side, Status }
import ./helpers {
  Desk, accepted, amend, cancel, deal, expect_pause, expect_quiet, keeper_placing_ten,
  keeper_selling_ten, limits, may, place, report,
}

// ## Amendments

test "an amendment's quantity includes what has filled" {
  var keeper = keeper_selling_ten()
  _ = keeper.handle(report(1, :filled(3)))
  expect keeper.handle(deal(2, -400)) == [amend(1, 1, :sell, 6, 1050)]
  expect keeper.status(may).selling == 7
  expect keeper.handle(accepted(1, 1, 3)) == []
  expect keeper.status(may).selling == 3
}

test "fills that pass an amendment are bought back" {
  var keeper = keeper_selling_ten()
  _ = keeper.handle(deal(2, -400))
  expect keeper.handle(report(1, :filled(8))) == []
  expect keeper.handle(accepted(1, 1, 8)) == [place(2, :buy, 2, 1040)]
}

test "an order that's still wanted is amended, and so keeps its place in the queue" {
  var smaller = Desk(each(Side.all), [10])
  var repriced = copy smaller
  expect smaller.need(-4) == [(:amend, 1, 6)]
  expect repriced.hear(limits(sell_price: 1051, buy_price: 1041)) == [(:amend, 1, 10)]
}

test "a new price moves the orders, one request at a time" {
  var keeper = keeper_selling_ten()
  expect keeper.handle(limits(sell_price: 1051)) == [amend(1, 1, :sell, 10, 1051)]
  expect keeper.handle(limits(sell_price: 1052)) == []
  expect keeper.handle(accepted(1, 1)) == [amend(1, 2, :sell, 10, 1052)]
  expect keeper.handle(accepted(1, 2)) == []
}

test "tighter limits withdraw orders" {
  var capped = keeper_selling_ten(), pulled = keeper_selling_ten()
  expect capped.handle(limits(max_working: 4)) == [amend(1, 1, :sell, 4, 1050)]
  expect pulled.handle(each(limits(sell_price: none), limits(max_working: 0)))
    == [cancel(1, 1, :sell, 10, 1050)]
}

// ## Cancels

test "an order is canceled as soon as it's accepted, if it's no longer needed" {
  var keeper = keeper_placing_ten()
  expect keeper.handle(deal(2, -1000)) == []
  expect keeper.handle(accepted(1)) == [cancel(1, 1, :sell, 10, 1050)]
}

test "an order that's being canceled isn't replaced until that's confirmed" {
  var keeper = keeper_selling_ten()
  expect keeper.handle(deal(2, -1000)) == [cancel(1, 1, :sell, 10, 1050)]
  expect keeper.handle(deal(3, 1200)) == [place(2, :sell, 2, 1050)]
  expect keeper.handle(accepted(1, 1)) == []
  expect keeper.handle(report(1, :canceled(4))) == [place(3, :sell, 6, 1050)]
  expect keeper.handle(report(1, :filled(4))) == []
  expect keeper.status(may) is Status { target: -12, hedged: -4, selling: 8, .. }
}

test "buying waits until the last sale is canceled" {
  var keeper = keeper_selling_ten()
  expect keeper.handle(deal(2, -1300)) == [cancel(1, 1, :sell, 10, 1050)]
  expect keeper.handle(report(1, :filled(2))) == []
  expect keeper.handle(report(1, :canceled(2))) == [place(2, :buy, 5, 1040)]
}

test "a cap of 0 leaves an order resting until it's answered, or a person has it canceled" {
  var keeper = keeper_selling_ten()
  expect keeper.handle(limits(sell_price: 1100)) == [amend(1, 1, :sell, 10, 1100)]
  expect_quiet(edit keeper, limits(sell_price: 1100, max_working: 0))
  expect keeper.status(may).selling == 10

  var by_hand = copy keeper
  expect_pause(edit by_hand, report(1, :canceled(3)))
  expect by_hand.status(may) is Status { hedged: -3, selling: 0, .. }

  expect keeper.handle(accepted(1, 1)) == [cancel(1, 2, :sell, 10, 1100)]
}

// ## Which orders give way

test "the newest orders are withdrawn first" {
  var keeper = keeper_selling_ten()
  for id in [2, 3] {
    _ = keeper.handle(deal(id, 500))
    _ = keeper.handle(accepted(id))
  }

  expect keeper.handle(deal(4, -700)) == [amend(2, 1, :sell, 3, 1050), cancel(3, 1, :sell, 5, 1050)]
}

test "the newest order is still withdrawn first after an older one has filled" {
  var desk = Desk(each(Side.all), [1, 2, 3, 4])
  expect desk.hear(report(1, :filled(1))) == []
  expect desk.need(-4) == [(:cancel, 4, 4)]
}

test "orders that each fit the target are trimmed if together they don't" {
  var desk = Desk(each(Side.all), [10, 5])
  expect desk.need(-5) == [(:cancel, 2, 5)]
}

test "orders that each fit the cap are trimmed if together they don't" {
  var desk = Desk(each(Side.all), [10, 5, 5])
  expect desk.hear(limits(max_working: 12)) == [(:amend, 2, 2), (:cancel, 3, 5)]
}

test "contracts that are being withdrawn don't push out a newer order" {
  var desk = Desk(each(Side.all), [10])
  expect desk.need(-6) == [(:amend, 1, 4)]
  expect desk.need(9) == [(:place, 2, 3)] and desk.hear(accepted(2)) == []
  expect desk.need(-6) == []
  expect desk.need(-1) == [(:amend, 2, 2)]
}

// ## Rejected amendments and cancels

test "an order that can't be amended is replaced" {
  var keeper = keeper_selling_ten()
  _ = keeper.handle(limits(sell_price: 1051))
  expect keeper.handle(report(1, :rejected(1))) == [cancel(1, 2, :sell, 10, 1050)]
  expect keeper.handle(report(1, :canceled(1))) == [place(2, :sell, 9, 1051)]
}

test "older orders make way for one that can't be canceled" {
  var keeper = keeper_selling_ten()
  _ = keeper.handle(deal(2, 300))
  _ = keeper.handle(accepted(2))
  expect keeper.handle(deal(3, -300)) == [cancel(2, 1, :sell, 3, 1050)]
  expect keeper.handle(report(2, :rejected(1))) == [amend(1, 1, :sell, 7, 1050)]
  expect keeper.handle(report(2, :filled(3))) == []
}

test "on either side, orders make way for one that can't be canceled" {
  var desk = Desk(each(Side.all), [10, 3])
  expect desk.need(-3) == [(:cancel, 2, 3)]
  expect desk.hear(report(2, :rejected(1))) == [(:amend, 1, 7)]
}

test "a cancel that's rejected is tried again when limits are sent" {
  var keeper = keeper_selling_ten()
  _ = keeper.handle(deal(2, -1000))
  expect keeper.handle(report(1, :rejected(1))) == [] and keeper.status(may).selling == 10
  expect keeper.handle(limits()) == [cancel(1, 2, :sell, 10, 1050)]
  expect keeper.handle(report(1, :rejected(1))) == []
  expect keeper.handle(report(1, :canceled(0))) == [] and not keeper.status(may).is_paused
}

test "an order that can't be canceled holds up the other side, and only open_orders says why" {
  var keeper = keeper_selling_ten()
  expect keeper.handle(deal(2, -2000)) == [cancel(1, 1, :sell, 10, 1050)]
  expect keeper.handle(report(1, :rejected(1))) == [] and keeper.handle(report(1, :filled(1))) == []
  expect keeper.status(may) is Status { target: 10, selling: 9, buying: 0, is_paused: false, .. }
  expect keeper.open_orders().map(listed => listed.stage) == [:cancel_rejected]
}

test "an order that could be neither amended nor canceled starts afresh when limits are sent" {
  var keeper = keeper_selling_ten()
  _ = keeper.handle(limits(sell_price: 1051))
  for revision in [1, 2] { _ = keeper.handle(report(1, :rejected(revision))) }
  expect keeper.handle(limits(sell_price: 1051)) == [amend(1, 3, :sell, 10, 1051)]
}
