// Placing orders within the traders' limits, and counting their fills.

import /core/messages { Month, Status }
import ./helpers {
  accepted, deal, expect_refused, july, keeper_selling_ten, limits, may, new_keeper, place, report,
}

// ## Placing

test "nothing is ordered until traders give that side a price" {
  var keeper = new_keeper()
  expect keeper.handle(deal(1, 250)) == []
  expect keeper.handle(limits(sell_price: none)) == []
  expect keeper.handle(limits(month: july)) == []
  expect keeper.handle(limits()) == [place(1, :sell, 2, 1050)]
}

test "a new order only covers what isn't on order already" {
  var keeper = new_keeper([limits()])
  expect keeper.handle(deal(1, 250)) == [place(1, :sell, 2, 1050)]
  expect keeper.handle(deal(2, 49)) == []
  expect keeper.handle(deal(3, 1)) == [place(2, :sell, 1, 1050)]
  expect keeper.status(may) is Status { selling: 3, buying: 0, .. }
}

test "beans that are sold ahead are hedged by buying, and order ids span the months" {
  var keeper = new_keeper([limits()])
  _ = keeper.handle(deal(1, 100))
  _ = keeper.handle(limits(buy_price: 1060, month: july))
  expect keeper.handle(deal(2, -350, july)) == [place(2, :buy, 3, 1060, july)]
}

test "selling the beans buys the hedge back" {
  var keeper = keeper_selling_ten()
  _ = keeper.handle(report(1, :filled(10)))
  expect keeper.handle(deal(2, -350)) == [place(2, :buy, 4, 1040)]
}

// ## Limits

test "no more is on order than the traders' cap" {
  var keeper = new_keeper()
  _ = keeper.handle(deal(1, 1000))
  expect keeper.handle(limits(max_working: 0)) == []
  expect keeper.handle(limits(max_working: 4)) == [place(1, :sell, 4, 1050)]
  expect keeper.handle(limits(max_working: Int.max_value())) == [place(2, :sell, 6, 1050)]
}

test "a fill makes room under the cap" {
  var keeper = new_keeper()
  _ = keeper.handle(deal(1, 1000))
  _ = keeper.handle(limits(max_working: 4))
  expect keeper.handle(report(1, :filled(3))) == [place(2, :sell, 3, 1050)]
}

test "limits that make no sense are refused" {
  var keeper = new_keeper()
  bad = each(limits(sell_price: 0), limits(buy_price: -1), limits(max_working: -1))
  expect_refused(edit keeper, bad, :bad_limits)
  expect_refused(edit keeper, limits(month: Month(5)), :bad_month)
}

test "refused limits leave the old ones whole" {
  var keeper = keeper_selling_ten()
  expect_refused(edit keeper, limits(sell_price: 1049, buy_price: 0), :bad_limits)
  expect keeper.handle(deal(2, 100)) == [place(2, :sell, 1, 1050)]
}

// ## Fills

test "fills move contracts from the order to the hedge, once each" {
  var keeper = keeper_selling_ten()
  for total in [3, 3, 7, 5] { expect keeper.handle(report(1, :filled(total))) == [] }
  expect keeper.status(may) is Status { target: -10, hedged: -7, selling: 3, .. }
  for total in [10, 10, 7] { expect keeper.handle(report(1, :filled(total))) == [] }
  expect keeper.status(may) is Status { target: -10, hedged: -10, selling: 0, .. }
}

test "a report that can't be true changes nothing" {
  var keeper = keeper_selling_ten()
  before = copy keeper
  expect_refused(edit keeper, report(each(0, 2, Int.min_value()), :filled(1)), :unknown_order)
  expect_refused(edit keeper, report(1, :filled(11)), :impossible_fill)
  expect_refused(edit keeper, accepted(1, 1, 5), :unknown_revision)
  expect keeper == before
}
