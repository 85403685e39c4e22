// Months that are close enough to their target.

import /core/messages { Limits, Side, Status }
import ./helpers {
  Desk, accepted, booking, busted, cancel, deal, expect_no_pause, expect_pause, expect_quiet,
  expect_refused, july, keeper_selling_ten, limits, may, new_keeper, place, report,
}

// ## New orders

test "weight corrections within the tolerance trade nothing, and the status stays true" {
  var keeper = new_keeper([limits(tolerance: 2)])
  expect keeper.handle(deal(1, 1000)) == [place(1, :sell, 10, 1050)]
  expect_quiet(edit keeper, report(1, :filled(10)))
  expect_quiet(edit keeper, deal(2, -1))
  expect keeper.status(may).physical == 999 and keeper.status(may).carried == 99
  expect keeper.status(may) is Status { target: -9, hedged: -10, is_paused: false, .. }
  expect_quiet(edit keeper, deal(3, 1))
}

test "one contract past the tolerance, on either side, orders all the way to the target" {
  var keeper = new_keeper([limits(tolerance: 2)])
  expect_quiet(edit keeper, deal(1, 299))
  expect keeper.handle(deal(2, 1)) == [place(1, :sell, 3, 1050)]
  expect_quiet(edit keeper, report(1, :filled(3)))
  expect_quiet(edit keeper, deal(3, -200))
  expect keeper.handle(deal(4, -1)) == [place(2, :buy, 3, 1040)]
}

test "contracts on order don't make a month close enough, and stay on order once it is" {
  var keeper = new_keeper([limits(tolerance: 2)])
  expect keeper.handle(deal(1, 1000)) == [place(1, :sell, 10, 1050)]
  expect_quiet(edit keeper, accepted(1))
  expect keeper.handle(deal(2, 100)) == [place(2, :sell, 1, 1050)]
  expect_quiet(edit keeper, accepted(2))
  expect_quiet(edit keeper, report(1, :filled(9)))
  expect keeper.status(may) is Status { hedged: -9, selling: 2, .. }
  expect_quiet(edit keeper, report(1, :filled(10)))
  expect_quiet(edit keeper, report(2, :filled(1)))
  expect keeper.status(may).hedged == -11
}

test "what the cap held back isn't ordered if it's within the tolerance, until that's lowered" {
  var keeper = new_keeper([limits(tolerance: 2)])
  expect keeper.handle(deal(1, 5200)) == [place(1, :sell, 50, 1050)]
  expect_quiet(edit keeper, report(1, :filled(50)))
  expect keeper.handle(limits(tolerance: 1)) == [place(2, :sell, 2, 1050)]
}

test "bookings and busts go by their own month's tolerance, which is 0 if it's left out" {
  var keeper = new_keeper([limits(tolerance: 2)])
  expect_quiet(edit keeper, :limits(Limits {
    month: july,
    sell_price: 1050,
    buy_price: 1040,
    max_working: 50,
  }))

  expect keeper.handle(booking(1, [(may, 1000, -8), (july, 1000, -8)]))
    == [place(1, :sell, 2, 1050, july)]
  expect keeper.handle(deal(2, 100)) == [place(2, :sell, 3, 1050)]
  expect_quiet(edit keeper, report(2, :filled(3)))
  expect_quiet(edit keeper, busted(2, 3, 2))
  expect keeper.handle(busted(2, 3, 3)) == [place(3, :sell, 3, 1050)]
}

test "fills that cross a cancel are only traded back once they pass the tolerance" {
  var keeper = keeper_selling_ten()
  expect_quiet(edit keeper, limits(tolerance: 2))
  expect keeper.handle(deal(2, -1000)) == [cancel(1, 1, :sell, 10, 1050)]
  var past = copy keeper
  expect past.handle(report(1, :canceled(3))) == [place(2, :buy, 3, 1040)]
  expect_no_pause(edit keeper, report(1, :canceled(2)))
  expect_pause(edit keeper, report(1, :filled(3)))
  expect keeper.handle(limits(tolerance: 2)) == [place(2, :buy, 3, 1040)]
}

// ## Setting a tolerance

test "a month that's close enough can pause, and any tolerance but a negative one ends that" {
  var keeper = new_keeper([limits(tolerance: 2)])
  expect keeper.handle(deal(1, 1000)) == [place(1, :sell, 10, 1050)]
  expect_quiet(edit keeper, report(1, :canceled(8)))
  expect_refused(edit keeper, limits(tolerance: each(-1, Int.min_value())), :bad_limits)
  expect keeper.status(may).is_paused
  expect_quiet(edit keeper, limits(tolerance: Int.max_value()))
  expect not keeper.status(may).is_paused
  expect keeper.handle(limits(tolerance: 0)) == [place(2, :sell, 2, 1050)]
}

test "later limits replace a tolerance, even if they leave it out" {
  var keeper = new_keeper([limits(tolerance: 2)])
  expect_quiet(edit keeper, deal(1, 200))
  without = Limits { month: may, sell_price: 1050, buy_price: 1040, max_working: 50 }
  expect keeper.handle(:limits(without)) == [place(1, :sell, 2, 1050)]
}

// ## Open orders

// Returns a desk that's just close enough, whose order 1 has filled 8 of 10.
fn close_enough_desk(side: Side) -> Desk {
  var desk = Desk(side, [10])
  expect desk.hear(report(1, :filled(8))) == [] and desk.hear(limits(tolerance: 2)) == []
  desk
}

test "a month that's close enough still withdraws what its target doesn't need" {
  var smaller = close_enough_desk(each(Side.all))
  var gone = copy smaller
  expect smaller.need(-1) == [(:amend, 1, 9)]
  expect gone.need(each(-2, -3, -4)) == [(:cancel, 1, 10)]
}

test "a month that's close enough still keeps its orders to the traders' prices and cap" {
  var capped = close_enough_desk(each(Side.all))
  var repriced = copy capped, pulled = copy capped
  expect capped.hear(limits(max_working: 1, tolerance: 2)) == [(:amend, 1, 9)]
  expect repriced.hear(limits(1051, 1041, tolerance: 2)) == [(:amend, 1, 10)]
  stop = each(limits(none, none, tolerance: 2), limits(max_working: 0, tolerance: 2))
  expect pulled.hear(stop) == [(:cancel, 1, 10)]
}

test "an order that can't be amended isn't replaced while its month is close enough" {
  var desk = close_enough_desk(each(Side.all))
  expect desk.hear(limits(1051, 1041, tolerance: 2)) == [(:amend, 1, 10)]
  expect desk.hear(report(1, :rejected(1))) == [(:cancel, 1, 10)]
  expect desk.hear(report(1, :canceled(8))) == []
  expect desk.need(1) == [(:place, 2, 3)]
}
