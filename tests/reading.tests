// The calls that only read: `open_orders`, `months` and `explain`.

import /core/messages { Month, OpenOrder, OrderId, Terms }
import /hedge { explain }
import ./helpers {
  accepted, booking, cancel, deal, expect_quiet, july, keeper_placing_ten, keeper_selling_ten,
  limits, may, place, report,
}

test "open orders are listed across months, with what each is waiting for" {
  var keeper = keeper_selling_ten()
  events = [
    limits(month: july),
    deal(2, -100, july),
    deal(3, 100),
    deal(4, 100),
    report(3, :filled(1)),
    report(1, :filled(2)),
    limits(sell_price: 1051),
  ]
  for event in events { _ = keeper.handle(event) }

  orders = keeper.open_orders()
  expect orders.map(open => (Int(open.order), open.month)) == [(1, may), (2, july), (4, may)]
  expect orders[0] == OpenOrder {
    order: OrderId(1),
    month: may,
    side: :sell,
    terms: Terms { quantity: 10, price: 1050 },
    filled: 2,
    revision: 1,
    stage: :amending(Terms { quantity: 10, price: 1051 }),
  }
}

test "every month with beans, futures or an open order can be found, earliest first" {
  march = Month(202703)
  june = Month(202706)
  september = Month(202709)
  var keeper = keeper_placing_ten()
  expect_quiet(edit keeper, limits(month: july))
  expect_quiet(edit keeper, deal(2, 5000, june))
  expect_quiet(edit keeper, deal(3, 0.000001, march))
  expect keeper.months() == [march, may, june]

  expect_quiet(edit keeper, deal(4, -5000, june))
  expect_quiet(edit keeper, deal(5, -1000))
  expect keeper.months() == [march, may]

  expect keeper.handle(report(1, :filled(10))) == [place(2, :buy, 10, 1040)]
  expect_quiet(edit keeper, booking(6, [(may, 0, 10), (september, 0, -10)]))
  expect keeper.handle(accepted(2)) == [cancel(2, 1, :buy, 10, 1040)]
  expect_quiet(edit keeper, report(2, :canceled(0)))
  expect keeper.months() == [march, september] and keeper.status(may).booked == 10
}

test "the sentences for refusals cover busts, bookings and tolerances" {
  expect explain(:impossible_fill)
    == "a total is negative, or more was filled than was placed, or more busted than filled"
  expect explain(:deal_id_reused) == "a different deal or booking already has that id"
  expect explain(:bad_limits)
    == "a price has to be above 0, and a cap or a tolerance can't be negative"
}
