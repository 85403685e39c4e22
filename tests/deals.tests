// Deals, their months, and the tonnage that's carried.

import /core/messages { Month, Status }
import /hedge { Keeper }
import ./helpers {
  deal, expect_quiet, expect_refused, july, keeper_placing_ten, may, new_keeper, place, report,
}

test "a contract has to weigh something" {
  expect Keeper.new(each(0, -27)) fails :bad_contract_size
}

test "small deals add up to a contract, to the gram" {
  var keeper = new_keeper()
  _ = keeper.handle(deal(1, 99.999999))
  expect keeper.status(may) is Status { target: 0, .. }
  _ = keeper.handle(deal(2, 0.000001))
  expect keeper.status(may).target == -1 and keeper.status(may).carried == 0
}

test "each month carries its own leftover" {
  var keeper = new_keeper()
  _ = keeper.handle(deal(1, 260))
  _ = keeper.handle(deal(2, -170, july))
  expect keeper.status(may).target == -2 and keeper.status(may).carried == 60
  expect keeper.status(july).target == 1 and keeper.status(july).carried == -70
}

test "carried tonnage passes through zero" {
  var keeper = keeper_placing_ten()
  expect_quiet(edit keeper, report(1, :filled(10)))
  expect keeper.handle(deal(2, -1099.999999)) == [place(2, :buy, 10, 1040)]
  expect keeper.status(may).target == 0 and keeper.status(may).carried == -99.999999
  expect keeper.handle(deal(3, -0.000001)) == [place(3, :buy, 1, 1040)]
  expect keeper.status(may).target == 1 and keeper.status(may).carried == 0
}

test "a deal that's reported again counts once, and its id can't be reused" {
  var keeper = new_keeper()
  _ = keeper.handle(deal(1, 260))
  _ = keeper.handle(deal(1, 260))
  expect_refused(edit keeper, deal(1, 261), :deal_id_reused)
  expect_refused(edit keeper, deal(1, 260, july), :deal_id_reused)
  expect keeper.status(may).physical == 260 and keeper.status(july).physical == 0
}

test "a month has to be YYYYMM" {
  var keeper = new_keeper()
  month = Month(each(0, -202705, 2705, 202700, 202713, 20270501))
  expect_refused(edit keeper, deal(1, 1, month), :bad_month)
  _ = keeper.handle(deal(1, 1, Month(each(202701, 202712))))
}

test "the calendar runs from 100001 to 999912, and a month outside it has nothing in it" {
  var keeper = keeper_placing_ten()
  expect_quiet(edit keeper, deal(0, 0.000001, Month(999912)))
  expect_quiet(edit keeper, deal(-1, -0.000001, Month(100001)))
  for month in [99912, 1000001] {
    expect_refused(edit keeper, deal(2, 0.000001, Month(month)), :bad_month)
  }

  expect keeper.status(Month(202713)) == Status {
    physical: 0,
    carried: 0,
    target: 0,
    hedged: 0,
    selling: 0,
    buying: 0,
    is_paused: false,
    booked: 0,
  }

  expect keeper.months() == [Month(100001), may, Month(999912)]
}
