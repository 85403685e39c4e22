// Bookings of beans and of futures that were traded elsewhere.

import /core/messages { Month, Status }
import /core/tonnage { Tonnes }
import ./helpers {
  accepted, amend, booking, cancel, deal, expect_ignored, expect_quiet, expect_refused, july,
  keeper_placing_ten, keeper_selling_ten, limits, may, new_keeper, place, report,
}

// ## What a booking trades

test "an opening position is booked before there are limits, and shares its id with deals" {
  var keeper = new_keeper()
  opening = booking(1, [(may, 1250, -10)])
  expect_quiet(edit keeper, opening)
  expect keeper.status(may) is Status { target: -12, hedged: -10, booked: -10, .. }
  expect keeper.status(may).physical == 1250 and keeper.status(may).carried == 50
  expect keeper.handle(limits()) == [place(1, :sell, 2, 1050)]
  expect_ignored(edit keeper, opening)
  expect_refused(edit keeper, deal(1, 1250), :deal_id_reused)

  expect keeper.handle(deal(2, 50)) == [place(2, :sell, 1, 1050)]
  expect_ignored(edit keeper, booking(2, [(may, 50, 0)]))
  expect keeper.status(may).physical == 1300
}

test "an exchange of futures only trades what the buyer didn't hand over" {
  var keeper = keeper_placing_ten()
  expect_quiet(edit keeper, report(1, :filled(10)))
  expect_quiet(edit keeper, booking(2, [(may, -600, 6)]))
  expect keeper.status(may) is Status { target: -4, hedged: -4, booked: 6, .. }
  expect keeper.handle(booking(3, [(may, -400, 5)])) == [place(2, :sell, 1, 1050)]
  expect keeper.status(may) is Status { hedged: 1, booked: 11, .. }
}

test "a manual trade that crosses with a fill is traded back" {
  var keeper = keeper_selling_ten()
  expect keeper.handle(booking(2, [(may, 0, -4)])) == [amend(1, 1, :sell, 6, 1050)]
  expect keeper.status(may).selling == 10
  expect keeper.handle(report(1, :filled(10))) == [place(2, :buy, 4, 1040)]
  expect keeper.status(may).hedged == -14
}

test "a roll moves both months at once" {
  var keeper = new_keeper([limits(), limits(month: july)])
  expect keeper.handle(deal(1, 1050)) == [place(1, :sell, 10, 1050)]
  expect_quiet(edit keeper, accepted(1, 0, 6))
  expect keeper.handle(booking(2, [(july, 1050, -6), (may, -1050, 6)]))
    == [cancel(1, 1, :sell, 10, 1050), place(2, :sell, 4, 1050, july)]
  expect keeper.status(may).physical == 0 and keeper.status(july).carried == 50
  expect keeper.status(may) is Status { hedged: 0, selling: 4, .. }
  expect keeper.status(july) is Status { target: -10, hedged: -6, .. }
  expect_ignored(edit keeper, booking(2, [(may, -1050, 6), (july, 1050, -6)]))
  expect keeper.handle(report(1, :canceled(7))) == [place(3, :buy, 1, 1040)]
}

test "a booking's instructions come lowest order number first, across its months" {
  var keeper = new_keeper([limits(), limits(month: july)])
  september = Month(202709)
  expect_quiet(edit keeper, limits(month: september))
  for at, month in [july, september, july] {
    _ = keeper.handle(deal(at, 500, month))
    expect_quiet(edit keeper, accepted(at + 1))
  }

  sent = keeper.handle(booking(3, [(september, -200, 0), (july, 0, -10), (may, 0, 3)]))
  expect sent.map(request => (Int(request.order), request.action, request.month))
    == [(1, :cancel, july), (2, :amend, september), (3, :cancel, july), (4, :place, may)]
}

test "booked contracts don't use up the cap, and an excess is traded back within it" {
  var keeper = new_keeper([limits(), limits(month: july)])
  expect keeper.handle(booking(1, [(may, 10_000, -40), (july, 0, -70)]))
    == [place(1, :sell, 50, 1050), place(2, :buy, 50, 1040, july)]
}

// ## Refusals

test "a booking is refused whole, and doesn't use up its id" {
  var keeper = new_keeper([limits(), limits(month: july)])
  expect_refused(edit keeper, booking(1, []), :bad_booking)
  expect_refused(edit keeper, booking(1, [(may, 500, 0), (may, 0, -5)]), :bad_booking)
  expect_refused(edit keeper, booking(1, [(may, 500, 0), (Month(202713), 0, 1)]), :bad_month)
  expect_refused(
    edit keeper,
    booking(1, [(may, 500, 0), (july, 0, 1_000_000_000_000_000_001)]),
    :position_too_large,
  )
  for month in [may, july] { expect keeper.status(month) == new_keeper().status(month) }
  expect keeper.handle(booking(1, [(july, 200, 0), (may, 500, 0)]))
    == [place(1, :sell, 5, 1050), place(2, :sell, 2, 1050, july)]
}

test "a booking gets the first reason that applies to any of its legs" {
  var keeper = keeper_placing_ten()
  too_large: (Month, Tonnes, Int) = (may, 0, Int.max_value())
  no_month: (Month, Tonnes, Int) = (Month(0), 0, 0)
  expect_refused(edit keeper, booking(1, []), :bad_booking)
  expect_refused(edit keeper, booking(1, [no_month, too_large, no_month]), :bad_booking)
  expect_refused(
    edit keeper,
    booking(1, each([too_large, no_month], [no_month, too_large])),
    :bad_month,
  )
  expect_refused(edit keeper, booking(1, [no_month]), :bad_month)
  expect_refused(edit keeper, booking(1, [too_large]), :deal_id_reused)
  expect_refused(edit keeper, booking(2, [too_large]), :position_too_large)
}

test "an id stands for just its legs, even those that are empty" {
  var keeper = new_keeper()
  expect_quiet(edit keeper, booking(1, [(may, 50, 0)]))
  expect_quiet(edit keeper, booking(2, [(may, 50, 0), (july, 0, 0)]))
  expect_ignored(edit keeper, deal(1, 50))
  others = [
    deal(1, 51),
    booking(1, [(may, 50, 1)]),
    booking(1, [(may, 50, 0), (july, 0, 0)]),
    deal(2, 50),
    booking(2, [(may, 50, 0)]),
    booking(2, [(may, 0, 0), (july, 50, 0)]),
    booking(2, [(may, 50, 0), (july, 0, 1)]),
    booking(2, [(may, 50, 0), (july, 0, 0), (Month(202709), 0, 0)]),
  ]
  for other in others { expect_refused(edit keeper, other, :deal_id_reused) }
}
