const may = Month(202705)
const july = Month(202707)

// Contracts of 100 t keep the sums easy to follow.
fn new_keeper() -> Keeper { Keeper.new(100) }

fn deal(id: Int, tonnes: Tonnes, month: Month = may) -> Event {
  :deal(Deal { id: DealId(id), month, tonnes })
}

test "small deals add up to a contract, to the gram" {
  var keeper = new_keeper()
  keeper.handle(deal(1, 99.999999))
  expect keeper.status(may) is Status { target: 0, .. }
  keeper.handle(deal(2, 0.000001))
  expect keeper.status(may).target == -1 and keeper.status(may).carried == 0
}

test "each month carries its own leftover" {
  var keeper = new_keeper()
  keeper.handle(deal(1, 260))
  keeper.handle(deal(2, -170, july))
  expect keeper.status(may).target == -2 and keeper.status(may).carried == 60
  expect keeper.status(july).target == 1 and keeper.status(july).carried == -70
}

test "a deal that's reported again counts once, and its id can't be reused" {
  var keeper = new_keeper()
  keeper.handle(deal(1, 260))
  keeper.handle(deal(1, 260))
  expect keeper.handle(deal(1, 261)) fails :deal_id_reused
  expect keeper.handle(deal(1, 260, july)) fails :deal_id_reused
  expect keeper.status(may).physical == 260 and keeper.status(july).physical == 0
}

test "a month has to be YYYYMM" {
  var keeper = new_keeper()
  month = Month(each(0, -202705, 2705, 202700, 202713, 20270501))
  expect keeper.handle(deal(1, 1, month)) fails :bad_month
  keeper.handle(deal(1, 1, Month(each(202701, 202712))))
}

test "a deal that's too large is refused, and doesn't use up its id" {
  var keeper = new_keeper()
  keeper.handle(deal(1, 1_000_000_000_000))
  expect keeper.handle(
    deal(2, each(0.000001, Tonnes.units(Int.max_value())))
  ) fails :position_too_large
  keeper.handle(deal(2, -1_000_000_000_000))
  expect keeper.status(may).physical == 0
}

test "a contract has to weigh something" {
  expect Keeper.new(each(0, -27)) fails :bad_contract_size
}
