import ./messages { Acceptance }

fn accepted(revision: Int, total_filled: Int = 0) -> Outcome {
  :accepted(Acceptance { revision, total_filled })
}

fn working() -> Order { Order.new(:sell, 10, 1050).after(accepted(0)) }

fn canceling() -> Order {
  var order = working()
  expect order.revise(0, 1050) == :cancel
  order
}

fn amending_to(quantity: Int) -> Order {
  var order = working()
  expect order.revise(quantity, 1049) == :amend
  order
}

test "fills that are repeated or out of order count once" {
  order = working().after(:filled(7)).after(:filled(3)).after(:filled(7))
  expect order.filled == 7 and order.open() == 3
}

test "a fill stands in for an acceptance that hasn't come" {
  expect Order.new(:sell, 10, 1050).after(:filled(1)).stage == :working
}

test "an order that's rejected can't fill" {
  expect Order.new(:sell, 10, 1050).after(:rejected(0)).open() == 0
}

test "a cancel frees nothing until it's confirmed" {
  expect canceling().after(each(accepted(1), :rejected(1))).open() == 10
  expect canceling().after(:rejected(0)) fails :already_accepted
  expect canceling().after(:canceled(0)).open() == 0
}

test "a fill that crosses a cancel counts once, whichever is reported first" {
  fill_first = canceling().after(:filled(4)).after(:canceled(4))
  expect fill_first.filled == 4 and fill_first.open() == 0
  expect canceling().after(:canceled(4)) == fill_first
  expect canceling().after(:canceled(4)).after(:filled(4)) == fill_first
}

test "a fill that contradicts a cancellation counts, and doesn't reopen the order" {
  order = canceling().after(:canceled(4)).after(:filled(6))
  expect order.filled == 6 and order.open() == 0
}

test "an amendment takes effect when it's accepted, and not before" {
  expect amending_to(6).after(each(accepted(0), :rejected(1))) is Order { quantity: 10, .. }
  order = amending_to(6).after(accepted(1, 2))
  expect order.open() == 4 and order.price == 1049 and order.stage == :working
}

test "a fill that contradicts an amendment counts, up to the quantity that was placed" {
  amended = amending_to(6).after(accepted(1))
  expect amended.after(:filled(10)) is Order { filled: 10, quantity: 10, .. }
  expect amended.after(:filled(11)) fails :impossible_fill
}

test "fills can pass the quantity of an amendment that they cross" {
  order = amending_to(6).after(accepted(1, 8))
  expect order.filled == 8 and order.open() == 0
}

test "an old amendment's acceptance doesn't confirm a newer one" {
  var order = amending_to(6).after(accepted(1))
  expect order.revise(2, 1049) == :amend
  expect order.after(accepted(1)).open() == 6
}

test "an old amendment's rejection doesn't reject the cancel that followed it" {
  var order = amending_to(6).after(:rejected(1))
  expect order.revise(6, 1049) == :cancel
  expect order.after(:rejected(1)).stage == :canceling
}

test "a rejected amendment isn't forgotten after a fill or new limits" {
  var order = amending_to(6).after(:rejected(1)).after(:filled(1))
  order.allow_retry()
  expect order.revise(5, 1049) == :cancel
}

test "a report that can't be true is refused" {
  expect working()
    .after(each(:filled(11), :filled(-1), :canceled(11), accepted(0, 11))) fails :impossible_fill
  expect working().after(each(accepted(1), :rejected(1), :rejected(-1))) fails :unknown_revision
}
