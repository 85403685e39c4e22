// Runs the keeper against an exchange that doesn't keep its word. It gives some false answers, and
// lowers its totals after a bust, so it can leave contracts resting that the keeper doesn't count.
// The gateway and the desk follow README.md. Reports are late, but come in order.

import random

import /core/messages {
  Acceptance, Booking, Bust, DealId, Event, Instruction, Leg, Limits, Month, OrderId, Outcome,
  Price, Report, Side,
}
import /core/tonnage { Tonnes }
import /hedge { Keeper }
import ./helpers { expect_refused, may }

// An order as the exchange has it. Unlike the exchange's own figures, these include what's busted.
data UnreliableOrder {
  side: Side,
  placed: Int,
  quantity: Int,
  filled: Int = 0,
  busted: Int = 0,
  has_arrived: Bool = false,
  // The most that it could fill in all, if the exchange's false answers had been true.
  promised: Int? = none,
  // The highest totals that the keeper has been told of.
  reported: Int = 0,
  reported_busted: Int = 0,
}

fn UnreliableOrder.left(self) -> Int { max(@quantity - @filled, 0) }

// Whether something has gone wrong that no report has shown yet.
fn UnreliableOrder.has_hidden_trouble(self) -> Bool {
  if @reported_busted < @busted { return true }
  @promised is some(most) and @reported <= most < @filled + @left()
}

fn sign(side: Side) -> Int {
  if side is :buy { 1 } else { -1 }
}

type UnreliableMarket {
  rng: random.Rng,
  keeper: Keeper,
  target: Int = 0,
  bookings: Int = 0,
  // What was traded by the orders that a person has settled, which have left `orders`.
  settled: Int = 0,
  orders: Map<OrderId, UnreliableOrder> = Map(),
  requests: Deque<Instruction> = Deque(),
  reports: Deque<Report> = Deque(),
}

fn UnreliableMarket.position(self) -> Int {
  @settled + @orders.values().sum(order => sign(order.side) * (order.filled - order.busted))
}

fn UnreliableMarket.might_fill(self, side: Side) -> Int {
  @orders.values().filter(order => order.side == side).sum(order => order.left())
}

fn UnreliableMarket.tell(edit self, event: Event) {
  for sent in @keeper.handle(event) {
    if sent.action is :place {
      @orders[sent.order] = UnreliableOrder {
        side: sent.side,
        placed: sent.quantity,
        quantity: sent.quantity,
      }

      @check_new_order(sent.side)
    }

    // The exchange lowers its totals after a bust, so the gateway takes off those it has heard of.
    quantity = sent.quantity - @orders[sent.order].reported_busted
    @requests.push_back(Instruction { ..sent, quantity })
  }
}

// **No overshoot** and **The desk never trades with itself,** going by what's really resting.
fn UnreliableMarket.check_new_order(self, side: Side) {
  if @orders.any((_, order) => order.has_hidden_trouble()) { return }
  expect @might_fill(side) <= sign(side) * (@target - @position())
  expect @might_fill(side.opposite()) == 0
}

fn UnreliableMarket.send(edit self, order: OrderId, outcome: Outcome) {
  @reports.push_back(Report { order, outcome })
}

// The exchange answers the oldest request.
fn UnreliableMarket.answer(edit self, is_false: Bool) {
  request = @requests.pop_front() else return
  edit order = @orders[request.order]
  outcome = if is_false { order.answer_falsely(request) } else { order.answer(request) }
  @send(request.order, outcome)
}

fn UnreliableOrder.answer(edit self, request: Instruction) -> Outcome {
  if @left() == 0 { return :rejected(request.revision) }
  match request.action {
    :place => @has_arrived = true
    :amend => @quantity = request.quantity + @busted
    :cancel => {
      @quantity = 0
      return :canceled(@filled)
    }
  }

  :accepted(Acceptance { revision: request.revision, total_filled: @filled })
}

// The order is said to be rejected, amended or canceled, but all of it rests.
fn UnreliableOrder.answer_falsely(edit self, request: Instruction) -> Outcome {
  @has_arrived = true
  most = if request.action is :amend { max(request.quantity + @busted, @filled) } else { @filled }
  @promised = min(most, @promised else most)
  match request.action {
    :place => :rejected(0)
    :amend => :accepted(Acceptance { revision: request.revision, total_filled: @filled })
    :cancel => :canceled(@filled)
  }
}

fn UnreliableMarket.pick(edit self, suits: fn(UnreliableOrder) -> Bool) -> OrderId? {
  @rng.choice(@orders.filter((_, order) => suits(order)).keys())
}

fn UnreliableMarket.fill_some(edit self) {
  id = @pick(order => order.has_arrived and order.left() > 0) else return
  @orders[id].filled += @rng.between(1, min(@orders[id].left(), 4))
  @send(id, :filled(@orders[id].filled))
}

fn UnreliableMarket.bust_some(edit self) {
  id = @pick(order => order.busted < order.filled) else return
  @orders[id].busted = @rng.between(@orders[id].busted + 1, @orders[id].filled)
  @send(id, :busted(Bust { total_filled: @orders[id].filled, total_busted: @orders[id].busted }))
}

fn UnreliableMarket.deliver_one(edit self) {
  report = @reports.pop_front() else return
  if report.outcome.total_filled() > @orders[report.order].placed {
    expect_refused(edit @keeper, :report(report), :impossible_fill)
    return
  }

  edit order = @orders[report.order]
  order.reported = max(order.reported, report.outcome.total_filled())
  order.reported_busted = max(order.reported_busted, report.outcome.total_busted())
  was_paused = @keeper.status(may).is_paused
  @tell(:report(report))

  // Traders have no reason to doubt a rejection, so they just end its pause.
  if report.outcome is :rejected(0) and not was_paused { @reprice() }
}

fn UnreliableMarket.drain(edit self) {
  for _ in 0..1000 {
    if @requests.is_empty() and @reports.is_empty() { return }
    @answer(false)
    @deliver_one()
  }

  panic("the keeper and the exchange never went quiet")
}

// A contract is a gram here.
fn UnreliableMarket.book(edit self, grams: Int, contracts: Int) {
  @target -= grams
  @bookings += 1
  leg = Leg { month: may, tonnes: Tonnes.units(grams), contracts }
  @tell(:booking(Booking { id: DealId(@bookings), legs: [leg] }))
}

fn UnreliableMarket.reprice(edit self) {
  price = Price.units(@rng.between(1, 9))
  @tell(:limits(Limits { month: may, sell_price: price, buy_price: price, max_working: 1000 }))
}

// A person has the orders canceled, reports their final totals, and books what's beyond the
// quantity placed. Only then are limits sent again.
fn UnreliableMarket.settle(edit self) {
  for _, edit order in @orders { order.quantity = 0 }
  @drain()
  for id, order in copy @orders {
    total = min(order.filled, order.placed)
    bust = Bust { total_filled: total, total_busted: min(order.busted, total) }
    @tell(:report(Report { order: id, outcome: :canceled(total) }))
    @tell(:report(Report { order: id, outcome: :busted(bust) }))
    beyond = order.filled - max(total, order.busted)
    if beyond > 0 { @book(0, sign(order.side) * beyond) }
  }

  @drain()
  expect @keeper.open_orders().is_empty()
  @settled = @position()
  @orders.clear()
  expect @keeper.status(may).hedged == @settled
  @reprice()
}

fn UnreliableMarket.step(edit self) {
  is_paused = @keeper.status(may).is_paused
  match @rng.below(24) {
    0..=1 => @book(@rng.between(-15, 15), 0)
    2..=3 => if not is_paused { @reprice() }
    4 => if is_paused { @settle() }
    5..=8 => @fill_some()
    9 => @bust_some()
    10..=13 => @answer(@rng.chance(0.1))
    else => @deliver_one()
  }
}

test "no order adds to uncounted contracts once there's a sign of them, and the hedge recovers" (
  seed: u64,
) {
  var market = UnreliableMarket { rng: random.new(seed), keeper: Keeper.new(Tonnes.units(1)) }
  market.reprice()
  for _ in 0..1000 { market.step() }

  // From here on nothing new goes wrong, and whatever is resting fills.
  for _ in 0..1000 {
    market.drain()
    if market.keeper.status(may).is_paused { market.settle() }
    if market.orders.all((_, order) => order.left() == 0) { break }
    market.fill_some()
  }

  expect market.position() == market.target and market.keeper.status(may).hedged == market.target
  expect market.might_fill(:buy) == 0 and market.might_fill(:sell) == 0
}
