// Runs the keeper against an exchange that keeps its word. Instructions wait in a queue while fills
// go on, and reports come back in any order, some of them twice.

import random

import /core/messages {
  Acceptance, Booking, Bust, Deal, DealId, Event, Instruction, Leg, Limits, Month, OrderId, Outcome,
  Price, Report, Side,
}
import /core/tonnage { Tonnes }
import /hedge { Keeper }

const contract_grams = 136_077_711
const months = [Month(202705), Month(202707)]

// An order as the exchange has it. It's here from when it's sent, but can't fill until it arrives.
data HonestOrder {
  month: Month,
  side: Side,
  quantity: Int,
  price: Price,
  filled: Int = 0,
  // The part of `filled` that has been annulled.
  busted: Int = 0,
  has_arrived: Bool = false,
  is_dead: Bool = false,
  // The highest totals that the keeper has been told of.
  reported: Int = 0,
  reported_busted: Int = 0,
}

fn HonestOrder.left(self) -> Int {
  if @is_dead { 0 } else { max(@quantity - @filled, 0) }
}

fn HonestOrder.sign(self) -> Int {
  if @side is :buy { 1 } else { -1 }
}

type HonestMarket {
  rng: random.Rng,
  keeper: Keeper,
  deals: List<Deal> = [],
  bookings: List<Booking> = [],
  limits: Map<Month, Limits> = Map(),
  orders: Map<OrderId, HonestOrder> = Map(),
  requests: Deque<Instruction> = Deque(),
  reports: List<Report> = [],
  journal: List<(Event, List<Instruction>)> = [],
}

fn new_keeper() -> Keeper { Keeper.new(Tonnes.units(contract_grams)) }

fn HonestMarket.legs(self, month: Month) -> List<Leg> {
  @bookings.flat_map(booking => booking.legs).filter(leg => leg.month == month)
}

fn HonestMarket.grams(self, month: Month) -> Int {
  @deals.filter(deal => deal.month == month).sum(deal => deal.tonnes.units)
    + @legs(month).sum(leg => leg.tonnes.units)
}

fn HonestMarket.booked(self, month: Month) -> Int { @legs(month).sum(leg => leg.contracts) }

fn HonestMarket.target(self, month: Month) -> Int { -(@grams(month) / contract_grams) }

fn HonestMarket.total(self, month: Month, of: fn(HonestOrder) -> Int) -> Int {
  @orders.values().filter(order => order.month == month).sum(order => of(order))
}

// What's really held, but for busts that the keeper hasn't heard of, since nothing warns it of
// those. Whenever the exchange is quiet, there are none.
fn HonestMarket.position(self, month: Month) -> Int {
  @booked(month) + @total(month, order => order.sign() * (order.filled - order.reported_busted))
}

fn HonestMarket.might_fill(self, month: Month, side: Side) -> Int {
  @total(month, order => if order.side == side { order.left() } else { 0 })
}

// The position going only by the reports that have reached the keeper.
fn HonestMarket.reported_position(self, month: Month) -> Int {
  @booked(month) + @total(month, order => order.sign() * (order.reported - order.reported_busted))
}

fn HonestMarket.is_close_enough(self, month: Month) -> Bool {
  tolerance = @limits.get(month)?.tolerance else 0
  @target(month) - tolerance <= @reported_position(month) <= @target(month) + tolerance
}

// What ought to be on order, going by what has really traded. A month that's close enough may have
// less.
fn HonestMarket.allowed(self, month: Month, side: Side) -> Int {
  limits = @limits.get(month) else return 0
  short = @target(month) - @position(month)
  match side {
    :buy => if limits.buy_price is none { 0 } else { short.clamp(0, limits.max_working) }
    :sell => if limits.sell_price is none { 0 } else { (-short).clamp(0, limits.max_working) }
  }
}

// Gives the keeper an event, checks what it says, and sends its instructions.
fn HonestMarket.tell(edit self, event: Event) {
  instructions = @keeper.handle(event)
  @journal.push((event, copy instructions))
  expect instructions.map(sent => sent.order).is_sorted()
  expect instructions.filter(sent => sent.action is :place).map(sent => sent.month).is_sorted()
  for instruction in instructions {
    @check(instruction)
    @requests.push_back(instruction)
  }

  for month in months {
    status = @keeper.status(month)
    expect status.target == @target(month)
    expect status.carried.units == @grams(month) % contract_grams
    expect status.booked == @booked(month)
    expect status.hedged == @reported_position(month)
    expect status.selling >= @might_fill(month, :sell) and status.buying >= @might_fill(month, :buy)
    expect status.hedged - status.selling <= @position(month) <= status.hedged + status.buying
    expect @might_fill(month, :sell) == 0 or @might_fill(month, :buy) == 0
  }
}

fn HonestMarket.check(edit self, instruction: Instruction) {
  Instruction { action, order, month, side, quantity, price, .. } = instruction
  limits = @limits[month]
  if action is not :cancel {
    expect price == if side is :buy { limits.buy_price } else { limits.sell_price }
  }

  if action is :place {
    expect quantity > 0 and not @orders.has(order)
    expect not @is_close_enough(month)
    @orders[order] = HonestOrder { month, side, quantity, price }
    exposed = @might_fill(month, side)
    expect exposed <= limits.max_working
    expect if side is :buy {
      @position(month) + exposed <= @target(month)
    } else {
      @position(month) - exposed >= @target(month)
    }
  } else {
    known = @orders[order]
    expect known.month == month and known.side == side and 0 < quantity <= known.quantity
    expect not @requests.any(other => other.order == order)
  }
}

fn HonestMarket.send(edit self, order: OrderId, outcome: Outcome) {
  @reports.push(Report { order, outcome })
}

// The exchange answers the oldest request.
fn HonestMarket.answer(edit self, rejects: Bool) {
  request = @requests.pop_front() else return
  var order = @orders[request.order]
  is_rejected = rejects or order.left() == 0
  if is_rejected {
    if request.action is :place { order.is_dead = true }
  } else {
    match request.action {
      :place => order.has_arrived = true
      :amend => order = HonestOrder { ..order, quantity: request.quantity, price: request.price }
      :cancel => order.is_dead = true
    }
  }

  @orders[request.order] = order
  if is_rejected { return @send(request.order, :rejected(request.revision)) }

  // Some exchanges answer an amendment that fills have overtaken by canceling the order.
  if order.left() == 0 { @send(request.order, :canceled(order.filled)) }
  if order.left() > 0 or @rng.chance(0.5) {
    acceptance = Acceptance { revision: request.revision, total_filled: order.filled }
    @send(request.order, :accepted(acceptance))
  }
}

fn HonestMarket.pick_resting(edit self) -> OrderId? {
  resting = @orders.filter((_, order) => order.has_arrived and order.left() > 0).keys()
  @rng.choice(resting)
}

fn HonestMarket.fill_some(edit self) {
  id = @pick_resting() else return
  @orders[id].filled += @rng.between(1, @orders[id].left())
  @send(id, :filled(@orders[id].filled))
}

fn HonestMarket.expire_one(edit self) {
  id = @pick_resting() else return
  @orders[id].is_dead = true
  @send(id, :canceled(@orders[id].filled))
}

// The exchange annuls some of any order's fills, even if that order has ended.
fn HonestMarket.bust_some(edit self) {
  id = @rng.choice(@orders.filter((_, order) => order.busted < order.filled).keys()) else return
  @orders[id].busted = @rng.between(@orders[id].busted + 1, @orders[id].filled)
  @send(id, :busted(Bust { total_filled: @orders[id].filled, total_busted: @orders[id].busted }))
}

// The gateway asks how much of an order has filled, even if that order hasn't arrived yet.
fn HonestMarket.ask_about_one(edit self) {
  listed = @rng.choice(@keeper.open_orders()) else return
  @send(listed.order, :filled(@orders[listed.order].filled))
}

fn HonestMarket.deliver_one(edit self) {
  if @reports.is_empty() { return }
  at = @rng.below(@reports.size)
  report = if @rng.chance(0.2) { @reports[at] } else { @reports.swap_remove(at) }
  total = match report.outcome {
    :accepted(Acceptance { total_filled, .. }) => total_filled
    :filled(total_filled) | :canceled(total_filled) => total_filled
    :busted(bust) => bust.total_filled
    :rejected(_) => 0
  }

  @orders[report.order].reported = max(@orders[report.order].reported, total)
  if report.outcome is :busted(bust) {
    edit order = @orders[report.order]
    order.reported_busted = max(order.reported_busted, bust.total_busted)
  }

  month = @orders[report.order].month
  was_paused = @keeper.status(month).is_paused
  listed = @keeper.open_orders().filter(open => open.order == report.order)
  @tell(:report(report))
  if was_paused or not @keeper.status(month).is_paused { return }

  // This exchange keeps its word, so a total is never the reason.
  expect listed.size == 1
  expect match report.outcome {
    :rejected(revision) => revision == 0
    :canceled(_) => total < listed[0].terms.quantity
    :busted(_) => listed[0].stage is :amending(_)
    :accepted(_) | :filled(_) => false
  }
}

fn HonestMarket.pick_month(edit self) -> Month { months[@rng.below(months.size)] }

fn HonestMarket.pick_price(edit self) -> Price? {
  if @rng.chance(0.1) { none } else { Price.units(@rng.between(1, 3)) }
}

fn HonestMarket.set_limits(edit self, limits: Limits) {
  @limits[limits.month] = limits
  @tell(:limits(limits))
}

fn HonestMarket.next_id(self) -> DealId { DealId(@deals.size + @bookings.size) }

fn HonestMarket.pick_tonnes(edit self) -> Tonnes {
  Tonnes.units(@rng.between(-10 * contract_grams, 10 * contract_grams))
}

fn HonestMarket.book_some(edit self) {
  var legs = List<Leg>()
  for month in months {
    tonnes = if @rng.chance(0.3) { 0 } else { @pick_tonnes() }
    contracts = if @rng.chance(0.3) { 0 } else { @rng.between(-10, 10) }
    legs.push(Leg { month, tonnes, contracts })
  }

  @rng.shuffle(edit legs)
  legs.truncate(@rng.between(1, legs.size))
  booking = Booking { id: @next_id(), legs }
  @bookings.push(booking)
  @tell(:booking(booking))
}

fn HonestMarket.step(edit self) {
  match @rng.below(47) {
    0..=4 => {
      tonnes = @pick_tonnes()
      deal = Deal { id: @next_id(), month: @pick_month(), tonnes }
      @deals.push(deal)
      @tell(:deal(deal))
    }
    5 => if @rng.choice(@deals) is some(deal) { @tell(:deal(deal)) }
    6..=8 => {
      month = @pick_month()
      sell_price = @pick_price()
      buy_price = @pick_price()
      tolerance = if @rng.chance(0.5) { 0 } else { @rng.between(1, 8) }
      @set_limits(Limits { month, sell_price, buy_price, max_working: @rng.below(30), tolerance })
    }
    9 => @expire_one()
    10..=14 => @fill_some()
    15..=24 => @answer(@rng.chance(0.15))
    25..=26 => @ask_about_one()
    27..=28 => @book_some()
    29 => if @rng.choice(@bookings) is some(booking) {
      @tell(:booking(Booking { ..booking, legs: booking.legs.reversed() }))
    }
    30 => @bust_some()
    else => @deliver_one()
  }
}

// Runs until every message has been dealt with, which also shows that they don't go on forever.
fn HonestMarket.drain(edit self) {
  for _ in 0..1000 {
    if @requests.is_empty() and @reports.is_empty() { return }
    @answer(false)
    @deliver_one()
  }

  panic("the keeper and the exchange never went quiet")
}

fn busy_market(seed: u64) -> HonestMarket {
  var market = HonestMarket { rng: random.new(seed), keeper: new_keeper() }
  for _ in 0..300 { market.step() }
  market.drain()
  for month in months {
    market.set_limits(Limits { month, sell_price: 1050, buy_price: 1040, max_working: 10_000 })
  }

  market.drain()
  market
}

test "every rule holds while messages cross, and the hedge ends on target" (seed: u64) {
  var market = busy_market(seed)
  for open in market.keeper.open_orders() {
    expect open.terms.price == if open.side is :buy { 1040 } else { 1050 }
  }

  // What's on order is exactly what's missing, so filling it calls for no other order.
  orders_placed = market.orders.size
  while market.pick_resting() is not none {
    market.fill_some()
    market.drain()
  }

  expect market.orders.size == orders_placed and market.keeper.open_orders().is_empty()
  for month in months { expect market.position(month) == market.target(month) }
}

test "under a tolerance and a small cap, the hedge ends close enough" (seed: u64) {
  var market = busy_market(seed)
  for limits in market.limits.values() {
    market.set_limits(Limits { ..limits, max_working: 5, tolerance: market.rng.between(1, 8) })
  }

  market.drain()
  while market.pick_resting() is not none {
    market.fill_some()
    market.drain()
  }

  for month in months { expect market.is_close_enough(month) }
}

test "replaying the events rebuilds the keeper, and repeating any but limits does nothing" (
  seed: u64,
) {
  market = busy_market(seed)
  var rebuilt = new_keeper()
  for (event, instructions) in market.journal {
    expect rebuilt.handle(event) == instructions
    if event is not :limits(_) { expect rebuilt.handle(event) == [] }
  }

  expect rebuilt == market.keeper
}

// Once every message has been dealt with, the keeper knows just what's resting on the exchange.
fn HonestMarket.check_when_quiet(self) {
  expect @orders.all((_, order) => order.reported_busted == order.busted)
  open = @keeper.open_orders()
  resting = @orders.filter((_, order) => order.left() > 0)
  expect open.map(listed => listed.order) == resting.keys()
  for listed in open {
    HonestOrder { month, side, quantity, price, filled, .. } = resting[listed.order]
    expect listed.month == month and listed.side == side and listed.filled == filled
    expect listed.terms.quantity == quantity and listed.terms.price == price
    expect listed.stage is :working | :amend_rejected | :cancel_rejected
  }

  for month in months {
    stuck = open
      .filter(listed => listed.month == month and listed.stage is :cancel_rejected)
      .sum(listed => resting[listed.order].left())
    for side in Side.all {
      expect @might_fill(month, side) <= max(@allowed(month, side), stuck)
    }
  }
}

test "whenever the exchange goes quiet, what's resting on it is what should be" (seed: u64) {
  var market = HonestMarket { rng: random.new(seed), keeper: new_keeper() }
  for _ in 0..15 {
    for _ in 0..20 { market.step() }
    market.drain()
    market.check_when_quiet()
    if market.rng.chance(0.5) { continue }

    // Sending the same limits ends any pause and retries the cancels, so nothing is in the way.
    for limits in market.limits.values() { market.set_limits(limits) }
    market.drain()
    market.check_when_quiet()
    for month in months {
      if market.is_close_enough(month) { continue }
      for side in Side.all {
        expect market.might_fill(month, side) == market.allowed(month, side)
      }
    }
  }
}

fn mirrored(event: Event) -> Event {
  match event {
    :deal(deal) => :deal(Deal { ..deal, tonnes: -deal.tonnes })
    :limits(limits) =>
      :limits(Limits { ..limits, sell_price: limits.buy_price, buy_price: limits.sell_price })
    :report(_) => event
    :booking(booking) => {
      legs = booking.legs.map(leg => Leg { ..leg, tonnes: -leg.tonnes, contracts: -leg.contracts })
      :booking(Booking { ..booking, legs })
    }
  }
}

test "buying is the mirror image of selling" (seed: u64) {
  var mirror = new_keeper()
  for (event, instructions) in busy_market(seed).journal {
    expect mirror.handle(mirrored(event))
      == instructions.map(sent => Instruction { ..sent, side: sent.side.opposite() })
  }
}
