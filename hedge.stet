// Keeps futures orders matched to an exporter's physical position in soybeans.
//
// This file has the exports and what's claimed of them. Their workings are in keeper/.

// A panic would end the gateway's process.
must only panic explicitly

part keeper/rebalance, keeper/record, keeper/terms, proofs/hedge

import ./core/book { Book }
import ./core/messages {
  Acceptance, Action, Booking, Deal, DealId, Event, Instruction, Leg, Limits, Month, OpenOrder,
  OrderId, Outcome, Refusal, Report, Stage, Status, is_valid_month,
}
import ./core/order { Order, out_of_revisions }
import ./core/rules {
  contracts_in, deal_id_of, deal_in, follows, grams_in, has_added, has_no_excess,
  has_no_stray_order, has_rising_order_ids, has_ordered_enough, has_revised_all, has_only_sent,
  has_settled, is_in_step, is_rebalanced, is_safe, leg_for, leg_in, leg_of, limits_for,
  names_a_month_twice, open_on, outcome_for, places_earliest_first, rejects_accepted_order,
  spares_what_is_needed, stage_after, starts_pause, traded_by,
}
import ./core/tonnage { ContractSize, Tonnes }

// The hedge in one futures product, for all of its delivery months.
pub type Keeper {
  contract_size: ContractSize,
  books: Map<Month, Book> = Map(),
  // A deal is just a booking of one leg with no contracts, but deals have their own table for
  // speed. Giving each a map of legs would take about three times as long, and five times the
  // memory.
  deals: Map<DealId, Deal> = Map(),
  // Each booking's legs. One that's the same as a deal is kept as that deal instead.
  bookings: Map<DealId, Map<Month, Leg>> = Map(),
  // The month of each order that has been placed. Order 1 is first.
  order_months: List<Month> = [],
}
  // **No tonnage is lost.**
  claim every month: Month {
    grams_in(@deals, @bookings, month)
      == if @books.get(month) is some(book) { book.physical.units } else { 0 }
  }
  // **Each fill counts once,** and so does each contract that's booked.
  claim every month: Month {
    contracts_in(@bookings, month) == (@books.get(month)?.booked else 0)
  }
  // An id stands for one thing, which can only be kept in one way.
  claim every id, legs in @bookings {
    not @deals.has(id) and (legs.size > 1 or legs.any((_, leg) => leg.contracts != 0))
  }
  claim every month, book in @books { book.month == month and book.contract_size == @contract_size }
  claim every _, book in @books { Int(book.last_id) <= @order_months.size }
  claim every month, book in @books {
    every id: OrderId { (book.order(id) is not none) == (@month_of(id) == month) }
  }
  claim every month in @order_months { @books.has(month) }
  claim every id, deal in @deals { deal.id == id and @books.has(deal.month) }
  claim every _, legs in @bookings {
    every month, _ in legs { @books.has(month) }
  }

// Returns a keeper with no position and no limits.
export fn Keeper.new(contract_size: Tonnes) -> Keeper fails Refusal {
  claim fails == not 0 < contract_size <= 1_000_000_000_000
  claim if succeeds {
    result.contract_size == contract_size and result.books.is_empty()
  }

  claim never panics

  Keeper { contract_size: ContractSize.of(contract_size) else fail :bad_contract_size }
}

// Records an event, and returns the instructions that it calls for. Send each of them once, in
// order. They count as sent from now on.
export fn Keeper.handle(edit self, event: Event) -> List<Instruction> fails Refusal {
  // **No overshoot** and **Traders set the limits.** A month that's close enough places nothing.
  claim if succeeds {
    every instruction in result {
      @books.get(instruction.month) is some(book) and is_safe(instruction, book)
    }
  }

  // **Each fill counts once** and **Live until confirmed.** No order is ever forgotten.
  claim if succeeds {
    every id: OrderId {
      if (old self).order(id) is some(before) {
        @order(id) is some(after) and follows(before, outcome_for(id, event), after)
      }
    }
  }

  // The keeper never quietly goes on relying on an order that the exchange says is dead.
  claim if succeeds and event is :report(report) and report.outcome is :canceled(_) | :rejected(0) {
    @order(report.order) is some(order) and order.filled == order.quantity
  }

  // **The first answer stands.**
  claim if succeeds { @bars_second_answers(old self, event) }

  // An order is new exactly when the gateway is told to place it, so no id is used twice.
  claim if succeeds {
    every id: OrderId {
      ((old self).order(id) is none and @order(id) is not none)
        == result.any(sent => sent.action is :place and sent.order == id)
    }
  }

  // Each answer is matched to its request, and the gateway is told of each new request.
  claim if succeeds {
    every id: OrderId {
      if (old self).order(id) is some(before) and @order(id) is some(after) {
        is_in_step(
          before,
          (old self).stage_once_heard(id, before, event),
          result.any(sent => sent.order == id),
          after,
        )
      }
    }
  }

  claim if succeeds {
    has_rising_order_ids(result) and places_earliest_first(result)
  }

  // **No tonnage is lost** and **An event counts whole or not at all.** Each deal or booking is
  // kept once, and its id stands for all of its legs, for good.
  claim if succeeds { @keeps_legs(old self, event) }

  // Each leg moves its month by just its amounts, unless it's a repeat.
  claim if succeeds { @adds_legs(old self, event) }

  claim @contract_size == old @contract_size

  // Only traders change the limits, and a month has no prices until they do.
  claim if succeeds {
    every month: Month {
      @limits(month) == (limits_for(month, event) else (old self).limits(month))
    }
  }

  // **Stop when in doubt.** A month also pauses when the exchange cuts an order short. It stays
  // paused until its limits are sent.
  claim if succeeds {
    every month: Month {
      @is_paused(month) == (old self).is_paused_after(month, event)
    }
  }

  claim if succeeds {
    every sent in result { sent.action is not :place or not @is_paused(sent.month) }
  }

  // **The hedge keeps up,** in each month that the event changed.
  claim every month, book in @books {
    identical(some(book), (old @books).get(month))
      or (has_ordered_enough(book) and has_no_stray_order(book) and has_no_excess(book))
  }

  // Orders are amended or canceled just as far as they have to be, going by the whole event. A
  // month that it isn't about is left alone.
  claim if succeeds {
    heard = (old self).once_heard(event)
    every month: Month {
      if (old self).is_about(event, month) {
        heard.books.get(month) is some(before)
          and @books.get(month) is some(book)
          and is_rebalanced(before, book)
      } else {
        identical(@books.get(month), (old @books).get(month))
      }
    }
  }

  // An event is only refused for the reason that's given, and then changes nothing.
  claim fails == ((old self).refusal_for(event) is not none)
  claim if fails Refusal(reason) { reason == (old self).refusal_for(event) }
  claim if fails { identical(self, old self) }

  // No event ends the gateway's process, short of an order's 2^63rd request.
  claim never panics except [out_of_revisions]

  match @record(event) {
    :one(month) => @rebalance(month)
    :several(months) => @rebalance_all(months)
  }
}

// Returns why a call was refused, as a sentence for a log or an alert.
export fn explain(refusal: Refusal) -> Text { "{refusal}" }

// Returns where a month stands. One that no event has named has nothing in it.
export fn Keeper.status(self, month: Month) -> Status {
  // **No tonnage is lost.**
  claim result.physical.units == grams_in(@deals, @bookings, month)
  claim result.physical.units == -result.target * @contract_size.units + result.carried.units
  claim -@contract_size < result.carried < @contract_size

  // The target is never larger than the beans.
  claim min(result.physical, 0) <= result.carried <= max(result.physical, 0)

  // **Each fill counts once,** and so does each bust and each contract that's booked.
  claim result.booked == contracts_in(@bookings, month)
  claim if @books.get(month) is some(book) {
    result.hedged == result.booked + traded_by(book.live) + traded_by(book.closed)
      and result.hedged == book.hedged
      and result.target == book.target()
      and result.selling == open_on(book.live, :sell)
      and result.buying == open_on(book.live, :buy)
      and result.is_paused == book.is_paused
  } else {
    result.hedged == 0 and result.selling == 0 and result.buying == 0 and not result.is_paused
  }

  claim never panics

  book = @books.get(month) else return Book.new(month, @contract_size).status()
  book.status()
}

// Returns each month that has beans, futures, an open order or a pause, earliest first. Check each
// one's status, since a month that has no limits is never hedged.
export fn Keeper.months(self) -> List<Month> {
  // **No month is hidden.**
  claim every month: Month { result.has(month) == @has_anything_in(month) }
  claim every j in 0..result.size {
    every i in 0..j { result[i] < result[j] }
  }

  claim never panics

  var months = List<Month>()
  for month, book in @books {
    invariant every other: Month {
      months.has(other) == (@has_anything_in(other) and not _rest.has(other))
    }

    invariant every j in 0..months.size {
      every i in 0..j { months[i] != months[j] }
    }

    if not book.is_clear() { months.push(month) }
  }

  months.sort()
  months
}

// Returns the orders that might still fill, oldest first. The keeper has no clock, so use this to
// find the requests that have gone unanswered, and to check against the exchange after a break.
export fn Keeper.open_orders(self) -> List<OpenOrder> {
  claim every listed in result { @is_open(listed) }
  claim every _, book in @books {
    every id, _ in book.live { result.any(listed => listed.order == id) }
  }

  claim every j in 0..result.size {
    every i in 0..j { result[i].order <= result[j].order }
  }

  claim result.size == @books.values().sum(book => book.live.size)

  claim never panics

  var orders = List<OpenOrder>()
  for month, book in @books {
    for id, order in book.live { orders.push(order.describe(id, month)) }
  }

  orders.sort_by(open => open.order)
  orders
}
