// The second half of `Keeper.handle`, which brings a month's orders in line with its position.

part of hedge

fn Keeper.rebalance(edit self, month: Month) -> List<Instruction> {
  require @books.has(month)

  claim @has_only_sent(old self, result)
  claim has_rising_order_ids(result) and places_earliest_first(result)
  claim every sent in result { sent.month == month }
  claim @books.get(month) is some(book) and is_rebalanced((old @books)[month], book)
  claim every other: Month {
    other == month or identical(@books.get(other), (old @books).get(other))
  }

  spec before = @books[month]
  edit book = @books[month]
  var instructions = book.revise_orders()
  spec revised = book
  if book.place_order(OrderId(@order_months.size + 1)) is some(placement) {
    @order_months.push(month)
    instructions.push(placement)
  }

  // A new order leaves the others as they were revised.
  spec after = @books[month]
  prove every id, order in revised.live { after.live.get(id) == order }
  prove has_rising_order_ids(instructions)
  prove has_revised_all(before, after)
  prove spares_what_is_needed(before, after)
  prove has_only_sent(before, instructions, after)
  proof one_month_has_only_sent(old self, self, month, instructions)

  instructions
}

// New orders are numbered earliest month first, and instructions come lowest order number first.
fn Keeper.rebalance_all(edit self, months: [Month]) -> List<Instruction> {
  proved require every month in months { @books.has(month) }
  proved require every j in 0..months.size {
    every i in 0..j { months[i] != months[j] }
  }

  claim @has_only_sent(old self, result)
  claim has_rising_order_ids(result) and places_earliest_first(result)
  claim @has_rebalanced(old self, months)

  in_turn = months.sorted()
  prove every j in 0..in_turn.size {
    every i in 0..j { in_turn[i] < in_turn[j] }
  }

  var instructions = List<Instruction>()
  for at, month in in_turn {
    invariant @has_only_sent(old self, instructions)
    invariant @has_rebalanced(old self, in_turn[..at])
    invariant places_earliest_first(instructions)
    invariant every j in 0..instructions.size {
      every i in 0..j { instructions[i].order != instructions[j].order }
    }

    spec before = self
    more = @rebalance(month)
    proof months_send_in_turn(old self, before, self, month, instructions, more)
    instructions.append(more)
  }

  instructions.sort_by(sent => sent.order)
  instructions
}
