// Keeps futures orders matched to an exporter's physical position in soybeans.

// A panic would end the gateway's process.
must only panic explicitly

import ./core/book { Book }
import ./core/messages { Deal, DealId, Event, Month, Refusal, Status, is_valid_month }
import ./core/tonnage { ContractSize, Tonnes }

// The hedge in one futures product, for all of its delivery months.
pub type Keeper {
  contract_size: ContractSize,
  books: Map<Month, Book> = Map(),
  deals: Map<DealId, Deal> = Map(),
}

// Returns a keeper with no position and no limits.
export fn Keeper.new(contract_size: Tonnes) -> Keeper fails Refusal {
  Keeper { contract_size: ContractSize.of(contract_size) else fail :bad_contract_size }
}

// Records an event.
export fn Keeper.handle(edit self, event: Event) fails Refusal {
  match event {
    :deal(deal) => @record_deal(deal)
  }
}

// Returns where a month stands. One that no event has named has nothing in it.
export fn Keeper.status(self, month: Month) -> Status {
  book = @books.get(month) else return Book.new().status(@contract_size)
  book.status(@contract_size)
}

fn Keeper.record_deal(edit self, deal: Deal) fails Refusal {
  if not is_valid_month(deal.month) { fail :bad_month }
  if @deals.get(deal.id) is some(known) {
    if known != deal { fail :deal_id_reused }
    return
  }

  @books.get_or_insert(deal.month, Book.new()).add_tonnes(deal.tonnes)
  @deals[deal.id] = deal
}

// Returns a sentence for a log or an alert.
export fn explain(refusal: Refusal) -> Text { "{refusal}" }
