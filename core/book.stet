// One delivery month's position.

must only panic explicitly

import ./messages { Refusal, Status }
import ./tonnage { ContractSize, NetTonnes, Tonnes }

pub type Book { pub readonly physical: NetTonnes = 0 }

pub fn Book.new() -> Book { Book {} }

pub fn Book.add_tonnes(edit self, tonnes: Tonnes) fails Refusal {
  sum = @physical.checked_add(tonnes) else fail :position_too_large
  @physical = NetTonnes.of(sum) else fail :position_too_large
}

pub fn Book.status(self, contract_size: ContractSize) -> Status {
  cover = tonnage.cover(@physical, contract_size)
  Status { physical: @physical, carried: cover.carried, target: cover.target }
}
