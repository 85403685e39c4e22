// Converts physical tonnage into whole futures contracts.

must only panic explicitly

// Metric tonnes, to the gram. That's exact for a contract of 5,000 bushels, which is 136.077711 t.
pub type Tonnes = Decimal(6)

// These ranges only keep the arithmetic within 64 bits. The world grows under a billion tonnes a
// year.
pub type NetTonnes = Tonnes where -1_000_000_000_000 <= it <= 1_000_000_000_000
pub type ContractSize = Tonnes where 0 < it <= 1_000_000_000_000

// A futures position in contracts, which is negative when it's short.
pub type NetContracts = Int where -1_000_000_000_000_000_000 <= it <= 1_000_000_000_000_000_000

// A physical position, as the futures position that offsets it and the tonnage that's left over.
pub data Cover { target: NetContracts, carried: Tonnes }

// Returns none if the sum is out of range.
pub fn add(physical: NetTonnes, tonnes: Tonnes) -> NetTonnes? {
  NetTonnes.of(try physical.checked_add(tonnes))
}

// The same for contracts.
pub fn add_contracts(position: NetContracts, contracts: Int) -> NetContracts? {
  NetContracts.of(try position.checked_add(contracts))
}

// `physical` is positive when the exporter has bought more than it has sold.
pub fn cover(physical: NetTonnes, contract_size: ContractSize) -> Cover {
  // **No tonnage is lost.**
  claim physical.units == -result.target * contract_size.units + result.carried.units
  claim -contract_size < result.carried < contract_size

  // The target is never larger than the beans, so it's never a bet of its own.
  claim if physical >= 0 {
    0 <= result.carried <= physical
  } else {
    physical <= result.carried <= 0
  }

  Cover {
    target: -(physical.units / contract_size.units),
    carried: Tonnes.units(physical.units % contract_size.units),
  }
}
