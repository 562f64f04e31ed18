// Where the collected cash is, for one rider or for several.
import ./money { Amount }

pub data Books {
  collected: Amount = 0,
  confirmed: Amount = 0,
  awaiting: Amount = 0,  // Deposited at a hub, and not yet counted.
  written_off: Amount = 0,
  held: Amount = 0,
}

pub spec fn Books.is_balanced(self) -> Bool {
  @collected == @confirmed + @awaiting + @written_off + @held
}

pub fn Books.total(parts: [Books]) -> Books {
  claim if every part in parts { part.is_balanced() } { result.is_balanced() }

  Books {
    collected: parts.sum(part => part.collected),
    confirmed: parts.sum(part => part.confirmed),
    awaiting: parts.sum(part => part.awaiting),
    written_off: parts.sum(part => part.written_off),
    held: parts.sum(part => part.held),
  }
}
