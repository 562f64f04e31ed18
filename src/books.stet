// Where the collected cash is, for one rider or for several.
import ./money { Amount }

pub data Books {
  collected: Amount = 0,
  confirmed: Amount = 0,
  awaiting: Amount = 0,  // Deposited at a hub, and not yet counted.
  written_off: Amount = 0,
  held: Amount = 0,
}

pub spec fn Books.is_balanced(self) -> Bool {
  @collected == @confirmed + @awaiting + @written_off + @held
}
