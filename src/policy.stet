// The company's ladder of trust levels. A rider climbs it with credit, which is cash that was
// handed in on time.
import ./money { Amount }

pub type Deadline = Duration where it > 0s

pub data Level {
  name: Text,
  ceiling: Amount,     // The most that a rider may carry, in cash, debts and undelivered parcels.
  deadline: Deadline,  // How long a rider may keep cash after collecting it.
  credit_needed: Amount,
  // A count that's short by no more than this costs no credit, and a rider whose deposit leaves no
  // more than this may keep it for a week.
  tolerance: Amount = 0,
}

// The levels, lowest first.
pub type Policy { pub readonly levels: List<Level> }
  claim is_ladder(@levels)

pub spec fn is_ladder(levels: [Level]) -> Bool {
  levels.size > 0 and levels[0].credit_needed == 0 and every high in 0..levels.size {
    every low in 0..high {
      levels[low].credit_needed < levels[high].credit_needed
        and levels[low].ceiling <= levels[high].ceiling
        and levels[low].tolerance <= levels[high].tolerance
    }
  }
}

pub type PolicyError =
  | no_levels
  | first_needs_credit
  | repeated_name(Text)
  | credit_not_rising(Text)
  | ceiling_falls(Text)
  | tolerance_falls(Text)

pub PolicyError is Shown {
  fn text(self) -> Text {
    match self {
      :no_levels => "there has to be at least one level"
      :first_needs_credit => "new riders start at the first level, so it can't need any credit"
      :repeated_name(name) => "two levels are named {name}"
      :credit_not_rising(name) => "{name} has to need more credit than the levels before it"
      :ceiling_falls(name) => "{name} has a lower ceiling than a level before it"
      :tolerance_falls(name) => "{name} has a lower tolerance than a level before it"
    }
  }
}

pub fn Policy.new(levels: [Level]) -> Policy fails PolicyError {
  claim succeeds == (is_ladder(levels) and levels.all_distinct(level => level.name))
  claim if succeeds { result.levels == levels }

  first = levels.first() else fail PolicyError.no_levels
  if first.credit_needed != 0 { fail PolicyError.first_needs_credit }
  for rank, level in levels {
    below = levels[..rank]
    if below.any(lower => lower.name == level.name) { fail PolicyError.repeated_name(level.name) }
    if below.any(lower => lower.credit_needed >= level.credit_needed) {
      fail PolicyError.credit_not_rising(level.name)
    }

    // Otherwise losing a level could raise a rider's ceiling.
    if below.any(lower => lower.ceiling > level.ceiling) {
      fail PolicyError.ceiling_falls(level.name)
    }

    if below.any(lower => lower.tolerance > level.tolerance) {
      fail PolicyError.tolerance_falls(level.name)
    }
  }

  Policy { levels }
}

// Returns the position of the highest level that this much credit reaches.
pub fn Policy.rank(self, credit: Amount) -> Size {
  claim result < @levels.size
  claim every rank, level in @levels { (rank <= result) == (level.credit_needed <= credit) }

  @levels.find_last_where(level => level.credit_needed <= credit)
    else panic("the first level needs no credit")
}

pub fn Policy.level(self, credit: Amount) -> read Level { @levels[@rank(credit)] }

pub spec fn Policy.start_below(self, credit: Amount) -> Amount {
  rank = @rank(credit)
  if rank == 0 { 0 } else { @levels[rank - 1].credit_needed }
}

// Returns the credit that's left after losing a level, which is the start of the level below.
pub fn Policy.demoted(self, credit: Amount) -> Amount {
  claim result == @start_below(credit) and result <= credit
  claim @rank(result) == max(@rank(credit) - 1, 0)

  @levels[max(@rank(credit) - 1, 0)].credit_needed
}
