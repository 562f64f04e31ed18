// What several modules' tests share.
import ./policy { Level, Policy }

pub fn three_levels() -> List<Level> {
  [
    Level { name: "new", ceiling: 100, deadline: 4h, credit_needed: 0 },
    Level { name: "steady", ceiling: 200, deadline: 8h, credit_needed: 100 },
    Level { name: "trusted", ceiling: 400, deadline: 24h, credit_needed: 300 },
  ]
}

pub fn ladder() -> Policy {
  Policy.new(three_levels()) catch _ { panic("these levels rise") }
}

pub fn hour(count: Int) -> Moment { Moment.epoch() + count * 1h }
