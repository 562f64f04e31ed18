// A rider's trust, with each change that led to it, so that a recount can correct the past.
import ./money { Amount }
import ./policy { Policy }
import ./trust { Trust }

// These say what happened, and not what it cost, which depends on the rider's level at the time.
pub type Change = earned(Amount) | paused | resumed | shortfall(slip: Text, missing: Amount)

data Entry { before: Trust, change: Change }

pub type Journal { pub readonly trust: Trust = Trust.new(), entries: List<Entry> = [] }

pub fn Journal.new() -> Journal { Journal {} }

pub fn Journal.add(edit self, policy: Policy, take change: Change) {
  before = @trust
  @trust = match change {
    :earned(on_time) => before.credited(on_time)
    :paused => before.reviewed(policy, true)
    :resumed => before.reviewed(policy, false)
    :shortfall(_, missing) => before.after_shortfall(policy, missing)
  }

  @entries.push(Entry { before, change })
}

pub fn Journal.review(edit self, policy: Policy, has_overdue: Bool) {
  if has_overdue != @trust.is_paused {
    @add(policy, if has_overdue { :paused } else { :resumed })
  }
}

// Goes back to the slip's count, has it find this much missing, and makes the later changes again.
pub fn Journal.amend(edit self, policy: Policy, slip: Str, missing: Amount) {
  position = @entries.find_last_where(entry => entry.change is :shortfall(id, _) and id == slip)
    else panic("the slip is short")
  undone = @entries.split_off(position)
  @trust = undone[0].before
  if missing > 0 { @add(policy, :shortfall(slip, missing)) }
  for entry in undone[1..] { @add(policy, entry.change) }
}
