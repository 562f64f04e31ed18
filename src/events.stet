// What the company reports, and why a report may be turned down.
//
// Three words are easy to mix up:
// - A *refusal* is a customer's, who turns a parcel away at the door.
// - A *denial* is the company's, which won't give a rider a parcel. The code always says that such
//   a pickup is "denied". The command's output, README.md and NOTES.md say that it's "refused".
// - A *rejection* is any event that a ledger doesn't accept. It's either a denial or a mistake.
import ./money { Amount }

pub data Event { at: Moment, rider: Text, action: Action }

// A parcel, a deposit slip and a receipt are each named by an id that's unique across the company.
pub type Action =
  | pickup(parcel: Text, price: Amount)
  | delivery(parcel: Text)  // The customer paid the price.
  | refusal(parcel: Text)   // The customer turned the parcel away.
  | deposit(slip: Text, amount: Amount)
  | count(slip: Text, counted: Amount)        // The hub found this much.
  | repayment(receipt: Text, amount: Amount)  // Cash toward the rider's debts, already counted.
  | waiver(slip: Text)                        // The company forgives what's still owed on it.
  | recount(slip: Text, total: Amount)        // The hub now finds this much in all.

// Why a rider can't take a parcel.
pub type Denial =
  | with_a_rider  // This rider or another already has the parcel.
  | paused(overdue: Amount)
  | over_ceiling(carrying: Amount, ceiling: Amount)
  | over_any_ceiling  // The cash, debts and parcels add up to more than an Amount can hold.

pub Denial is Shown {
  fn text(self) -> Text {
    match self {
      :with_a_rider => "the parcel is already with a rider"
      :paused(overdue) => "the rider is paused until {money.show(overdue)} is handed in"
      :over_ceiling(carrying, ceiling) =>
        "the price doesn't fit: {money.show(carrying)} of a {money.show(ceiling)} ceiling is in use"
      :over_any_ceiling => "the price doesn't fit: what's in use is too large to record"
    }
  }
}

pub type Rejection =
  | denied(Denial)
  | parcel_taken  // The parcel was already delivered.
  | parcel_not_carried
  | slip_reused
  | slip_not_awaiting
  | more_than_deposited(deposited: Amount)
  | receipt_reused
  | nothing_owed
  | slip_not_short
  | no_more_found(found: Amount)
  | unknown_rider
  | out_of_order
  | too_large

pub Rejection is Shown {
  fn text(self) -> Text {
    match self {
      :denied(denial) => "{denial}"
      :parcel_taken => "the parcel is already with a rider, or delivered"
      :parcel_not_carried => "the rider isn't carrying that parcel"
      :slip_reused => "that deposit slip was used before"
      :slip_not_awaiting => "the rider has no such deposit awaiting a count"
      :more_than_deposited(deposited) => "the deposit was only {money.show(deposited)}"
      :receipt_reused => "that receipt was used before"
      :nothing_owed => "the rider owes nothing on that slip"
      :slip_not_short => "the rider has no such deposit that's short"
      :no_more_found(found) => "the hub had already found {money.show(found)}"
      :unknown_rider => "the rider hasn't taken a parcel yet"
      :out_of_order => "that time is before the rider's last event"
      :too_large => "the company's total would be too large to record"
    }
  }
}
