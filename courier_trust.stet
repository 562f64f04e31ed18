// Replays couriers' cash collections and hand-ins to decide how much each rider may carry.
// These are the names that other projects can use. README.md says where to start.
pub module

import ./src/books
import ./src/debts
import ./src/events
import ./src/ledger
import ./src/money
import ./src/policy
import ./src/pouch
import ./src/replay
import ./src/status
import ./src/trust

pub type Naira = money.Naira
pub type Amount = money.Amount
pub type Books = books.Books

pub type Deadline = policy.Deadline
pub type Level = policy.Level
pub type Policy = policy.Policy
pub type PolicyError = policy.PolicyError

pub type Event = events.Event
pub type Action = events.Action
pub type Denial = events.Denial
pub type Rejection = events.Rejection

pub type Ledger = ledger.Ledger
pub type Surplus = ledger.Surplus
pub type Replay = replay.Replay
pub type Rejected = replay.Rejected

pub type Status = status.Status
pub type Collection = pouch.Collection
pub type Debt = debts.Debt
pub type Goal = trust.Goal
