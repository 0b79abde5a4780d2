// The facts that a journal records. Ids and the names of securities are the lending system's own.

import json { Json }
import time { Date }

// A number of shares.
pub type Quantity = Int where it >= 1

pub data Loan { id: Text, security: Text, borrower: Text, opened: Date, quantity: Quantity }

// One loan's part of a recall.
pub data Allocation { loan: Text, quantity: Quantity }

// A lender's demand for shares. `lot_size` is the security's board lot at the time.
pub data Recall { id: Text, security: Text, quantity: Quantity, lot_size: Quantity }

// A demand for every share in a security that isn't already recalled. It's recorded as a Recall for
// their total.
pub data FullRecall { id: Text, security: Text, lot_size: Quantity }

// Shares that a borrower has given back on one loan.
pub data Return { id: Text, loan: Text, quantity: Quantity }

// The part of a return that went to one recall.
pub data Settlement { recall: Text, quantity: Quantity }

// Calls off some of the shares that a committed recall is still waiting for.
pub data Withdrawal { id: Text, recall: Text, quantity: Quantity }

// The part of a withdrawal that one loan no longer owes on one recall. The rules only give
// quantities of at least 1. It's an Int so that a stored 0 is against the rules, and not
// unreadable.
pub data Release { recall: Text, loan: Text, quantity: Int }

// The allocations have the oldest loan first.
pub data RecallEntry { recall: Recall, allocations: List<Allocation> }

// The settlements have the oldest recall first. They leave out any shares that weren't recalled.
pub data ReturnEntry { returned: Return, settlements: List<Settlement> }

// The releases have the newest allocation first.
pub data WithdrawalEntry { withdrawal: Withdrawal, releases: List<Release> }

pub type Entry =
  | loan(Loan)
  | recall(RecallEntry)
  | returned(ReturnEntry)
  | withdrawal(WithdrawalEntry)

pub Entry is Json { tag = :member("type") }
