// Short ways for tests to write loans and recalls.

import time { Date }
import ./entries { FullRecall, Loan, Quantity, Recall }

// Returns a loan that was opened on a day of January 2027.
pub fn loan_of(id: Str, day: Int, quantity: Quantity, security: Str = "ACME") -> Loan {
  Loan { id, security, borrower: "Birch", opened: Date { year: 2027, month: 1, day }, quantity }
}

pub fn recall_of(id: Str, quantity: Quantity, security: Str = "ACME") -> Recall {
  Recall { id, security, quantity, lot_size: 100 }
}

pub fn full_recall_of(id: Str, security: Str = "ACME") -> FullRecall {
  FullRecall { id, security, lot_size: 100 }
}
