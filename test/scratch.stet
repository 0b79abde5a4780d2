// What the programs that use a real folder share. They can't import the helpers in tests/.

import grants
import io
import recalls { FullRecall, Journal, Loan, Quantity, Recall }
import time { Date }

// Returns the number of loans that the program's argument asks for, or none if it isn't a number.
pub fn loans_to_make() -> Int? {
  match Env.args() {
    [count] => count.to_int()
    else => 500
  }
}

// Opens a new journal, in place of whatever an earlier run left in the folder.
pub fn new_journal(folder: Path) -> Journal {
  if io.exists(folder) { io.remove_tree(folder) }
  io.make_folders(folder)
  Journal.open(grants.writable(folder))
}

// Returns the loan L0, L1 and so on. They're all in one security.
pub fn nth_loan(n: Int, quantity: Quantity) -> Loan {
  opened = Date { year: 2027, month: 1, day: 4 }
  Loan { id: "L{n}", security: "ACME", borrower: "Birch", opened, quantity }
}

pub fn commit_recall(edit journal: Journal, id: Str, quantity: Quantity) {
  split = journal.split(Recall { id, security: "ACME", quantity, lot_size: 100 })
  journal.commit(take split)
}

pub fn commit_full_recall(edit journal: Journal, id: Str) {
  split = journal.split_full(FullRecall { id, security: "ACME", lot_size: 100 })
  journal.commit(take split)
}
