// What the tests of a journal share: its folder, the loans that they start with, and short ways to
// make calls and read their answers.

import grants
import io
import recalls {
  Book, FullRecall, Journal, Loan, Mark, Quantity, Recall, Release, Return, Split, Withdrawal,
}
import system { FakeDisk }
import ../samples { loan_of }

// Returns a disk on which the desk's folder is still empty.
pub fn new_disk() -> FakeDisk {
  var disk = FakeDisk.new()
  disk.folders["desk"] = true
  disk
}

pub fn reopen(folder: Path = "desk") -> Journal { Journal.open(grants.writable(folder)) }

pub fn reopen_with(mark: Mark) -> Journal { Journal.open(grants.writable("desk"), mark) }

pub fn replay_with(mark: Mark) -> Book {
  recalls.replay(grants.readable("desk"), (_, _) => {}, mark)
}

pub fn path_of(number: Int, folder: Path = "desk") -> Path { "{folder}/{number.zero_pad(12)}.json" }

pub fn move_out(number: Int) { io.rename(path_of(number), "backup{number}") }

pub fn put_back(number: Int) { io.rename_new("backup{number}", path_of(number)) }

// Opens the desk's journal, and records these loans in it.
pub fn with_loans(loans: [Loan]) -> Journal {
  var journal = reopen()
  for loan in loans { journal.record_loan(loan) }
  journal
}

// L1 is for 300 shares, and the newer L2 for 600.
pub fn two_loans() -> Journal {
  with_loans([loan_of("L1", 4, 300), Loan { ..loan_of("L2", 5, 600), borrower: "Cedar" }])
}

// The same, but L1 is for 250, so it has an odd lot.
pub fn odd_lot_loans() -> Journal {
  with_loans([loan_of("L1", 4, 250), Loan { ..loan_of("L2", 5, 600), borrower: "Cedar" }])
}

// Returns the mark of another journal, which has two other entries.
pub fn foreign_mark() -> Mark {
  io.make_folders("foreign")
  var journal = reopen("foreign")
  for id in ["X1", "X2"] { journal.record_loan(loan_of(id, 1, 300)) }
  journal.book.mark()
}

// Returns what each loan owes, in the order they were recorded, as in "L1 300, L2 0".
pub fn owed(journal: Journal) -> Text {
  journal.book.all_loans().map(state => "{state.loan.id} {state.recalled}").join(", ")
}

// Returns a split's total and its allocations, as in "400: L1 300, L2 100".
pub fn text_of(split: Split) -> Text {
  parts = split.allocations.map(part => "{part.loan} {part.quantity}")
  "{split.recall.quantity}: {parts.join(", ")}"
}

// Splits a recall of ACME and commits it. Returns the split's text.
pub fn commit_recall(
  edit journal: Journal,
  id: Str,
  quantity: Quantity,
  lot_size: Quantity = 100,
) -> ignorable Text {
  split = journal.split(Recall { id, security: "ACME", quantity, lot_size })
  commit(edit journal, take split)
}

// Splits a full recall and commits it. Returns the split's text.
pub fn commit_full_recall(
  edit journal: Journal,
  id: Str,
  security: Str = "ACME",
  lot_size: Quantity = 100,
) -> ignorable Text {
  split = journal.split_full(FullRecall { id, security, lot_size })
  commit(edit journal, take split)
}

fn commit(edit journal: Journal, take split: Split) -> Text {
  text = text_of(split)
  journal.commit(take split)
  text
}

// Records a return, and gives what it settled, as in "R1 400, R2 100".
pub fn give_back(edit journal: Journal, id: Str, loan: Str, quantity: Quantity) -> Text {
  settlements = journal.record_return(Return { id, loan, quantity })
  settlements.map(part => "{part.recall} {part.quantity}").join(", ")
}

// Records a withdrawal, and gives the text of its releases.
pub fn withdraw(edit journal: Journal, id: Str, recall: Str, quantity: Quantity) -> Text {
  text_of_releases(journal.record_withdrawal(Withdrawal { id, recall, quantity }))
}

// Returns each release's recall, loan and quantity, as in "R2/L2 100, R1/L1 50".
pub fn text_of_releases(releases: [Release]) -> Text {
  releases.map(part => "{part.recall}/{part.loan} {part.quantity}").join(", ")
}
