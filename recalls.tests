import io
import ./samples { loan_of, recall_of }
import ./tests/desk {
  commit_full_recall, commit_recall, new_disk, owed, path_of, reopen, two_loans, with_loans,
}

with Fs, Disk, FileInfo, FileControl = new_disk()

// Loan "b" of 300 shares is recorded first, but loan "a" of 250 is the older.
fn newer_loan_first() -> Journal { with_loans([loan_of("b", 9, 300), loan_of("a", 4, 250)]) }

test "reopening the folder rebuilds every loan and recall" {
  var journal = newer_loan_first()
  commit_recall(edit journal, "R1", 330)
  commit_recall(edit journal, "R2", 120)
  settlements = journal.record_return(Return { id: "T1", loan: "b", quantity: 250 })
  expect settlements == [Settlement { recall: "R1", quantity: 250 }]

  reopened = reopen()
  expect reopened.book.size() == 5 and reopened.book == journal.book
  expect owed(reopened) == "b 0, a 200"
  expect reopened.book.all_recalls().map(state => state.outstanding) == [80, 120]
}

test "each recall has its own lot size" {
  var journal = two_loans()
  expect commit_recall(edit journal, "R1", 250, lot_size: 1) == "250: L1 250"
  expect commit_recall(edit journal, "R2", 333, lot_size: 7) == "333: L1 49, L2 284"
  expect owed(reopen()) == "L1 299, L2 284"
}

test "a cancelled split and a refused recall leave no trace" {
  var journal = newer_loan_first()
  split = journal.split(recall_of("R1", 330))
  allocations = split.allocations.map(part => (part.loan, part.quantity))
  split.cancel()
  expect allocations == [("a", 200), ("b", 130)]
  expect commit_recall(edit journal, "R1", 501) fails :cannot_split(500)
  expect reopen().book.size() == 2 and owed(journal) == "b 0, a 0"

  commit_recall(edit journal, "R1", 500)
  expect owed(journal) == "b 300, a 200"
}

test "of two splits that want the same shares, only one is committed" {
  var journal = newer_loan_first()
  first = journal.split(recall_of("R1", 200))
  commit_recall(edit journal, "R2", 200) catch _ { panic("the first split reserves nothing") }
  expect journal.commit(take first) fails :stale

  commit_recall(edit journal, "R1", 200)
  expect owed(reopen()) == "b 200, a 200"
}

test "a split isn't committed once its shares have come back" {
  var journal = newer_loan_first()
  split = journal.split(recall_of("R1", 500))
  _ = journal.record_return(Return { id: "T1", loan: "b", quantity: 1 }) catch _ {
    panic("b is open")
  }

  expect journal.commit(take split) fails :cannot_split(499)
}

test "a journal sees what another writer added" {
  var journal = newer_loan_first(), other = reopen()
  commit_recall(edit other, "R1", 200)
  expect commit_recall(edit journal, "R1", 200) fails :duplicate_id("R1")

  commit_recall(edit journal, "R2", 200)
  other.refresh()
  expect other.book == journal.book and owed(other) == "b 200, a 200"
}

// Splits a recall of 330 shares as 200 from "a" and 130 from "b", lets another writer act, and then
// commits the split.
fn commit_late<E>(edit journal: Journal, meanwhile: fn(edit Journal) fails E) {
  var other = reopen()
  split = journal.split(recall_of("R1", 330))
  meanwhile(edit other) catch _ { panic("the split reserves nothing") }
  journal.commit(take split)
}

test "a split still goes in if another writer's entry leaves it as it was" {
  var journal = newer_loan_first()
  commit_late(edit journal, (edit other) => other.record_loan(loan_of("newest", 20, 100)))
  expect owed(journal) == "b 130, a 200, newest 0"
  expect journal.book.size() == 4 and reopen().book == journal.book
}

test "a split is stale once another writer has recalled its shares" {
  var journal = newer_loan_first()
  expect commit_late(
    edit journal,
    (edit other) => commit_recall(edit other, "R2", 100),
  ) fails :stale
  expect owed(journal) == "b 0, a 100" and reopen().book == journal.book
}

test "a split is stale once another writer has recorded an older loan" {
  var journal = newer_loan_first()
  oldest = loan_of("oldest", 1, 100)
  expect commit_late(edit journal, (edit other) => other.record_loan(oldest)) fails :stale
  expect journal.book.recall("R1") is none and reopen().book == journal.book
}

test "a split is refused once another writer has taken its id" {
  var journal = newer_loan_first()
  expect commit_late(
    edit journal,
    (edit other) => commit_recall(edit other, "R1", 1),
  ) fails :id_clash("R1")
  expect owed(journal) == "b 0, a 1" and reopen().book == journal.book
}

test "a split is refused once another writer has recorded the return of its shares" {
  var journal = newer_loan_first()
  returned = Return { id: "T1", loan: "b", quantity: 171 }
  expect commit_late(
    edit journal,
    (edit other) => _ = other.record_return(returned),
  ) fails :cannot_split(329)
  expect journal.book.recall("R1") is none and reopen().book == journal.book
}

test "loans and returns are judged by what another writer added" {
  var journal = newer_loan_first(), other = reopen()
  other.record_loan(loan_of("c", 20, 100))
  expect journal.record_loan(loan_of("c", 21, 5)) fails :id_clash("c")

  commit_recall(edit other, "R1", 200)
  expect journal.record_return(Return { id: "T1", loan: "a", quantity: 50 })
    == [Settlement { recall: "R1", quantity: 50 }]
}

test "an auditor replays the entries in order, with only a right to read" {
  var journal = newer_loan_first()
  commit_recall(edit journal, "R1", 100)

  var seen = List<(Int, Entry)>()
  changes = Fs.changes_tried
  book = replay(grants.readable("desk"), (number, entry) => seen.push((number, entry)))
  expect book == journal.book and Fs.changes_tried == changes
  expect seen.map(((number, _)) => number) == [1, 2, 3]
  expect seen[0].1 == :loan(loan_of("b", 9, 300))
}

data Objection { number: Int }

test "a replay stops with its visitor's own failure" {
  var journal = two_loans(), seen = List<Int>()
  commit_full_recall(edit journal, "F1")
  expect replay(grants.readable("desk"), (number, _) => {
    seen.push(number)
    if number == 2 { fail Objection { number } }
  }) fails Objection { number: 2 }

  expect seen == [1, 2]
}

test "a missing folder isn't taken for an empty journal" {
  expect reopen("nowhere") fails io.Error { reason: :missing, .. }
}

test "a missing entry is reported, and not skipped" {
  _ = newer_loan_first()
  io.remove(path_of(1))
  expect reopen() fails Damage { number: 1, fault: :missing }
}

test "nothing is added to a folder that has lost its newest entries" {
  var journal = newer_loan_first()
  io.remove(path_of(2))
  expect journal.record_loan(loan_of("c", 1, 1)) fails Damage { number: 2, fault: :missing }
}

test "shares aren't recalled again because another writer's recall has lost its file" {
  var journal = newer_loan_first(), other = reopen()
  commit_recall(edit other, "R1", 500)
  other.record_loan(loan_of("c", 20, 100))
  io.remove(path_of(3))
  expect commit_recall(edit journal, "R2", 500) fails Damage { number: 3, fault: :missing }
}

test "a well-formed entry that breaks the rules is reported" {
  var journal = newer_loan_first()
  allocations: List<Allocation> = [Allocation { loan: "a", quantity: 300 }]
  _ = entry_files.save(
    grants.writable("desk"),
    3,
    :recall(RecallEntry { recall: recall_of("R1", 300), allocations }),
    journal.chain,
  )

  expect reopen() fails Damage { number: 3, fault: :against_rules(:stale) }
  expect journal.refresh() fails Damage { number: 3, fault: :against_rules(:stale) }
}

test "a stored entry that repeats an id is damage" {
  var journal = newer_loan_first()
  (quantity, refusal) = each((250, Refusal.duplicate_id("a")), (251, Refusal.id_clash("a")))
  _ = entry_files.save(grants.writable("desk"), 3, :loan(loan_of("a", 4, quantity)), journal.chain)

  expect reopen() fails Damage { number: 3, fault } and fault == :against_rules(refusal)
  expect journal.refresh() fails Damage { number: 3, fault } and fault == :against_rules(refusal)
}
