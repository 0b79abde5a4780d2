// Tests full recalls, as a caller sees them.

import recalls { Journal, Loan }
import ../samples { full_recall_of, loan_of, recall_of }
import ./desk {
  commit_full_recall, commit_recall, give_back, new_disk, owed, reopen, text_of, two_loans,
  withdraw,
}

with Fs, Disk, FileInfo, FileControl = new_disk()

fn three_loans() -> Journal {
  var journal = two_loans()
  journal.record_loan(Loan { ..loan_of("L3", 6, 450), borrower: "Dale" })
  journal
}

fn late_loan() -> Loan { Loan { ..loan_of("L4", 7, 100), borrower: "Elm" } }

fn zinc_loan() -> Loan { loan_of("Z1", 3, 500, "ZINC") }

test "a full recall takes every share in its security, and none in another" {
  var journal = three_loans()
  journal.record_loan(zinc_loan())
  expect commit_full_recall(edit journal, "F1") == "1350: L1 300, L2 600, L3 450"
  expect owed(journal) == "L1 300, L2 600, L3 450, Z1 0"
  expect journal.book.recall("F1")?.recall == recall_of("F1", 1_350)

  expect commit_full_recall(edit journal, "F2", each("ACME", "OAK")) fails :cannot_split(0)
  expect reopen().book == journal.book and journal.book.size() == 5
}

test "securities are compared exactly" {
  var journal = two_loans()
  other = each("acme", "ACME ", "Acme")
  expect commit_full_recall(edit journal, "F1", other) fails :cannot_split(0)

  journal.record_loan(loan_of("L3", 3, 100, other))
  expect commit_full_recall(edit journal, "F1") == "900: L1 300, L2 600"
  expect commit_full_recall(edit journal, "F2", other) == "100: L3 100"
}

test "a full recall leaves out what's recalled or returned, and waits behind older recalls" {
  var journal = three_loans()
  expect commit_recall(edit journal, "R1", 400) == "400: L1 300, L2 100"
  _ = give_back(edit journal, "T1", "L3", 50)
  expect commit_full_recall(edit journal, "F1") == "900: L2 500, L3 400"
  expect give_back(edit journal, "T2", "L2", 500) == "R1 400, F1 100"
}

test "a full recall starts with the oldest loan, and leaves no trace if it's cancelled" {
  var journal = three_loans()
  journal.record_loan(Loan { ..loan_of("L0", 2, 200), borrower: "Elm" })
  split = journal.split_full(full_recall_of("F1"))
  text = text_of(split)
  split.cancel()
  expect text == "1550: L0 200, L1 300, L2 600, L3 450"
  expect reopen().book.size() == 4
  expect commit_full_recall(edit journal, "F1") == text
}

test "a full recall doesn't reach later loans, even if it's repeated" {
  var journal = three_loans()
  commit_full_recall(edit journal, "F1")
  _ = give_back(edit journal, "T1", "L1", 300)
  journal.record_loan(late_loan())
  journal = reopen()
  expect owed(journal) == "L1 0, L2 600, L3 450, L4 0"

  expect commit_full_recall(edit journal, "F1") fails :duplicate_id("F1")
  expect commit_recall(edit journal, "F1", 1_350) fails :duplicate_id("F1")
  expect commit_recall(edit journal, "F1", 100) fails :id_clash("F1")
  expect commit_full_recall(edit journal, "F1", lot_size: 50) fails :id_clash("F1")
  expect commit_full_recall(edit journal, "F1", "OAK") fails :id_clash("F1")
  expect commit_full_recall(edit journal, "F2") == "100: L4 100"
}

test "a recall that gave a quantity passes for a full one only if it left nothing" {
  var journal = three_loans()
  commit_recall(edit journal, "R1", 400)
  expect commit_recall(edit journal, "R2", 950) == "950: L2 500, L3 450"
  if each(false, true) { journal = reopen() }

  expect commit_full_recall(edit journal, "R1") fails :id_clash("R1")
  expect commit_full_recall(edit journal, "R2") fails :duplicate_id("R2")
}

test "a recall that passed over a loan isn't a full one, even once that loan has closed" {
  var journal = three_loans()
  journal.record_loan(loan_of("L0", 2, 30))
  expect commit_recall(edit journal, "R1", 1_350) == "1350: L1 300, L2 600, L3 450"
  _ = give_back(edit journal, "T1", "L0", 30)
  expect commit_full_recall(edit journal, "R1") fails :id_clash("R1")
}

test "a full recall is withdrawn like any other, and repeating it doesn't undo that" {
  var journal = three_loans()
  commit_full_recall(edit journal, "F1")
  expect withdraw(edit journal, "W1", "F1", 550) == "F1/L3 450, F1/L2 100"
  expect commit_full_recall(edit journal, "F1") fails :duplicate_id("F1")
  expect commit_full_recall(edit journal, "F2") == "550: L2 100, L3 450"
}

test "an odd lot before the last loan stops a full recall, but there are two ways on" {
  var journal = three_loans()
  _ = give_back(edit journal, "T1", "L1", 50)
  expect commit_full_recall(edit journal, "F1") fails :cannot_split(1_250)
  expect reopen().book.size() == 4

  if each(false, true) {
    expect commit_full_recall(edit journal, "F1", lot_size: 1) == "1300: L1 250, L2 600, L3 450"
  } else {
    commit_recall(edit journal, "R1", 1_250)
    expect commit_full_recall(edit journal, "F1") == "50: L1 50"
  }

  expect owed(journal) == "L1 250, L2 600, L3 450"
}

test "a withdrawal can leave an odd lot that stops the next full recall" {
  var journal = two_loans()
  commit_full_recall(edit journal, "F1")
  expect withdraw(edit journal, "W1", "F1", 650) == "F1/L2 600, F1/L1 50"
  expect commit_full_recall(edit journal, "F2") fails :cannot_split(600)
  expect commit_full_recall(edit journal, "F2", lot_size: 50) == "650: L1 50, L2 600"
}

// Splits the full recall F1, lets another writer act, and then commits the split.
fn commit_full_late<E>(edit journal: Journal, meanwhile: fn(edit Journal) fails E) {
  var other = reopen()
  split = journal.split_full(full_recall_of("F1"))
  meanwhile(edit other) catch _ { panic("the split reserves nothing") }
  journal.commit(take split)
}

test "a full recall doesn't go in without a loan that another writer has just booked" {
  var journal = two_loans()
  expect commit_full_late(edit journal, (edit other) => other.record_loan(late_loan())) fails :stale
  expect reopen().book.size() == 3
  expect commit_full_recall(edit journal, "F1") == "1000: L1 300, L2 600, L4 100"
}

test "a full recall is stale after a return, even one that leaves no full recall to make" {
  var journal = two_loans()
  quantity = each(100, 50)
  expect commit_full_late(
    edit journal,
    (edit other) => _ = give_back(edit other, "T1", "L1", quantity),
  ) fails :stale
  expect owed(journal) == "L1 0, L2 0" and reopen().book == journal.book
}

test "a full recall is stale once another writer has recalled some or all of its shares" {
  var journal = two_loans()
  quantity = each(100, 900)
  expect commit_full_late(
    edit journal,
    (edit other) => commit_recall(edit other, "R1", quantity),
  ) fails :stale
  expect journal.book.recall("F1") is none
}

test "a full recall is stale once another writer has released shares" {
  var journal = three_loans()
  commit_full_recall(edit journal, "F0")
  _ = withdraw(edit journal, "W1", "F0", 100)
  expect commit_full_late(
    edit journal,
    (edit other) => _ = withdraw(edit other, "W2", "F0", 1),
  ) fails :stale
}

test "a full recall is stale if its total is the same, but its loans aren't" {
  var journal = two_loans()
  expect commit_full_late(edit journal, (edit other) => {
    other.record_loan(late_loan())
    _ = give_back(edit other, "T1", "L2", 100)
  }) fails :stale
}

test "a full recall still goes in if another writer's entries leave it as it was" {
  var journal = two_loans()
  is_zinc = each(true, false)
  commit_full_late(edit journal, (edit other) => if is_zinc {
    other.record_loan(zinc_loan())
  } else {
    other.record_loan(late_loan())
    _ = give_back(edit other, "T1", "L4", 100)
  })

  expect owed(journal) == "L1 300, L2 600, {if is_zinc { "Z1" } else { "L4" }} 0"
  expect reopen().book == journal.book
}

test "a full recall is a duplicate of another writer's, whatever that one's quantity" {
  var journal = two_loans()
  lends = each(false, true)
  expect commit_full_late(edit journal, (edit other) => {
    if lends { other.record_loan(late_loan()) }
    commit_full_recall(edit other, "F1")
  }) fails :duplicate_id("F1")

  expect reopen().book.all_recalls().size == 1
}

test "a full recall clashes with a recall for the same quantity that left some shares" {
  var journal = two_loans()
  expect commit_full_late(edit journal, (edit other) => {
    other.record_loan(late_loan())
    commit_recall(edit other, "F1", 900)
  }) fails :id_clash("F1")
}

test "a recall that gives the total as its quantity still goes in without a new loan" {
  var ours = two_loans(), theirs = reopen()
  split = ours.split(recall_of("R1", 900))
  theirs.record_loan(late_loan()) catch _ { panic("a split reserves nothing") }
  ours.commit(take split)
  expect owed(ours) == "L1 300, L2 600, L4 0"
}
