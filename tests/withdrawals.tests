// Tests withdrawals, and what they release, as a caller sees them.

import recalls { Journal, Loan }
import ../samples { loan_of, recall_of }
import ./desk {
  commit_recall, give_back, new_disk, odd_lot_loans, owed, reopen, text_of_releases, two_loans,
  withdraw,
}

with Fs, Disk, FileInfo, FileControl = new_disk()

// Returns a new journal with the loans L1 (250), L2 (600) and L3 (400), and recalls R1, R2 and so
// on for these quantities.
fn with_recalls(quantities: [Int]) -> Journal {
  var journal = odd_lot_loans()
  journal.record_loan(Loan { ..loan_of("L3", 6, 400), borrower: "Dale" })
  for at, quantity in quantities { commit_recall(edit journal, "R{at + 1}", quantity) }
  journal
}

fn Journal.asked(self, id: Str) -> Text {
  state = @book.recall(id) else panic("the recall is committed")
  state.allocations.map(part => "{part.loan} {part.quantity}").join(", ")
}

fn Journal.state(self, id: Str) -> Text {
  state = @book.recall(id) else panic("the recall is committed")
  unpaid = state.unpaid.map(part => "{part.loan} {part.quantity}").join(", ")
  "waits for {state.outstanding}, withdrawn {state.withdrawn}, unpaid {unpaid}"
}

test "the shares of a recall that's withdrawn in full can be recalled again" {
  var journal = with_recalls([700])
  expect withdraw(edit journal, "W1", "R1", 700) == "R1/L2 500, R1/L1 200"
  expect journal.state("R1") == "waits for 0, withdrawn 700, unpaid L1 0, L2 0"
  expect journal.book.recall("R1")?.recall == recall_of("R1", 700)
  expect journal.asked("R1") == "L1 200, L2 500"
  expect journal.book.all_loans().map(state => (state.open, state.recalled))
    == [(250, 0), (600, 0), (400, 0)]

  expect commit_recall(edit journal, "R1", 700) fails :duplicate_id("R1")
  commit_recall(edit journal, "R2", 700)
  expect journal.asked("R2") == "L1 200, L2 500"
  expect give_back(edit journal, "T1", "L1", 100) == "R2 100"
}

test "a recall that's withdrawn in part is still settled first" {
  var journal = with_recalls([330, 400])
  expect withdraw(edit journal, "W1", "R1", 150) == "R1/L2 130, R1/L1 20"
  expect journal.state("R1") == "waits for 180, withdrawn 150, unpaid L1 180, L2 0"
  expect owed(journal) == "L1 180, L2 400, L3 0"

  expect give_back(edit journal, "T1", "L2", 200) == "R1 180, R2 20"
  expect journal.state("R1") == "waits for 0, withdrawn 150, unpaid L1 180, L2 0"
  expect journal.state("R2") == "waits for 380, withdrawn 0, unpaid L2 200"
}

test "a paid allocation isn't released, and released shares settle nothing" {
  var journal = with_recalls([330, 400])
  expect give_back(edit journal, "T1", "L2", 130) == "R1 130"
  expect journal.state("R1") == "waits for 200, withdrawn 0, unpaid L1 200, L2 0"
  expect withdraw(edit journal, "W1", "R1", 200) == "R1/L1 200"
  expect give_back(edit journal, "T2", "L1", 200) == ""
  expect journal.state("R2") == "waits for 400, withdrawn 0, unpaid L2 400"
}

test "releases carry on through earlier recalls, whether they're waiting or not" {
  var journal = with_recalls([200, 100, 700])
  expect give_back(edit journal, "T1", "L3", 200) == "R1 200"
  expect withdraw(edit journal, "W1", "R3", 700) == "R3/L2 500, R2/L2 100, R1/L1 100"
  expect journal.state("R2") == "waits for 100, withdrawn 0, unpaid L2 0"
  expect owed(journal) == "L1 100, L2 0, L3 0"
  expect give_back(edit journal, "T2", "L1", 100) == "R2 100"
}

test "releases go back in the order of the allocations, though an older loan was recorded late" {
  var journal = two_loans()
  expect commit_recall(edit journal, "R1", 400) == "400: L1 300, L2 100"
  journal.record_loan(loan_of("L0", 2, 200))
  expect commit_recall(edit journal, "R2", 300) == "300: L0 200, L2 100"
  expect give_back(edit journal, "T1", "L0", 200) == "R1 200"

  expect withdraw(edit journal, "W1", "R2", 300) == "R2/L2 100, R1/L2 100, R1/L1 100"
  expect journal.state("R1") == "waits for 200, withdrawn 0, unpaid L1 200, L2 0"
  expect journal.state("R2") == "waits for 0, withdrawn 300, unpaid L0 0, L2 0"
  expect owed(journal) == "L1 200, L2 0, L0 0"
}

test "no more is withdrawn than the recall waits for, though more is unpaid" {
  var journal = with_recalls([200, 300])
  expect give_back(edit journal, "T1", "L2", 150) == "R1 150"
  expect withdraw(edit journal, "W1", "R1", 51) fails :exceeds_recall(50)
  expect withdraw(edit journal, "W1", "R1", 50) == "R1/L1 50"
  expect journal.state("R1") == "waits for 0, withdrawn 50, unpaid L1 150"
  expect journal.state("R2") == "waits for 300, withdrawn 0, unpaid L2 150"
}

test "a withdrawal's id is judged first, then its recall, and then its quantity" {
  var journal = with_recalls([330])
  _ = withdraw(edit journal, "W1", "R1", 330)
  journal = reopen()
  expect journal.book.releases("W1") is some(releases)
    and text_of_releases(releases) == "R1/L2 130, R1/L1 200"

  expect withdraw(edit journal, "W1", "R1", 330) fails :duplicate_id("W1")
  expect withdraw(edit journal, "W1", "R1", 329) fails :id_clash("W1")
  expect withdraw(edit journal, "W1", "R9", 330) fails :id_clash("W1")
  expect withdraw(edit journal, "W2", "R9", 1) fails :unknown_recall("R9")
  expect withdraw(edit journal, "W2", "R1", 1) fails :exceeds_recall(0)
  expect reopen().book.size() == 5 and journal.book.releases("W2") is none
}

test "a recall can be withdrawn from several times, under ids that other entries have" {
  var journal = with_recalls([330])
  _ = give_back(edit journal, "T1", "L3", 1)
  expect withdraw(edit journal, "R1", "R1", 1) == "R1/L2 1"
  expect withdraw(edit journal, "L1", "R1", 130) == "R1/L2 129, R1/L1 1"
  expect withdraw(edit journal, "T1", "R1", 99) == "R1/L1 99"
  expect journal.state("R1") == "waits for 100, withdrawn 230, unpaid L1 100, L2 0"
}

test "a split is stale once another writer has released an older loan" {
  var ours = with_recalls([200]), theirs = reopen()
  split = ours.split(recall_of("R2", 200))
  _ = withdraw(edit theirs, "W1", "R1", 200) catch _ { panic("a split reserves nothing") }
  expect ours.commit(take split) fails :stale

  commit_recall(edit ours, "R2", 200)
  expect ours.asked("R2") == "L1 200"
  expect withdraw(edit ours, "W2", "R1", 200) fails :exceeds_recall(0)
}

test "a split still goes in if a withdrawal leaves it as it was" {
  var ours = with_recalls([200]), theirs = reopen()
  split = ours.split(recall_of("R2", 200))
  _ = withdraw(edit theirs, "W1", "R1", 49) catch _ { panic("a split reserves nothing") }
  ours.commit(take split)
  expect owed(ours) == "L1 151, L2 200, L3 0"
}
