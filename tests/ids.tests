// Tests what a caller is told when it sends an id that's already taken.

import recalls { Journal, Loan, Recall, Return }
import ../samples { loan_of, recall_of }
import ./desk { commit_recall, new_disk, odd_lot_loans, reopen }

with Fs, Disk, FileInfo, FileControl = new_disk()

fn split_and_cancel(edit journal: Journal, recall: Recall) { journal.split(recall).cancel() }

test "another desk's recall doesn't pass for ours because it has the same id" {
  var ours = odd_lot_loans(), theirs = reopen()
  split = ours.split(recall_of("R7", 500))
  commit_recall(edit theirs, "R7", 100) catch _ { panic("a split reserves nothing") }
  expect ours.commit(take split) fails :id_clash("R7")

  recall = recall_of("R7", 100)
  for other in [
    recall_of("R7", 500),
    recall_of("R7", 5_000),
    Recall { ..recall, lot_size: 50 },
    Recall { ..recall, security: "ZINC" },
  ] {
    expect split_and_cancel(edit ours, other) fails :id_clash("R7")
  }

  expect split_and_cancel(edit ours, recall) fails :duplicate_id("R7")
  expect reopen().book.size() == 3
}

test "the same recall is a duplicate, though it was split another way" {
  var ours = odd_lot_loans(), theirs = reopen()
  split = ours.split(recall_of("R7", 100))
  {
    theirs.record_loan(loan_of("oldest", 1, 100))
    commit_recall(edit theirs, "R7", 100)
  } catch _ {
    panic("a split reserves nothing")
  }

  expect ours.commit(take split) fails :duplicate_id("R7")
  expect reopen().book.size() == 4
}

test "a retry is told from a reused id after the loan has closed" {
  var journal = odd_lot_loans()
  returned = Return { id: "T1", loan: "L1", quantity: 250 }
  _ = journal.record_return(returned)
  journal = reopen()

  expect journal.record_return(returned) fails :duplicate_id("T1")
  expect journal.record_return(
    each(
      Return { ..returned, loan: "L2" },
      Return { ..returned, quantity: 249 },
      Return { ..returned, loan: "L9" },
    )
  ) fails :id_clash("T1")

  loan = loan_of("L1", 4, 250)
  expect journal.record_loan(loan) fails :duplicate_id("L1")
  expect journal.record_loan(
    each(
      Loan { ..loan, security: "ZINC" },
      Loan { ..loan, borrower: "Cedar" },
      loan_of("L1", 5, 250),
      Loan { ..loan, quantity: 251 },
    )
  ) fails :id_clash("L1")

  expect reopen().book.size() == 3
}
