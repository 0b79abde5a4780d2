// Tests what a caller is told when it sends an id that's already taken.

import grants
import recalls { Journal, Loan, Recall, Refusal }
import system { FakeDisk }
import ../samples { loan_of, recall_of }

with Fs, Disk, FileInfo, FileControl = FakeDisk.new()

fn reopen() -> Journal { Journal.open(grants.fake_folder()) }

fn two_loans() -> Journal {
  var journal = reopen()
  journal.record_loan(loan_of("L1", 4, 250))
  journal.record_loan(Loan { ..loan_of("L2", 5, 600), borrower: "Cedar" })
  journal
}

fn commit_recall(edit journal: Journal, recall: Recall) {
  split = journal.split(recall)
  journal.commit(take split)
}

test "another desk's recall doesn't pass for ours because it has the same id" {
  var ours = two_loans(), theirs = reopen()
  split = ours.split(recall_of("R7", 500))
  commit_recall(edit theirs, recall_of("R7", 100)) catch _ { panic("a split reserves nothing") }
  expect ours.commit(take split) fails Refusal(why) and why is not :duplicate_id(_)
}
