// Tests folders whose files were mixed up with those of another journal.

import grants
import io
import recalls { Damage, Journal, Loan }
import ../samples { loan_of }
import ./desk { new_disk, path_of, reopen }

with Fs, Disk, FileInfo, FileControl = new_disk()

// Writes a journal of three loans. Only the first differs from one journal to the next.
fn journal_of(folder: Path, first: Loan) -> Journal {
  io.make_folders(folder)
  var journal = reopen(folder)
  for loan in [first, loan_of("L2", 5, 600), loan_of("L3", 6, 100)] { journal.record_loan(loan) }
  journal
}

fn ours() -> Journal { journal_of("ours", loan_of("L1", 4, 250)) }

fn theirs() -> Journal {
  journal_of("theirs", Loan { ..loan_of("L1", 2, 900), borrower: "Cedar" })
}

fn copy_theirs_over_ours(number: Int) {
  io.save(path_of(number, "ours"), io.read(path_of(number, "theirs")))
}

test "a file that was copied from another journal is reported" {
  _ = ours()
  _ = theirs()

  // A first file has nothing before it, so it's the second that doesn't fit.
  (copied, reported) = each((1, 2), (2, 2), (3, 3))
  copy_theirs_over_ours(copied)
  expect reopen("ours") fails Damage { number, fault: :unreadable(_) } and number == reported
  expect recalls.replay(grants.readable("ours"), (_, _) => {}) fails Damage { .. }
}

test "another journal's next entry isn't taken for another writer's" {
  var journal = ours(), other = theirs()
  other.record_loan(loan_of("L4", 7, 100))
  copy_theirs_over_ours(4)
  expect journal.refresh() fails Damage { number: 4, fault: :unreadable(_) }
  expect journal.book.size() == 3
}

test "nothing is added once the folder has a different history of the same length" {
  var journal = ours()
  _ = theirs()
  for number in 1..=3 { copy_theirs_over_ours(number) }

  expect journal.record_loan(loan_of("L4", 7, 100)) fails Damage {
    number: 3,
    fault: :unreadable(_),
  }

  expect reopen("ours").book == reopen("theirs").book
}
