// Tests what a check says of an open journal whose folder has gone wrong.

import grants
import io
import recalls { Damage, Journal }
import system { FakeDisk }
import ../samples { loan_of }

with Fs, Disk, FileInfo, FileControl = FakeDisk.new()

fn reopen() -> Journal {
  io.make_folders("desk")
  Journal.open(grants.writable("desk"))
}

fn path_of(number: Int) -> Path { "desk/{number.zero_pad(12)}.json" }

fn two_loans() -> Journal {
  var journal = reopen()
  journal.record_loan(loan_of("L1", 4, 300))
  journal.record_loan(loan_of("L2", 5, 600))
  journal
}

test "a check fails once an entry that was read earlier is emptied or deleted" {
  var journal = two_loans()
  mark = journal.book.mark()
  original = io.read(path_of(1))

  io.save(path_of(1), "")
  expect journal.check_mark(mark) fails Damage { number: 1, fault: :unreadable(_) }

  io.remove(path_of(1))
  expect journal.check_mark(mark) fails Damage { number: 1, fault: :missing }

  io.save(path_of(1), original)
  journal.check_mark(mark)
}
