// Tests an open journal whose folder has gone.

import grants
import io
import recalls { Journal }
import system { FakeDisk }
import ../samples { loan_of }
import ./calls { Call, make, recall_all }

with Fs, Disk, FileInfo, FileControl = FakeDisk.new()

const folder: Path = "desks/a"

fn reopen() -> Journal { Journal.open(grants.writable(folder)) }

test "a folder that has gone doesn't look like nothing to recall" {
  io.make_folders(folder)
  var journal = reopen(), other = reopen()
  expect recall_all(edit journal, "F1") fails :cannot_split(0)

  other.record_loan(loan_of("L1", 4, 300))
  io.remove_tree(folder)
  expect recall_all(edit journal, "F1") fails io.Error { reason: :missing, .. }
  for call in Call.all {
    expect make(edit journal, call) fails io.Error { reason: :missing, .. }
  }

  expect journal.refresh() fails io.Error { reason: :missing, .. }
  expect journal.check_mark(journal.book.mark()) fails io.Error { reason: :missing, .. }
  expect not io.exists(folder)
}
