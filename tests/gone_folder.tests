// Tests an open journal whose folder has gone.

import file_details
import io
import recalls { Damage }
import ../samples { loan_of, recall_of }
import ./calls { Call, Use, make, use_after }
import ./desk { commit_full_recall, new_disk, reopen }

with Fs, Disk, FileInfo, FileControl = new_disk()

// This is inside another folder, so that its parent can go too.
const folder: Path = "desks/a"

test "a folder that has gone doesn't look like nothing to recall" {
  io.make_folders(folder)
  var journal = reopen(folder), other = reopen(folder)
  expect commit_full_recall(edit journal, "F1") fails :cannot_split(0)

  other.record_loan(loan_of("L1", 4, 300))
  io.remove_tree(folder)
  expect commit_full_recall(edit journal, "F1") fails io.Error { reason: :missing, .. }
  for call in Call.all {
    expect make(edit journal, call) fails io.Error { reason: :missing, .. }
  }

  expect journal.refresh() fails io.Error { reason: :missing, .. }
  expect journal.check_mark(journal.book.mark()) fails io.Error { reason: :missing, .. }
  expect not io.exists(folder)
}

type Going = removed | moved | parent_removed | linked_to_nothing

fn lose_folder(going: Going) {
  match going {
    :removed => io.remove_tree(folder)
    :moved => io.rename(folder, "elsewhere")
    :parent_removed => io.remove_tree("desks")
    :linked_to_nothing => {
      io.remove_tree(folder)
      file_details.make_symlink("nowhere", folder)
    }
  }
}

test "however its folder goes, a journal fails as opening does, or names the last entry it read" (
  going: Going,
  use: Use,
  has_read: Bool,
) {
  io.make_folders(folder)
  var journal = reopen(folder), other = reopen(folder)
  other.record_loan(loan_of("L1", 4, 300))
  if has_read { journal.refresh() }

  // A journal with no entries has no split of its own to commit.
  split = other.split(recall_of("R1", 100))
  if has_read and use is not :check {
    expect use_after(edit journal, take split, use, () => lose_folder(going)) fails Damage {
      number: 1,
      fault: :missing,
    }
  } else {
    expect use_after(edit journal, take split, use, () => lose_folder(going)) fails io.Error(error)
      and error == io.Error { path: ".", reason: :missing }
  }

  expect reopen(folder) fails io.Error(error) and error == io.Error { path: ".", reason: :missing }
}
