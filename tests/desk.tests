// What the tests of a journal share: its folder, the loans that they start with, and short ways to
// make calls and read their answers.

import grants
import io
import recalls { Book, FullRecall, Journal, Mark, Quantity, Recall, Return, Split, Withdrawal }
import system { FakeDisk }

// Returns a disk on which the desk's folder is still empty.
pub fn new_disk() -> FakeDisk {
  var disk = FakeDisk.new()
  disk.folders["desk"] = true
  disk
}

pub fn reopen(folder: Path = "desk") -> Journal { Journal.open(grants.writable(folder)) }

pub fn reopen_with(mark: Mark) -> Journal { Journal.open(grants.writable("desk"), mark) }

pub fn replay_with(mark: Mark) -> Book {
  recalls.replay(grants.readable("desk"), (_, _) => {}, mark)
}

pub fn path_of(number: Int, folder: Path = "desk") -> Path { "{folder}/{number.zero_pad(12)}.json" }

pub fn move_out(number: Int) { io.rename(path_of(number), "backup{number}") }

pub fn put_back(number: Int) { io.rename_new("backup{number}", path_of(number)) }

// Returns a split's total and its allocations, as in "400: L1 300, L2 100".
pub fn text_of(split: Split) -> Text {
  parts = split.allocations.map(part => "{part.loan} {part.quantity}")
  "{split.recall.quantity}: {parts.join(", ")}"
}

// Splits a recall of ACME and commits it. Returns the split's text.
pub fn commit_recall(
  edit journal: Journal,
  id: Str,
  quantity: Quantity,
  lot_size: Quantity = 100,
) -> ignorable Text {
  split = journal.split(Recall { id, security: "ACME", quantity, lot_size })
  commit(edit journal, take split)
}

// Splits a full recall and commits it. Returns the split's text.
pub fn commit_full_recall(
  edit journal: Journal,
  id: Str,
  security: Str = "ACME",
  lot_size: Quantity = 100,
) -> ignorable Text {
  split = journal.split_full(FullRecall { id, security, lot_size })
  commit(edit journal, take split)
}

fn commit(edit journal: Journal, take split: Split) -> Text {
  text = text_of(split)
  journal.commit(take split)
  text
}
