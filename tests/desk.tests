// What the tests of a journal share: its folder, the loans that they start with, and short ways to
// make calls and read their answers.

import grants
import io
import recalls { Book, Journal, Loan, Mark }
import system { FakeDisk }

// Returns a disk on which the desk's folder is still empty.
pub fn new_disk() -> FakeDisk {
  var disk = FakeDisk.new()
  disk.folders["desk"] = true
  disk
}

pub fn reopen(folder: Path = "desk") -> Journal { Journal.open(grants.writable(folder)) }

pub fn reopen_with(mark: Mark) -> Journal { Journal.open(grants.writable("desk"), mark) }

pub fn replay_with(mark: Mark) -> Book {
  recalls.replay(grants.readable("desk"), (_, _) => {}, mark)
}

pub fn path_of(number: Int, folder: Path = "desk") -> Path { "{folder}/{number.zero_pad(12)}.json" }

pub fn move_out(number: Int) { io.rename(path_of(number), "backup{number}") }

pub fn put_back(number: Int) { io.rename_new("backup{number}", path_of(number)) }
