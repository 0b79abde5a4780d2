// Tests a journal whose folder has other files in it.

import grants
import io
import recalls { Damage }
import ./desk { commit_full_recall, new_disk, path_of, reopen, two_loans }

with Fs, Disk, FileInfo, FileControl = new_disk()

test "date-stamped files are ignored and left alone" {
  var journal = two_loans()
  names = ["202701071200.json", "070120271200.json", "20270107120000.json"]
  for name in names { io.save("desk/{name}", "\{}") }

  expect reopen().book.size() == 2
  expect recalls.replay(grants.readable("desk"), (_, _) => {}).size() == 2
  journal.check_mark(journal.book.mark())
  expect journal.book.size() == 2

  commit_full_recall(edit journal, "F1")
  expect reopen().book.size() == 3 and io.exists("desk/000000000003.json")
  for name in names { expect io.read_text("desk/{name}") == "\{}" }

  io.save(path_of(9), "\{}")
  expect reopen() fails Damage { number: 4, fault: :missing }
}
