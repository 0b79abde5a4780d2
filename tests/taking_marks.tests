// Tests which mark a journal gives, and that a caller can keep it as text.

import grants
import io
import recalls { Mark, NotAMark, Return }
import ../samples { recall_of }
import ./desk { commit_recall, new_disk, odd_lot_loans, path_of, reopen, reopen_with }

with Fs, Disk, FileInfo, FileControl = new_disk()

test "a mark changes with each entry, and with nothing else" {
  empty = reopen().book.mark()
  var journal = odd_lot_loans()
  lent = journal.book.mark()
  commit_recall(edit journal, "R1", 700)
  recalled = journal.book.mark()
  expect empty != lent and lent != recalled and recalled != empty

  journal.split(recall_of("R2", 100)).cancel()
  expect commit_recall(edit journal, "R2", 700) fails :cannot_split(100)
  expect journal.book.mark() == recalled and reopen().book.mark() == recalled
  expect recalls.replay(grants.readable("desk"), (_, _) => {}).mark() == recalled
  expect reopen_with(Mark.parse(each(empty, lent, recalled).text())).book.size() == 3
}

// Callers have saved marks like this one. Its checksum is xz's CRC-64 of the entries' JSON.
test "a journal's mark is fixed, however many of its files are in the older format" {
  var journal = odd_lot_loans()
  commit_recall(edit journal, "R1", 700)
  _ = journal.record_return(Return { id: "T1", loan: "L1", quantity: 40 })
  for number in 1..=each(0..=4) {
    contents = io.read_text(path_of(number))
    io.save(path_of(number), contents.cut_text(`,"earlier_crc32"`).0 + "}\n")
  }

  mark = "recalls-4-f29d624d2210d3ec"
  expect reopen_with(Mark.parse(mark)).book.mark().text() == mark
}

test "text that isn't a mark gives nothing to open the folder with" {
  mark = odd_lot_loans().book.mark().text()
  expect Mark.parse(each("", "hello", mark[..mark.size - 1])) fails NotAMark {}
}
