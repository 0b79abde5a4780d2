// Tests withdrawals and full recalls on a journal that was written before there were any.

import crc
import grants
import io
import recalls { Damage, Entry, Journal, Mark, Release, Unpaid, Withdrawal, WithdrawalEntry }
import ./desk { commit_full_recall, commit_recall, new_disk, path_of, reopen_with }

with Fs, Disk, FileInfo, FileControl = new_disk()

const old_files: List<Text> = [
  `{"number":1,"entry":{"type":"loan","id":"L1","security":"ACME","borrower":"Birch","opened":"2027-01-04","quantity":250},"crc32":796352475,"earlier_crc32":0}`,
  `{"number":2,"entry":{"type":"loan","id":"L2","security":"ACME","borrower":"Cedar","opened":"2027-01-05","quantity":600},"crc32":195427192,"earlier_crc32":796352475}`,
  `{"number":3,"entry":{"type":"recall","recall":{"id":"R1","security":"ACME","quantity":700,"lot_size":100},"allocations":[{"loan":"L1","quantity":200},{"loan":"L2","quantity":500}]},"crc32":3467354669,"earlier_crc32":2506005188}`,
]

fn old_mark() -> Mark { Mark.parse("recalls-3-5e727f6e83a0a7b2") }

fn old_journal() -> Journal {
  for at, text in old_files { io.save(path_of(at + 1), text + "\n") }
  reopen_with(old_mark())
}

test "an earlier version's journal shows its unpaid shares, and takes a withdrawal" {
  var journal = old_journal()
  expect journal.book.recall("R1") is some(state)
    and state.unpaid == [Unpaid { loan: "L1", quantity: 200 }, Unpaid { loan: "L2", quantity: 500 }]

  withdrawal = Withdrawal { id: "W1", recall: "R1", quantity: 100 }
  releases = journal.record_withdrawal(withdrawal)
  expect releases == [Release { recall: "R1", loan: "L2", quantity: 100 }]
  journal.check_mark(old_mark())
  new_mark = Mark.parse(journal.book.mark().text())
  expect new_mark != old_mark() and reopen_with(each(old_mark(), new_mark)).book == journal.book

  var seen = List<(Int, Entry)>()
  _ = recalls.replay(grants.readable("desk"), (number, entry) => seen.push((number, entry)))
  expect seen.size == 4 and seen[3] == (4, :withdrawal(WithdrawalEntry { withdrawal, releases }))
}

test "a withdrawal's file is fixed, and its mark notices if that's lost" {
  var journal = old_journal()
  _ = journal.record_withdrawal(Withdrawal { id: "W1", recall: "R1", quantity: 100 })
  expect io.read_text(path_of(4))
    == `{"number":4,"entry":{"type":"withdrawal","withdrawal":{"id":"W1","recall":"R1","quantity":100},"releases":[{"recall":"R1","loan":"L2","quantity":100}]},"crc32":3849076015,"earlier_crc32":1117332287}`
      + "\n"

  io.remove(path_of(4))
  expect reopen_with(journal.book.mark()) fails Damage { number: 4, fault: :missing }
}

// Stores a withdrawal of 100 shares of R1 as the fourth entry, with sound checksums.
fn store_with(releases: [(Str, Int)]) {
  parts = releases.map(
    ((loan, quantity)) => `{"recall":"R1","loan":"` + loan + `","quantity":` + "{quantity}}"
  )
  entry = `{"type":"withdrawal","withdrawal":{"id":"W1","recall":"R1","quantity":100},"releases":[`
    + parts.join(",")
    + "]}"
  io.save(
    path_of(4),
    `{"number":4,"entry":`
      + entry
      + `,"crc32":`
      + "{crc.crc32(0, entry)}"
      + `,"earlier_crc32":1117332287}`,
  )
}

test "a stored withdrawal with other releases is against the rules" {
  var journal = old_journal()
  wrong: List<List<(Str, Int)>> = [
    [("L1", 100)],
    [],
    [("L2", 99)],
    [("L2", 50), ("L2", 50)],
    [("L2", 100), ("L1", 0)],
    [("L2", 101), ("L1", -1)],
  ]

  store_with(each(wrong))
  expect reopen_with(old_mark()) fails Damage { number: 4, fault: :against_rules(:stale) }
  expect journal.refresh() fails Damage { number: 4, fault: :against_rules(:stale) }

  store_with([("L2", 100)])
  expect reopen_with(old_mark()).book.size() == 4
}

test "a full recall is stored and marked just as a recall for its total is" {
  var journal = old_journal()
  expect commit_full_recall(edit journal, "R1") fails :id_clash("R1")
  commit_full_recall(edit journal, "F1", lot_size: 50)
  (stored, mark) = (io.read_text(path_of(4)), journal.book.mark())

  io.remove(path_of(4))
  journal = reopen_with(old_mark())
  commit_recall(edit journal, "F1", 150, lot_size: 50)
  expect io.read_text(path_of(4)) == stored and journal.book.mark() == mark
}
