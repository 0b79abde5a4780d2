// Recalls everything from many loans, in a real folder, and reopens it. An argument sets the number
// of loans.

import grants
import io
import recalls { FullRecall, Journal, Loan, Refusal }
import time { Date }

const folder: Path = "tmp/real_full_recall"

// Returns false if the full recall is already recorded.
fn recall_all(edit journal: Journal) -> Bool {
  full = FullRecall { id: "F", security: "ACME", lot_size: 100 }
  split = journal.split_full(full) catch Refusal.duplicate_id(_) { return false }
  journal.commit(take split)
  true
}

fn main() -> u8 {
  loans = match Env.args() {
    [count] => count.to_int() else return 2
    else => 500
  }

  if io.exists(folder) { io.remove_tree(folder) }
  io.make_folders(folder)

  var journal = Journal.open(grants.writable(folder))
  opened = Date { year: 2027, month: 1, day: 4 }
  for n in 0..loans {
    journal.record_loan(Loan {
      id: "L{n}",
      security: "ACME",
      borrower: "Birch",
      opened,
      quantity: 300,
    })
  }

  start = Clock.monotonic()
  is_recorded = recall_all(edit journal)
  Console.print("{loans} loans: recalled in {Clock.monotonic() - start}")

  var reopened = Journal.open(grants.writable(folder), journal.book.mark())
  is_repeated = recall_all(edit reopened)
  io.remove_tree(folder)

  is_right = is_recorded
    and not is_repeated
    and reopened.book.recall("F")?.outstanding == 300 * loans
    and reopened.book.all_loans().all(state => state.recalled == 300)
  if is_right { 0 } else { 1 }
}
