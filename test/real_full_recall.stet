// Recalls everything from many loans, in a real folder, and reopens it. An argument sets the number
// of loans.

import grants
import io
import recalls { Journal, Refusal }
import ./scratch { commit_full_recall, loans_to_make, new_journal, nth_loan }

const folder: Path = "tmp/real_full_recall"

// Returns false if the full recall is already recorded.
fn try_full_recall(edit journal: Journal) -> Bool {
  commit_full_recall(edit journal, "F") catch Refusal.duplicate_id(_) { return false }
  true
}

fn main() -> u8 {
  loans = loans_to_make() else return 2
  var journal = new_journal(folder)

  for n in 0..loans { journal.record_loan(nth_loan(n, 300)) }

  start = Clock.monotonic()
  is_recorded = try_full_recall(edit journal)
  Console.print("{loans} loans: recalled in {Clock.monotonic() - start}")

  var reopened = Journal.open(grants.writable(folder), journal.book.mark())
  is_repeated = try_full_recall(edit reopened)
  io.remove_tree(folder)

  is_right = is_recorded
    and not is_repeated
    and reopened.book.recall("F")?.outstanding == 300 * loans
    and reopened.book.all_loans().all(state => state.recalled == 300)
  if is_right { 0 } else { 1 }
}
