// Writes a long journal to a real folder, and reopens it. An argument sets the number of loans.

import grants
import io
import recalls { Damage, Journal, Loan, Mark, Return }
import time { Date }
import ./scratch { commit_recall, loans_to_make, new_journal, nth_loan }

const folder: Path = "tmp/real_disk"

// All the loans are in one security and open at once, which is the slowest case.
fn write_history(edit journal: Journal, loans: Int) {
  for n in 0..loans {
    opened = Date { year: 2026, month: 1 + n % 12, day: 1 + n % 28 }
    journal.record_loan(Loan { ..nth_loan(n, 250), opened })
  }

  // Small recalls take half of the whole lots, and then one large recall takes the rest.
  for n in 0..loans { commit_recall(edit journal, "R{n}", 100) }
  commit_recall(edit journal, "rest", 100 * loans)

  for n in 0..loans {
    _ = journal.record_return(Return { id: "T{n}", loan: "L{n}", quantity: 150 })
  }
}

// Removes the mark's last entry, and says whether opening the folder reports that.
fn notices_lost_entry(mark: Mark) -> Bool {
  io.remove("{folder}/{mark.size.zero_pad(12)}.json")
  _ = Journal.open(grants.writable(folder), mark) catch Damage(damage) {
    return damage == Damage { number: mark.size, fault: :missing }
  }

  false
}

fn main() -> u8 {
  loans = loans_to_make() else return 2
  var journal = new_journal(folder)

  start = Clock.monotonic()
  write_history(edit journal, loans)
  written = Clock.monotonic()
  mark = Mark.parse(journal.book.mark().text())
  reopened = Journal.open(grants.writable(folder), mark)
  Console.print(
    "{reopened.book.size()} entries: written in {written - start}, reopened in {Clock.monotonic() - written}"
  )
  is_noticed = notices_lost_entry(mark)
  io.remove_tree(folder)

  book = reopened.book
  is_right = is_noticed
    and reopened.book.size() == 3 * loans + 1
    and book.all_loans() == journal.book.all_loans()
    and book.all_recalls() == journal.book.all_recalls()
    and book.all_loans().all(state => state.open == 100 and state.recalled == 50)
    and book.all_recalls()
      .all(state => state.outstanding == if state.recall.id == "rest" { 50 * loans } else { 0 })
  if is_right { 0 } else { 1 }
}
