// Withdraws a recall that names every loan, in a real folder, and reopens it. An argument sets the
// number of loans.

import grants
import io
import recalls { Journal, Withdrawal }
import ./scratch { commit_recall, loans_to_make, new_journal, nth_loan }

const folder: Path = "tmp/real_withdrawals"

// Small withdrawals call off half of the recall, and then a large one all but a share of the rest.
// Returns how many releases that one had.
fn write_history(edit journal: Journal, loans: Int) -> Int {
  for n in 0..loans { journal.record_loan(nth_loan(n, 100)) }
  commit_recall(edit journal, "R", 100 * loans)

  for n in 0..loans {
    _ = journal.record_withdrawal(Withdrawal { id: "W{n}", recall: "R", quantity: 50 })
  }

  journal.record_withdrawal(Withdrawal { id: "rest", recall: "R", quantity: 50 * loans - 1 }).size
}

fn main() -> u8 {
  loans = loans_to_make() else return 2
  var journal = new_journal(folder)

  start = Clock.monotonic()
  releases = write_history(edit journal, loans)
  written = Clock.monotonic()
  book = Journal.open(grants.writable(folder), journal.book.mark()).book
  Console.print(
    "{book.size()} entries: written in {written - start}, reopened in {Clock.monotonic() - written}"
  )
  io.remove_tree(folder)

  is_right = releases == loans.ceil_div(2)
    and book.all_recalls() == journal.book.all_recalls()
    and book.all_loans().all(state => state.recalled == if state.loan.id == "L0" { 1 } else { 0 })
    and book.all_recalls()
      .all(state => state.outstanding == 1 and state.withdrawn == 100 * loans - 1)
  if is_right { 0 } else { 1 }
}
