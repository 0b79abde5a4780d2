// A day at a lender's operations desk, and then an auditor's replay of it. Give it the name of a
// new folder.

import grants
import io
import recalls { Entry, Journal, Loan, Recall, Return, Withdrawal }
import time { Date }

fn run_desk(take folder: grants.Writable) {
  var journal = Journal.open(folder)
  for (id, borrower, day, quantity) in [("L1", "Birch", 4, 250), ("L2", "Cedar", 5, 600)] {
    opened = Date { year: 2027, month: 1, day }
    journal.record_loan(Loan { id, security: "ACME", borrower, opened, quantity })
  }

  for (id, quantity) in [("R1", 330), ("R2", 400), ("R3", 100)] {
    split = journal.split(Recall { id, security: "ACME", quantity, lot_size: 100 })

    // This desk won't ask one borrower for over 300 shares at once.
    if split.allocations.any(part => part.quantity > 300) {
      split.cancel()
      Console.print("{id} is cancelled")
    } else {
      journal.commit(take split)
    }
  }

  _ = journal.record_return(Return { id: "T1", loan: "L2", quantity: 150 })
  _ = journal.record_return(Return { id: "T2", loan: "L1", quantity: 200 })

  // Part of the sale behind R3 falls through.
  for part in journal.record_withdrawal(Withdrawal { id: "W1", recall: "R3", quantity: 50 }) {
    Console.print("{part.loan} is released from {part.quantity} of {part.recall}")
  }
}

fn describe(entry: Entry) -> Text {
  match entry {
    :loan(loan) => "{loan.id} lends {loan.quantity} {loan.security} to {loan.borrower}"
    :recall(recall_entry) => {
      parts = recall_entry.allocations.map(part => "{part.quantity} from {part.loan}")
      "{recall_entry.recall.id} recalls {parts.join(", ")}"
    }
    :returned(return_entry) => {
      parts = return_entry.settlements.map(part => "{part.quantity} of {part.recall}")
      "{return_entry.returned.id} settles {parts.join(", ")}"
    }
    :withdrawal(withdrawal_entry) => {
      withdrawal = withdrawal_entry.withdrawal
      parts =
        withdrawal_entry.releases.map(part => "{part.quantity} of {part.recall} on {part.loan}")
      "{withdrawal.id} withdraws from {withdrawal.recall}, and releases {parts.join(", ")}"
    }
  }
}

fn audit(folder: grants.Readable) {
  book = recalls.replay(folder, (number, entry) => Console.print("{number}. {describe(entry)}"))
  for state in book.all_loans() {
    Console.print("{state.loan.id} has {state.open} open, and owes {state.recalled}")
  }

  for state in book.all_recalls() {
    Console.print("{state.recall.id} is waiting for {state.outstanding}")
  }
}

fn main() -> u8 {
  [folder] = Env.args() else {
    Log.line("usage: demo NEW_FOLDER")
    return 2
  }

  io.make_folders("{folder}")
  run_desk(grants.writable("{folder}"))
  audit(grants.readable("{folder}"))
  0
}
