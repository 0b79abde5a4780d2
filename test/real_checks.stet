// Damages and mends a long journal in a real folder, and then removes the folder. An argument sets
// the number of loans.

import grants
import io
import recalls { Damage, FullRecall, Journal, Loan, Refusal }
import time { Date }

const folder: Path = "tmp/real_checks"

// Returns what came of a call, and prints how long it took.
fn outcome_of(label: Str, call: fn() fails Refusal | Damage | io.Error) -> Text {
  start = Clock.monotonic()
  var outcome = "done"
  call() catch failure {
    outcome = match failure {
      Refusal(why) => "{why}"
      Damage(damage) => "{damage}"
      io.Error(error) => "the disk says {error.reason.name}"
    }
  }

  Console.print("{label}: {outcome}, in {Clock.monotonic() - start}")
  outcome
}

fn recall_all(edit journal: Journal, id: Str) {
  split = journal.split_full(FullRecall { id, security: "ACME", lot_size: 100 })
  journal.commit(take split)
}

fn main() -> u8 {
  loans = match Env.args() {
    [count] => count.to_int() else return 2
    else => 500
  }

  if io.exists(folder) { io.remove_tree(folder) }
  io.make_folders(folder)
  io.save("{folder}/202701071200.json", "\{}")

  var journal = Journal.open(grants.writable(folder))
  var idle = Journal.open(grants.writable(folder))
  opened = Date { year: 2027, month: 1, day: 4 }
  for n in 0..loans {
    journal.record_loan(Loan {
      id: "L{n}",
      security: "ACME",
      borrower: "Birch",
      opened,
      quantity: 300,
    })
  }

  mark = journal.book.mark()
  var outcomes = List<Text>()
  outcomes.push(outcome_of("reopen", () => _ = Journal.open(grants.writable(folder), mark)))
  outcomes.push(outcome_of("check", () => journal.check_mark(mark)))

  io.rename("{folder}/000000000001.json", "{folder}/backup")
  outcomes.push(outcome_of("check when damaged", () => journal.check_mark(mark)))
  outcomes.push(outcome_of("recall when damaged", () => recall_all(edit journal, "F1")))

  io.rename("{folder}/backup", "{folder}/000000000001.json")
  outcomes.push(outcome_of("recall when mended", () => recall_all(edit journal, "F1")))
  outcomes.push(outcome_of("recall again", () => recall_all(edit journal, "F2")))

  io.remove_tree(folder)
  outcomes.push(outcome_of("recall when gone", () => recall_all(edit idle, "F3")))

  lost = "000000000001.json is missing from the journal"
  nothing_left = "the open loans can meet a recall of at most 0 shares"
  is_right = outcomes == ["done", "done", lost, lost, "done", nothing_left, "the disk says missing"]
    and not io.exists(folder)
  if is_right { 0 } else { 1 }
}
