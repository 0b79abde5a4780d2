// Damages and mends a long journal in a real folder, and then removes the folder. An argument sets
// the number of loans.

import grants
import io
import recalls { Damage, Journal, Refusal }
import ./scratch { commit_full_recall, loans_to_make, new_journal, nth_loan }

const folder: Path = "tmp/real_checks"

// Returns what came of a call, and prints how long it took.
fn outcome_of(label: Str, call: fn() fails Refusal | Damage | io.Error) -> Text {
  start = Clock.monotonic()
  var outcome = "done"
  call() catch failure {
    outcome = match failure {
      Refusal(why) => "{why}"
      Damage(damage) => "{damage}"
      io.Error(error) => "the disk says {error.reason.name}"
    }
  }

  Console.print("{label}: {outcome}, in {Clock.monotonic() - start}")
  outcome
}

fn main() -> u8 {
  loans = loans_to_make() else return 2
  var journal = new_journal(folder)
  io.save("{folder}/202701071200.json", "\{}")

  var idle = Journal.open(grants.writable(folder))
  for n in 0..loans { journal.record_loan(nth_loan(n, 300)) }

  mark = journal.book.mark()
  var outcomes = List<Text>()
  outcomes.push(outcome_of("reopen", () => _ = Journal.open(grants.writable(folder), mark)))
  outcomes.push(outcome_of("check", () => journal.check_mark(mark)))

  io.rename("{folder}/000000000001.json", "{folder}/backup")
  outcomes.push(outcome_of("check when damaged", () => journal.check_mark(mark)))
  outcomes.push(outcome_of("recall when damaged", () => commit_full_recall(edit journal, "F1")))

  io.rename("{folder}/backup", "{folder}/000000000001.json")
  outcomes.push(outcome_of("recall when mended", () => commit_full_recall(edit journal, "F1")))
  outcomes.push(outcome_of("recall again", () => commit_full_recall(edit journal, "F2")))

  io.remove_tree(folder)
  outcomes.push(outcome_of("recall when gone", () => commit_full_recall(edit idle, "F3")))

  lost = "000000000001.json is missing from the journal"
  nothing_left = "the open loans can meet a recall of at most 0 shares"
  is_right = outcomes == ["done", "done", lost, lost, "done", nothing_left, "the disk says missing"]
    and not io.exists(folder)
  if is_right { 0 } else { 1 }
}
