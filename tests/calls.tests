// Each of an open journal's calls, for tests that expect the same of them all.

import recalls { Journal, Return, Split, Withdrawal }
import ../samples { full_recall_of, loan_of, recall_of }
import ./desk { commit_full_recall, commit_recall }

// The calls that split or record, which a failed check stops.
pub type Call = split | split_full | recall | recall_all | lend | lend_again | give_back | withdraw

pub fn make(edit journal: Journal, call: Call) {
  match call {
    :split => journal.split(recall_of("R2", 100)).cancel()
    :split_full => journal.split_full(full_recall_of("F2")).cancel()
    :recall => commit_recall(edit journal, "R2", 100)
    :recall_all => commit_full_recall(edit journal, "F2")
    :lend => journal.record_loan(loan_of("L3", 6, 100))
    :lend_again => journal.record_loan(loan_of("L1", 4, 300))
    :give_back => _ = journal.record_return(Return { id: "T1", loan: "L1", quantity: 100 })
    :withdraw => _ = journal.record_withdrawal(Withdrawal { id: "W1", recall: "F1", quantity: 100 })
  }
}

// Anything that can be done with a journal. `commit` is of a split that was made earlier.
pub type Use = call(Call) | commit | refresh | check

pub fn every_use() -> List<Use> {
  Call.all.map(call => Use.call(call)) + [:commit, :refresh, :check]
}

// Uses the journal once `meanwhile` has changed its folder. Only `:commit` needs the split.
pub fn use_after<E>(edit journal: Journal, take split: Split, use: Use, meanwhile: fn() fails E) {
  meanwhile() catch _ { panic("the disk doesn't fail") }
  if use is :commit { return journal.commit(take split) }

  split.cancel()
  match use {
    :call(call) => make(edit journal, call)
    :check => journal.check_mark(journal.book.mark())
    else => journal.refresh()
  }
}
