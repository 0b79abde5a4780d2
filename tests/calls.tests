// Each of the calls that split, commit or record, for tests that expect the same of them all.

import recalls { Journal, Return, Withdrawal }
import ../samples { full_recall_of, loan_of, recall_of }

pub type Call = split | split_full | recall | recall_all | lend | lend_again | give_back | withdraw

pub fn make(edit journal: Journal, call: Call) {
  match call {
    :split => journal.split(recall_of("R2", 100)).cancel()
    :split_full => journal.split_full(full_recall_of("F2")).cancel()
    :recall => recall(edit journal, "R2")
    :recall_all => recall_all(edit journal, "F2")
    :lend => journal.record_loan(loan_of("L3", 6, 100))
    :lend_again => journal.record_loan(loan_of("L1", 4, 300))
    :give_back => _ = journal.record_return(Return { id: "T1", loan: "L1", quantity: 100 })
    :withdraw => _ = journal.record_withdrawal(Withdrawal { id: "W1", recall: "F1", quantity: 100 })
  }
}

pub fn recall(edit journal: Journal, id: Str) {
  split = journal.split(recall_of(id, 100))
  journal.commit(take split)
}

pub fn recall_all(edit journal: Journal, id: Str) {
  split = journal.split_full(full_recall_of(id))
  journal.commit(take split)
}
