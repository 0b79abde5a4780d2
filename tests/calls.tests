// Each of the calls that split, commit or record, for tests that expect the same of them all.

import recalls { Journal, Return, Withdrawal }
import ../samples { full_recall_of, loan_of, recall_of }
import ./desk { commit_full_recall, commit_recall }

pub type Call = split | split_full | recall | recall_all | lend | lend_again | give_back | withdraw

pub fn make(edit journal: Journal, call: Call) {
  match call {
    :split => journal.split(recall_of("R2", 100)).cancel()
    :split_full => journal.split_full(full_recall_of("F2")).cancel()
    :recall => commit_recall(edit journal, "R2", 100)
    :recall_all => commit_full_recall(edit journal, "F2")
    :lend => journal.record_loan(loan_of("L3", 6, 100))
    :lend_again => journal.record_loan(loan_of("L1", 4, 300))
    :give_back => _ = journal.record_return(Return { id: "T1", loan: "L1", quantity: 100 })
    :withdraw => _ = journal.record_withdrawal(Withdrawal { id: "W1", recall: "F1", quantity: 100 })
  }
}
