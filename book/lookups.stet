// What callers can ask of a book.

part of book

// `open` is what the borrower still holds, and `recalled` is the part of it that they owe.
pub data LoanState { loan: Loan, open: Int, recalled: Int }

// The shares that a loan still owes on one allocation, which may be 0.
pub data Unpaid { loan: Text, quantity: Int }

// `outstanding` is what the recall is still waiting for, which is 0 once it's all been settled or
// withdrawn. `unpaid` has an item for each allocation, in the same order. It needn't add up to
// `outstanding`, since a return pays its own loan's allocations but settles the oldest recall.
pub data RecallState {
  recall: Recall,
  allocations: List<Allocation>,
  outstanding: Int,
  withdrawn: Int,
  unpaid: List<Unpaid>,
}

pub fn Book.loan(self, id: Str) -> LoanState? {
  claim if @loans.get(id) is some(loan) {
    result is some(state)
      and state.loan == loan
      and state.open == @open_on(id)
      and state.recalled == @recalled_on(id)
  } else {
    result is none
  }

  // A borrower never owes more than they hold, or holds more than they were lent.
  claim if result is some(state) { 0 <= state.recalled <= state.open <= state.loan.quantity }

  loan = try @loans.get(id)
  state_of_loan(loan, @balances(loan.security).first_where(balance => balance.loan == id))
}

pub fn Book.recall(self, id: Str) -> RecallState? {
  claim if @recalls.get(id) is some(entry) {
    result is some(state)
      and state.recall == entry.recall
      and state.allocations == entry.allocations
      and state.outstanding == @due_to(id)
      and state.withdrawn == @withdrawn_from(id)
      and state.unpaid
        == @debts_on(entry.recall).map(debt => Unpaid { loan: debt.loan, quantity: debt.unpaid })
  } else {
    result is none
  }

  // A recall never waits for more than it asked for.
  claim if result is some(state) { 0 <= state.outstanding <= state.recall.quantity }
  claim if result is some(state) {
    settled_on(id, @returns) + state.withdrawn + state.outstanding == state.recall.quantity
  }

  claim if result is some(state) {
    state.unpaid.size == state.allocations.size and every at, part in state.allocations {
      state.unpaid[at].loan == part.loan and 0 <= state.unpaid[at].quantity <= part.quantity
    }
  }

  entry = try @recalls.get(id)
  @state_of_recall(entry, @outstanding(entry.recall.security).first_where(it => it.recall == id))
}

// Returns what the return with this id settled.
pub fn Book.settlements(self, id: Str) -> List<Settlement>? {
  claim result == @returns.get(id)?.settlements

  (try @returns.get(id)).settlements
}

// Returns what the withdrawal with this id released.
pub fn Book.releases(self, id: Str) -> List<Release>? {
  claim result == @withdrawals.get(id)?.releases

  (try @withdrawals.get(id)).releases
}

// Returns every loan, open or closed, in the order they were recorded.
pub fn Book.all_loans(self) -> List<LoanState> {
  claim result.size == @loans.size
  claim every at, id in @loans.keys() { @loan(id) == result[at] }

  balances = @balances_by_id()
  @loans.map((id, loan) => state_of_loan(loan, balances.get(id)))
}

// Returns every recall, waiting or not, with the oldest first.
pub fn Book.all_recalls(self) -> List<RecallState> {
  claim result.size == @recalls.size
  claim every at, id in @recalls.keys() { @recall(id) == result[at] }

  outstanding = @outstanding_by_id()
  @recalls.map((id, entry) => @state_of_recall(entry, outstanding.get(id)))
}

// A closed loan has no balance.
fn state_of_loan(loan: Loan, balance: Balance?) -> LoanState {
  LoanState { loan, open: balance?.open else 0, recalled: balance?.recalled else 0 }
}

// A recall that's all been settled or withdrawn isn't waiting.
fn Book.state_of_recall(self, entry: RecallEntry, waiting: Outstanding?) -> RecallState {
  RecallState {
    recall: entry.recall,
    allocations: entry.allocations,
    outstanding: waiting?.quantity else 0,
    withdrawn: @withdrawn.get(entry.recall.id) else 0,
    unpaid: @debts_on(entry.recall).map(debt => Unpaid { loan: debt.loan, quantity: debt.unpaid }),
  }
}

// The lists use these two maps, so that they needn't search a security for each of its loans or
// recalls.
fn Book.balances_by_id(self) -> Map<Text, Balance> {
  claim every id, loan in @loans {
    result.get(id) == @balances(loan.security).first_where(balance => balance.loan == id)
  }

  var balances = Map<Text, Balance>()
  for security, position in @positions {
    invariant every id, loan in @loans {
      balances.get(id)
        == if _rest.has(loan.security) {
          none
        } else {
          @balances(loan.security).first_where(balance => balance.loan == id)
        }
    }

    prove every id, loan in @loans {
      loan.security == security or position.loans.first_where(it => it.loan == id) is none
    }

    spec before = balances
    for at, balance in position.loans {
      invariant every id: Text {
        balances.get(id)
          == (position.loans[..at].first_where(it => it.loan == id) else before.get(id))
      }

      balances[balance.loan] = balance
    }
  }

  balances
}

fn Book.outstanding_by_id(self) -> Map<Text, Outstanding> {
  claim every id, entry in @recalls {
    result.get(id) == @outstanding(entry.recall.security).first_where(it => it.recall == id)
  }

  var outstanding = Map<Text, Outstanding>()
  for _, position in @positions {
    invariant every id, entry in @recalls {
      outstanding.get(id)
        == if _rest.has(entry.recall.security) {
          none
        } else {
          @outstanding(entry.recall.security).first_where(it => it.recall == id)
        }
    }

    spec before = outstanding
    for at, waiting in position.recalls {
      invariant every id: Text {
        outstanding.get(id)
          == (position.recalls[..at].first_where(it => it.recall == id) else before.get(id))
      }

      outstanding[waiting.recall] = waiting
    }
  }

  outstanding
}

// Returns a recall's debts, in the order of its allocations.
fn Book.debts_on(self, recall: Recall) -> [Debt] {
  position = @positions.get(recall.security) else return []
  position.debts.on(recall.id)
}
