// What callers can ask of a book.

part of book

// `open` is what the borrower still holds, and `recalled` is the part of it that they owe.
pub data LoanState { loan: Loan, open: Int, recalled: Int }

// The shares that a loan still owes on one allocation, which may be 0.
pub data Unpaid { loan: Text, quantity: Int }

// `outstanding` is what the recall is still waiting for, which is 0 once it's all been settled or
// withdrawn. `unpaid` has an item for each allocation, in the same order. It needn't add up to
// `outstanding`, since a return pays its own loan's allocations but settles the oldest recall.
pub data RecallState {
  recall: Recall,
  allocations: List<Allocation>,
  outstanding: Int,
  withdrawn: Int,
  unpaid: List<Unpaid>,
}

pub fn Book.loan(self, id: Str) -> LoanState? {
  claim if @loans.get(id) is some(loan) {
    result is some(state)
      and state.loan == loan
      and state.open == @open_on(id)
      and state.recalled == @recalled_on(id)
  } else {
    result is none
  }

  // A borrower never owes more than they hold, or holds more than they were lent.
  claim if result is some(state) { 0 <= state.recalled <= state.open <= state.loan.quantity }

  loan = try @loans.get(id)
  state_of_loan(loan, @balances(loan.security).first_where(balance => balance.loan == id))
}

pub fn Book.recall(self, id: Str) -> RecallState? {
  claim if @recalls.get(id) is some(entry) {
    result is some(state)
      and state.recall == entry.recall
      and state.allocations == entry.allocations
      and state.outstanding == @due_to(id)
      and state.withdrawn == @withdrawn_from(id)
      and state.unpaid
        == @debts_on(entry.recall).map(debt => Unpaid { loan: debt.loan, quantity: debt.unpaid })
  } else {
    result is none
  }

  // Every share is settled, withdrawn or still awaited.
  claim if result is some(state) {
    settled_on(id, @returns) + state.withdrawn + state.outstanding == state.recall.quantity
  }

  claim if result is some(state) {
    state.unpaid.size == state.allocations.size and every at, part in state.allocations {
      state.unpaid[at].loan == part.loan and 0 <= state.unpaid[at].quantity <= part.quantity
    }
  }

  entry = try @recalls.get(id)
  @state_of_recall(entry, @outstanding(entry.recall.security).first_where(it => it.recall == id))
}

// Returns what the return with this id settled.
pub fn Book.settlements(self, id: Str) -> List<Settlement>? {
  claim result == @returns.get(id)?.settlements

  (try @returns.get(id)).settlements
}

// Returns what the withdrawal with this id released.
pub fn Book.releases(self, id: Str) -> List<Release>? {
  claim result == @withdrawals.get(id)?.releases

  (try @withdrawals.get(id)).releases
}

// Returns every loan, open or closed, in the order they were recorded.
pub fn Book.all_loans(self) -> List<LoanState> {
  claim result.size == @loans.size
  claim every at, id in @loans.keys() { @loan(id) == result[at] }

  balances = @gather_by_id(position => position.loans[..], balance => balance.loan)
  @loans.map((id, loan) => state_of_loan(loan, balances.get(id)))
}

// Returns every recall, waiting or not, with the oldest first.
pub fn Book.all_recalls(self) -> List<RecallState> {
  claim result.size == @recalls.size
  claim every at, id in @recalls.keys() { @recall(id) == result[at] }

  outstanding = @gather_by_id(position => position.recalls[..], waiting => waiting.recall)
  @recalls.map((id, entry) => @state_of_recall(entry, outstanding.get(id)))
}

// A closed loan has no balance.
fn state_of_loan(loan: Loan, balance: Balance?) -> LoanState {
  LoanState { loan, open: balance?.open else 0, recalled: balance?.recalled else 0 }
}

// A recall that's all been settled or withdrawn isn't waiting.
fn Book.state_of_recall(self, entry: RecallEntry, waiting: Outstanding?) -> RecallState {
  RecallState {
    recall: entry.recall,
    allocations: entry.allocations,
    outstanding: waiting?.quantity else 0,
    withdrawn: @withdrawn.get(entry.recall.id) else 0,
    unpaid: @debts_on(entry.recall).map(debt => Unpaid { loan: debt.loan, quantity: debt.unpaid }),
  }
}

// Gathers one list from every position into a map, so that `all_loans` and `all_recalls` needn't
// search a security for each of its loans or recalls.
fn Book.gather_by_id<T: Copy + Equal + Owned>(
  self,
  list_of: pure fn(Position) -> [T],
  id_of: pure fn(T) -> Str,
) -> Map<Text, T> {
  claim every id, item in result {
    id_of(item) == id and any _, position in @positions { list_of(position).has(item) }
  }

  claim every _, position in @positions {
    every item in list_of(position) { result.has(id_of(item)) }
  }

  var items = Map<Text, T>()
  for _, position in @positions {
    for item in list_of(position) { items[id_of(item)] = item }
  }

  items
}

// Returns a recall's debts, in the order of its allocations.
fn Book.debts_on(self, recall: Recall) -> [Debt] {
  position = @positions.get(recall.security) else return []
  position.debts.on(recall.id)
}
