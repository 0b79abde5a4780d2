// The terms in which the book's claims are stated. None of this is ever run. Where it looks like
// the code, keep the two apart, or one slip would change both.

part of book

// Whether the book gave this mark at some point, as its entries were applied. So it has at least
// `mark.size` of them.
internal spec fn Book.has_had(self, mark: Mark) -> Bool { @marks.has(mark) }

internal spec fn Book.returned(self, id: Str) -> Return? { @returns.get(id)?.returned }

internal spec fn Book.withdrawal(self, id: Str) -> Withdrawal? { @withdrawals.get(id)?.withdrawal }

// The balances that the lookups report. They're 0 for an id that isn't in the book.
spec fn Book.open_on(self, id: Str) -> Int {
  loan = @loans.get(id) else return 0
  open_on(id, @balances(loan.security))
}

spec fn Book.recalled_on(self, id: Str) -> Int {
  loan = @loans.get(id) else return 0
  recalled_on(id, @balances(loan.security))
}

spec fn Book.due_to(self, id: Str) -> Int {
  entry = @recalls.get(id) else return 0
  due_to(id, @outstanding(entry.recall.security))
}

spec fn Book.withdrawn_from(self, id: Str) -> Int { @withdrawn.get(id) else 0 }

spec fn Book.debts(self, security: Str) -> Debts {
  @positions.get(security)?.debts else Debts.new()
}

// All that `returns` have settled of one recall.
spec fn settled_on(recall: Str, returns: Map<Text, ReturnEntry>) -> Int {
  claim result >= 0

  returns.values().sum(entry => given_to(recall, entry.settlements))
}

internal spec fn Book.accepts(self, entry: Entry) -> Bool {
  match entry {
    :loan(loan) => not @loans.has(loan.id)
    :recall(RecallEntry { recall, allocations }) =>
      @allocations_for(recall) returns parts and parts == allocations
    :returned(ReturnEntry { returned, settlements }) =>
      @settlements_for(returned) returns parts and parts == settlements
    :withdrawal(WithdrawalEntry { withdrawal, releases }) =>
      @releases_for(withdrawal) returns parts and parts == releases
  }
}

// The full recall with the same id, security and lot size.
internal spec fn full_form(recall: Recall) -> FullRecall {
  FullRecall { id: recall.id, security: recall.security, lot_size: recall.lot_size }
}

internal spec fn Book.accepts_as_full(self, entry: RecallEntry) -> Bool {
  @full_recall_entry(full_form(entry.recall)) returns now and now == entry
}

// Whether this full recall counts as recorded, by rule 10 of NOTES.md.
internal spec fn Book.has_full(self, full: FullRecall) -> Bool {
  @recalls.get(full.id) is some(entry)
    and full_form(entry.recall) == full
    and @left_nothing.has(full.id)
}

internal spec fn Book.is_true_of_full_id(self, why: Refusal, full: FullRecall) -> Bool {
  match why {
    :duplicate_id(named) => named == full.id and @has_full(full)
    :id_clash(named) => named == full.id and @recalls.has(full.id) and not @has_full(full)
    else => not @recalls.has(full.id)
  }
}

internal spec fn Book.is_true_of_id_in(self, why: Refusal, entry: Entry) -> Bool {
  match entry {
    :loan(loan) => is_true_of_id(why, loan.id, loan, @loans.get(loan.id))
    :recall(RecallEntry { recall, .. }) =>
      is_true_of_id(why, recall.id, recall, @recalls.get(recall.id)?.recall)
    :returned(ReturnEntry { returned, .. }) =>
      is_true_of_id(why, returned.id, returned, @returned(returned.id))
    :withdrawal(WithdrawalEntry { withdrawal, .. }) =>
      is_true_of_id(why, withdrawal.id, withdrawal, @withdrawal(withdrawal.id))
  }
}

// Whether `entry` keeps rules 1 to 6 of NOTES.md.
internal spec fn Book.is_lawful(self, entry: Entry) -> Bool {
  match entry {
    :loan(_) => true
    :recall(RecallEntry { recall, allocations }) =>
      is_lawful(allocations, @balances(recall.security), recall.quantity, recall.lot_size)
    :returned(ReturnEntry { returned, settlements }) => @is_lawful_return(returned, settlements)
    :withdrawal(WithdrawalEntry { withdrawal, releases }) =>
      @is_lawful_withdrawal(withdrawal, releases)
  }
}

// Whether the settlements go to the oldest recalls, and add up to all the recalled shares that came
// back. Without the sum, a return could settle nothing.
spec fn Book.is_lawful_return(self, returned: Return, settlements: [Settlement]) -> Bool {
  @loans.get(returned.loan) is some(loan)
    and returned.quantity <= @open_on(returned.loan)
    and is_oldest_first(settlements, @outstanding(loan.security))
    and settlements.sum(part => part.quantity)
      == min(returned.quantity, @recalled_on(returned.loan))
}

// Whether the releases work back from the recall's last allocation, and add up to the withdrawal.
spec fn Book.is_lawful_withdrawal(self, withdrawal: Withdrawal, releases: [Release]) -> Bool {
  entry = @recalls.get(withdrawal.recall) else return false
  debts = @debts(entry.recall.security)
  withdrawal.quantity <= @due_to(withdrawal.recall)
    and releases == releases_from(debts.all[..debts.end_of(withdrawal.recall)], withdrawal.quantity)
    and releases.sum(part => part.quantity) == withdrawal.quantity
    and every part in releases { part.quantity >= 1 }
}

internal spec fn Book.can_take_back(self, returned: Return) -> Bool {
  not @returns.has(returned.id) and returned.quantity <= @open_on(returned.loan)
}

internal spec fn Book.can_withdraw(self, withdrawal: Withdrawal) -> Bool {
  not @withdrawals.has(withdrawal.id) and withdrawal.quantity <= @due_to(withdrawal.recall)
}

// Whether this is the book `was` with `entry` added, and no other change to what the lookups
// report.
internal spec fn Book.follows(self, was: Book, entry: Entry) -> Bool {
  match entry {
    :loan(loan) => @follows_loan(was, loan)
    :recall(recall_entry) => @follows_recall(was, recall_entry)
    :returned(return_entry) => @follows_return(was, return_entry)
    :withdrawal(withdrawal_entry) => @follows_withdrawal(was, withdrawal_entry)
  }
}

// A new loan is open for its whole quantity, with nothing recalled.
spec fn Book.follows_loan(self, was: Book, loan: Loan) -> Bool {
  not was.loans.has(loan.id)
    and every security: Text { @outstanding(security) == was.outstanding(security) }
    and every security: Text { identical(@debts(security), was.debts(security)) }
    and @keeps_withdrawals(was)
    and @keeps_recalls(was)
    and identical(@returns, was.returns)
    and every id: Text {
      @loans.get(id) == (if id == loan.id { loan } else { was.loans.get(id) })
        and @open_on(id) == (if id == loan.id { loan.quantity } else { was.open_on(id) })
        and @recalled_on(id) == was.recalled_on(id)
        and @due_to(id) == was.due_to(id)
    }
}

// A new recall waits for its whole quantity, behind the older ones, and each loan owes what it was
// asked for. It counts as full if it leaves nothing in its security unrecalled.
spec fn Book.follows_recall(self, was: Book, entry: RecallEntry) -> Bool {
  recall = entry.recall
  waiting = Outstanding { recall: recall.id, quantity: recall.quantity }
  not was.recalls.has(recall.id)
    and @outstanding(recall.security) == was.outstanding(recall.security) + [waiting]
    and @debts(recall.security)
      .follows_recall(was.debts(recall.security), recall.id, entry.allocations)
    and @keeps_other_securities(was, recall.security)
    and @keeps_withdrawals(was)
    and identical(@loans, was.loans)
    and identical(@returns, was.returns)
    and @left_nothing.has(recall.id) == is_all_recalled(@balances(recall.security))
    and @left_nothing.has(recall.id)
      == asks_for_all(entry.allocations, was.balances(recall.security))
    and every id: Text {
      id == recall.id or @left_nothing.has(id) == was.left_nothing.has(id)
    }
    and every id: Text {
      @recalls.get(id) == (if id == recall.id { entry } else { was.recalls.get(id) })
        and @open_on(id) == was.open_on(id)
        and @recalled_on(id) == was.recalled_on(id) + asked_of(id, entry.allocations)
        and @due_to(id) == (if id == recall.id { recall.quantity } else { was.due_to(id) })
    }
}

// A return comes off its own loan, recalled shares first, and off the recalls that it settled.
spec fn Book.follows_return(self, was: Book, entry: ReturnEntry) -> Bool {
  returned = entry.returned
  security = was.loans.get(returned.loan)?.security else return false
  not was.returns.has(returned.id)
    and @debts(security).follows_return(was.debts(security), returned.loan)
    and @keeps_other_securities(was, security)
    and @keeps_withdrawals(was)
    and identical(@loans, was.loans)
    and @keeps_recalls(was)
    and every id: Text {
      back = if id == returned.loan { returned.quantity } else { 0 }
      @returns.get(id) == (if id == returned.id { entry } else { was.returns.get(id) })
        and @open_on(id) == was.open_on(id) - back
        and @recalled_on(id) == max(was.recalled_on(id) - back, 0)
        and @due_to(id) == was.due_to(id) - given_to(id, entry.settlements)
    }
}

// A withdrawal comes off its own recall, and off what the released loans owe.
spec fn Book.follows_withdrawal(self, was: Book, entry: WithdrawalEntry) -> Bool {
  withdrawal = entry.withdrawal
  security = was.recalls.get(withdrawal.recall)?.recall.security else return false
  not was.withdrawals.has(withdrawal.id)
    and any at, waiting in was.outstanding(security) {
      waiting.recall == withdrawal.recall
        and is_withdrawn(was.outstanding(security), @outstanding(security), at, withdrawal.quantity)
    }
    and @debts(security).follows_withdrawal(was.debts(security), withdrawal.recall)
    and @keeps_other_securities(was, security)
    and identical(@loans, was.loans)
    and @keeps_recalls(was)
    and identical(@returns, was.returns)
    and every id: Text {
      off = if id == withdrawal.recall { withdrawal.quantity } else { 0 }
      @withdrawals.get(id) == (if id == withdrawal.id { entry } else { was.withdrawals.get(id) })
        and @open_on(id) == was.open_on(id)
        and @recalled_on(id) == was.recalled_on(id) - released_to(id, entry.releases)
        and @due_to(id) == was.due_to(id) - off
        and @withdrawn_from(id) == was.withdrawn_from(id) + off
    }
}

spec fn Book.keeps_other_securities(self, was: Book, security: Str) -> Bool {
  every other: Text {
    other == security
      or (@outstanding(other) == was.outstanding(other)
        and identical(@debts(other), was.debts(other)))
  }
}

spec fn Book.keeps_recalls(self, was: Book) -> Bool {
  identical(@recalls, was.recalls) and identical(@left_nothing, was.left_nothing)
}

spec fn Book.keeps_withdrawals(self, was: Book) -> Bool {
  identical(@withdrawals, was.withdrawals) and identical(@withdrawn, was.withdrawn)
}
