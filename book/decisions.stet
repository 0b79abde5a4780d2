// Works out what a new entry has to say, or why it's refused. Nothing here changes the book.

part of book

internal fn Book.allocations_for(self, recall: Recall) -> List<Allocation> fails Refusal {
  spec loans = @balances(recall.security)

  claim succeeds
    == (not @recalls.has(recall.id) and can_meet(loans, recall.quantity, recall.lot_size))
  claim if succeeds { is_lawful(result, loans, recall.quantity, recall.lot_size) }
  claim if fails :cannot_split(most) { is_largest(most, loans, recall.lot_size) }
  claim if fails Refusal(why) {
    is_true_of_id(why, recall.id, recall, @recalls.get(recall.id)?.recall)
  }

  if @recalls.get(recall.id) is some(entry) { fail id_taken(recall.id, recall, entry.recall) }
  allocate(
    @balances(recall.security),
    recall.quantity,
    recall.lot_size,
  ) catch Shortfall(shortfall) {
    fail :cannot_split(shortfall.most)
  }
}

// Returns the recall that a full recall comes to, and its allocations.
internal fn Book.full_recall_entry(self, full: FullRecall) -> RecallEntry fails Refusal {
  spec loans = @balances(full.security)

  claim succeeds == (not @recalls.has(full.id) and can_meet_all(loans, full.lot_size))
  claim if succeeds {
    full_form(result.recall) == full and asks_for_all(result.allocations, loans)
  }

  claim if succeeds { @accepts(:recall(result)) and @is_lawful(:recall(result)) }
  claim if fails Refusal(why) { @is_true_of_full_id(why, full) }
  claim if fails Refusal(why) { why is :duplicate_id(_) | :id_clash(_) | :cannot_split(_) }
  claim if fails :cannot_split(most) {
    is_largest(most, loans, full.lot_size) and (most == 0 or not is_all_recalled(loans))
  }

  FullRecall { id, security, lot_size } = full
  if @recalls.get(id) is some(entry) {
    is_same = entry.recall.security == security and entry.recall.lot_size == lot_size
    fail if is_same and @left_nothing.has(id) { :duplicate_id(id) } else { :id_clash(id) }
  }

  (quantity, allocations) = allocate_all(@balances(security), lot_size) catch Shortfall(shortfall) {
    fail :cannot_split(shortfall.most)
  }

  RecallEntry { recall: Recall { id, security, quantity, lot_size }, allocations }
}

// Fails unless `entry` is just what a full recall with its id, security and lot size now comes to.
internal fn Book.check_full(self, entry: RecallEntry) fails Refusal {
  claim succeeds == @accepts_as_full(entry)
  claim if succeeds {
    @accepts(:recall(entry)) and asks_for_all(entry.allocations, @balances(entry.recall.security))
  }

  claim if fails Refusal(why) { @is_true_of_full_id(why, full_form(entry.recall)) }
  claim if fails Refusal(why) { why is :duplicate_id(_) | :id_clash(_) | :stale }

  Recall { id, security, lot_size, .. } = entry.recall
  now = @full_recall_entry(FullRecall { id, security, lot_size }) catch :cannot_split(_) {
    fail :stale
  }

  if entry != now { fail :stale }
}

internal fn Book.settlements_for(self, returned: Return) -> List<Settlement> fails Refusal {
  claim succeeds == @can_take_back(returned)
  claim if succeeds { @is_lawful_return(returned, result) }
  claim if fails Refusal(why) {
    is_true_of_id(why, returned.id, returned, @returned(returned.id))
  }

  if @returns.get(returned.id) is some(entry) {
    fail id_taken(returned.id, returned, entry.returned)
  }

  loan = @loans.get(returned.loan) else fail :unknown_loan(returned.loan)
  @positions[loan.security].settlements_for(returned) catch Excess(excess) {
    fail :exceeds_loan(excess.open)
  }
}

internal fn Book.releases_for(self, withdrawal: Withdrawal) -> List<Release> fails Refusal {
  claim succeeds == @can_withdraw(withdrawal)
  claim if succeeds { @is_lawful_withdrawal(withdrawal, result) }
  claim if fails :unknown_recall(id) { id == withdrawal.recall and not @recalls.has(id) }
  claim if fails :exceeds_recall(outstanding) {
    @recalls.has(withdrawal.recall) and outstanding == @due_to(withdrawal.recall)
  }

  claim if fails Refusal(why) {
    is_true_of_id(why, withdrawal.id, withdrawal, @withdrawal(withdrawal.id))
  }

  if @withdrawals.get(withdrawal.id) is some(entry) {
    fail id_taken(withdrawal.id, withdrawal, entry.withdrawal)
  }

  recall = (@recalls.get(withdrawal.recall) else fail :unknown_recall(withdrawal.recall)).recall
  waiting = @outstanding(recall.security).first_where(it => it.recall == withdrawal.recall)
  outstanding = waiting?.quantity else 0
  if withdrawal.quantity > outstanding { fail :exceeds_recall(outstanding) }
  @positions[recall.security].releases_for(withdrawal)
}

// Fails unless `entry` is just what the rules give for the book as it stands.
internal fn Book.check(self, entry: Entry) fails Refusal {
  claim if succeeds { @is_lawful(entry) }
  claim succeeds == @accepts(entry)
  claim if fails Refusal(why) { @is_true_of_id_in(why, entry) }

  is_current = match entry {
    :loan(loan) => {
      if @loans.get(loan.id) is some(recorded) { fail id_taken(loan.id, loan, recorded) }
      true
    }
    :recall(RecallEntry { recall, allocations }) => allocations == @allocations_for(recall)
    :returned(ReturnEntry { returned, settlements }) => settlements == @settlements_for(returned)
    :withdrawal(WithdrawalEntry { withdrawal, releases }) => releases == @releases_for(withdrawal)
  }

  if not is_current { fail :stale }
}
