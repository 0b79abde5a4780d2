// The state that a journal's entries add up to. New entries and replayed ones take the same path.

part book/lookups, book/decisions, book/specification

import ./debts { Debt, Debts, released_to, releases_from }
import ./entries {
  Allocation, Entry, FullRecall, Loan, Recall, RecallEntry, Release, Return, ReturnEntry,
  Settlement, Withdrawal, WithdrawalEntry,
}
import ./marks { Mark, empty_mark }
import ./position { Excess, Position }
import ./refusals { Refusal, id_taken, is_true_of_id }
import ./settling { Outstanding, due_to, given_to, is_oldest_first, is_withdrawn, spares_newer }
import ./splitting {
  Balance, Shortfall, allocate, allocate_all, asked_of, asks_for_all, can_meet, can_meet_all,
  is_all_recalled, is_largest, is_lawful, open_on, recalled_on,
}

// Positions are kept by security, and the rest by id, in the order they were recorded.
pub type Book {
  positions: Map<Text, Position> = Map(),
  loans: Map<Text, Loan> = Map(),
  recalls: Map<Text, RecallEntry> = Map(),
  returns: Map<Text, ReturnEntry> = Map(),
  withdrawals: Map<Text, WithdrawalEntry> = Map(),
  marks: List<Mark> = [empty_mark],  // The book has had each of these in turn.

  // The recalls that left nothing in their security unrecalled, even if they gave a quantity.
  left_nothing: Set<Text> = Set(),

  // The total withdrawn from each recall that has any. `withdrawals` implies it, but looking up one
  // recall would then have to go through every withdrawal in the history.
  withdrawn: Map<Text, Int> = Map(),
}
  claim @marks.first() == empty_mark
  claim every at, mark in @marks { mark.size == at }
  claim every id, loan in @loans { loan.id == id and @positions.has(loan.security) }
  claim every id, entry in @recalls { entry.recall.id == id }
  claim every id: Text { @recalls.has(id) or not @left_nothing.has(id) }
  claim every _, position in @positions {
    every id, loan in @loans { open_on(id, position.loans) <= loan.quantity }
  }

  // A balance is kept under its own loan's security and date, which decide when it's recalled.
  claim every security, position in @positions {
    every balance in position.loans {
      @loans.get(balance.loan) is some(loan)
        and loan.security == security
        and loan.opened == balance.opened
    }
  }

  claim every security, position in @positions {
    every waiting in position.recalls {
      @recalls.get(waiting.recall) is some(entry) and entry.recall.security == security
    }
  }

  // A recall's debts are its allocations.
  claim every _, position in @positions {
    every id: Text { @recalls.has(id) or not position.debts.has(id) }
  }

  claim every id, entry in @recalls {
    @positions.get(entry.recall.security) is some(position)
      and position.debts.fits(id, entry.allocations)
  }

  // Every share of a recall is settled, withdrawn or still awaited.
  claim every id, quantity in @withdrawn { @recalls.has(id) and quantity > 0 }
  claim every id: Text { @recalls.has(id) or settled_on(id, @returns) == 0 }
  claim every id, entry in @recalls {
    @positions.get(entry.recall.security) is some(position)
      and settled_on(id, @returns) + (@withdrawn.get(id) else 0) + due_to(id, position.recalls)
        == entry.recall.quantity
  }

internal fn Book.new() -> Book { Book {} }

// Returns how many entries have been applied.
pub fn Book.size(self) -> Int { @marks.size - 1 }

// Returns the mark that stands for exactly those entries.
pub fn Book.mark(self) -> Mark {
  claim result.size == @size()

  @marks[@size()]
}

// Whether the book's first entries are the ones that `mark` stands for.
internal fn Book.begins_with(self, mark: Mark) -> Bool {
  claim result == @has_had(mark)

  @marks.get(mark.size) == mark
}

// Returns a security's open loans, with the oldest first.
internal fn Book.balances(self, security: Str) -> [Balance] {
  position = @positions.get(security) else return []
  position.loans
}

// Returns a security's outstanding recalls, with the oldest first.
fn Book.outstanding(self, security: Str) -> [Outstanding] {
  position = @positions.get(security) else return []
  position.recalls
}

// Adds an entry, if `check` passes it. This is the only way that a book changes.
internal fn Book.apply(edit self, entry: Entry) fails Refusal {
  claim succeeds == (old self).accepts(entry)
  claim never panics
  claim if succeeds { (old self).is_lawful(entry) } else { identical(self, old self) }
  claim if succeeds { @size() == (old self).size() + 1 }
  claim if succeeds { @follows(old self, entry) }
  claim if succeeds {
    @marks == old @marks + [(old self).mark().followed_by(entry)]
  }

  // What an entry asks of a loan is marked as recalled, so no later recall can ask for it again.
  claim if succeeds and entry is :recall(RecallEntry { recall, allocations }) {
    every at, loan in (old self).balances(recall.security) {
      @balances(recall.security).get(at)
        == Balance { ..loan, recalled: loan.recalled + asked_of(loan.loan, allocations) }
    }
  }

  claim if succeeds and entry is :returned(_) {
    every security: Text {
      spares_newer((old self).outstanding(security), @outstanding(security))
    }
  }

  @check(entry)
  match entry {
    :loan(loan) => @apply_loan(loan)
    :recall(recall_entry) => @apply_recall(recall_entry)
    :returned(return_entry) => @apply_return(return_entry)
    :withdrawal(withdrawal_entry) => @apply_withdrawal(withdrawal_entry)
  }

  @marks.push(@mark().followed_by(entry))
}

fn Book.apply_loan(edit self, loan: Loan) {
  proved require not @loans.has(loan.id)

  claim @follows_loan(old self, loan)

  @positions.get_or_insert(loan.security, Position.new()).add_loan(loan)
  @loans[loan.id] = loan
}

fn Book.apply_recall(edit self, entry: RecallEntry) {
  spec recall = entry.recall

  proved require @allocations_for(recall) returns allocations and allocations == entry.allocations

  claim @follows_recall(old self, entry)
  claim every at, loan in (old self).balances(recall.security) {
    @balances(recall.security).get(at)
      == Balance { ..loan, recalled: loan.recalled + asked_of(loan.loan, entry.allocations) }
  }

  prove @positions.has(recall.security)
    and can_meet(@positions[recall.security].loans, recall.quantity, recall.lot_size)
  @positions[entry.recall.security].add_recall(entry.recall) catch _ {
    panic("the recall was just checked")
  }

  @recalls[entry.recall.id] = entry
  if @positions[entry.recall.security].loans.all(loan => loan.recalled == loan.open) {
    @left_nothing.add(entry.recall.id)
  }
}

fn Book.apply_return(edit self, entry: ReturnEntry) {
  proved require @settlements_for(entry.returned) returns settlements
    and settlements == entry.settlements

  claim @follows_return(old self, entry)
  claim every security: Text {
    spares_newer((old self).outstanding(security), @outstanding(security))
  }

  security = @loans[entry.returned.loan].security
  @positions[security].add_return(entry.returned) catch _ { panic("the return was just checked") }

  @returns[entry.returned.id] = entry

  // What a recall no longer waits for has been settled.
  prove every id: Text {
    due_to(id, @positions[security].recalls)
        == due_to(id, (old @positions)[security].recalls) - given_to(id, entry.settlements)
      and settled_on(id, @returns) == settled_on(id, old @returns) + given_to(id, entry.settlements)
  }

  prove every id: Text {
    @recalls.get(id)?.recall.security == security or given_to(id, entry.settlements) == 0
  }
}

fn Book.apply_withdrawal(edit self, entry: WithdrawalEntry) {
  proved require @releases_for(entry.withdrawal) returns releases and releases == entry.releases

  claim @follows_withdrawal(old self, entry)

  withdrawal = entry.withdrawal
  security = @recalls[withdrawal.recall].recall.security
  @positions[security].add_withdrawal(withdrawal)
  @withdrawn.get_or_insert(withdrawal.recall, 0) += withdrawal.quantity
  @withdrawals[withdrawal.id] = entry
}
