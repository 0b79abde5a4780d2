// The live balances in one security. Closed loans and settled recalls aren't kept here, and debts
// that are at 0 are never visited, so a long history doesn't slow a call.

import ./debts { Debts }
import ./entries { Loan, Recall, Release, Return, Settlement, Withdrawal }
import ./settling {
  Outstanding, deduct, due_to, given_to, has_distinct_recalls, is_oldest_first, settle,
  spares_newer, withdraw,
}
import ./splitting {
  Balance, allocate, allocations_of, asked_of, balance_by_id, has_distinct_ids, open_on,
  recalled_on, shares_by_age,
}

// A return is for more shares than its loan has open.
pub data Excess { open: Int }

// Both lists have the oldest first.
pub type Position {
  pub readonly loans: List<Balance> = [],
  pub readonly recalls: List<Outstanding> = [],
  pub readonly debts: Debts = Debts.new(),
}
  claim has_distinct_ids(@loans)
  claim has_distinct_recalls(@recalls)
  claim every newer in 0..@loans.size {
    every older in 0..newer { @loans[older].opened <= @loans[newer].opened }
  }

  // What the borrowers owe is what the recalls are waiting for.
  claim @loans.sum(loan => loan.recalled) == @recalls.sum(recall => recall.quantity)

pub fn Position.new() -> Position { Position {} }

// A loan may be recorded late, so it goes in by its date, after any others of that date.
pub fn Position.add_loan(edit self, loan: Loan) {
  proved require every other in @loans { other.loan != loan.id }

  claim @loans.size == old @loans.size + 1
  claim @loans.has(Balance { loan: loan.id, opened: loan.opened, open: loan.quantity, recalled: 0 })
  claim every balance in @loans {
    (old @loans).has(balance) or (balance.loan == loan.id and balance.opened == loan.opened)
  }

  claim every id: Text {
    open_on(id, @loans) == (if id == loan.id { loan.quantity } else { open_on(id, old @loans) })
      and recalled_on(id, @loans) == (if id == loan.id { 0 } else { recalled_on(id, old @loans) })
  }

  at = @loans.find_where(other => other.opened > loan.opened) else @loans.size
  @loans.insert(at, Balance {
    loan: loan.id,
    opened: loan.opened,
    open: loan.quantity,
    recalled: 0,
  })
}

// Marks as recalled the shares that `allocate` gives for this recall.
pub fn Position.add_recall(edit self, recall: Recall) {
  spec allocations = allocate(old @loans, recall.quantity, recall.lot_size)

  proved require every other in @recalls { other.recall != recall.id }

  claim if fails { identical(self, old self) }
  claim if succeeds {
    @recalls == old @recalls + [Outstanding { recall: recall.id, quantity: recall.quantity }]
  }

  claim @loans.size == old @loans.size
  claim if succeeds {
    every at, loan in old @loans {
      @loans[at] == Balance { ..loan, recalled: loan.recalled + asked_of(loan.loan, allocations) }
    }
  }

  claim if succeeds {
    every id: Text {
      open_on(id, @loans) == open_on(id, old @loans)
        and recalled_on(id, @loans) == recalled_on(id, old @loans) + asked_of(id, allocations)
    }
  }

  claim if succeeds {
    every id: Text {
      due_to(id, @recalls)
        == if id == recall.id { recall.quantity } else { due_to(id, old @recalls) }
    }
  }

  shares = shares_by_age(@loans, recall.quantity, recall.lot_size)
  @debts.add(recall.id, allocations_of(@loans, shares))
  for at, share in shares { @loans[at].recalled += share }
  prove every id: Text {
    recalled_on(id, @loans) == recalled_on(id, old @loans) + asked_of(id, allocations)
  } by {
    balance_by_id(old @loans, id)
    balance_by_id(@loans, id)
  }

  @recalls.push(Outstanding { recall: recall.id, quantity: recall.quantity })
}

// Returns what a return would settle. Only shares that were recalled from its loan settle anything,
// and they go to the security's oldest recalls, whichever loans those named.
pub fn Position.settlements_for(self, returned: Return) -> List<Settlement> {
  claim succeeds
    == @loans.any(loan => loan.loan == returned.loan and returned.quantity <= loan.open)
  claim if succeeds { is_oldest_first(result, @recalls) }
  claim if succeeds {
    result.sum(part => part.quantity) == min(returned.quantity, recalled_on(returned.loan, @loans))
  }

  loan = @loans[@place_of(returned)]
  settle(@recalls, min(returned.quantity, loan.recalled))
}

// Takes a return off its loan and that loan's debts, and off the recalls that `settlements_for`
// gives for it.
pub fn Position.add_return(edit self, returned: Return) {
  claim succeeds
    == (old @loans).any(loan => loan.loan == returned.loan and returned.quantity <= loan.open)
  claim if fails { identical(self, old self) }
  claim spares_newer(old @recalls, @recalls)
  claim every id: Text { due_to(id, @recalls) <= due_to(id, old @recalls) }
  claim if succeeds {
    @recalls.sum(recall => recall.quantity)
      == (old @recalls).sum(recall => recall.quantity)
        - (old self).settlements_for(returned).sum(part => part.quantity)
  }

  claim if succeeds {
    @loans.sum(loan => loan.open) == (old @loans).sum(loan => loan.open) - returned.quantity
  }

  claim if succeeds {
    every id: Text {
      back = if id == returned.loan { returned.quantity } else { 0 }
      open_on(id, @loans) == open_on(id, old @loans) - back
        and recalled_on(id, @loans) == max(recalled_on(id, old @loans) - back, 0)
    }
  }

  claim if succeeds {
    every id: Text {
      due_to(id, @recalls)
        == due_to(id, old @recalls) - given_to(id, (old self).settlements_for(returned))
    }
  }

  at = @place_of(returned)
  settled = min(returned.quantity, @loans[at].recalled)
  settlements = settle(@recalls, settled)
  deduct(edit @recalls, settlements)
  @debts.pay(returned.loan, settled)
  @loans[at].recalled -= settled
  @loans[at].open -= returned.quantity
  if @loans[at].open == 0 { _ = @loans.remove(at) }
}

// Returns what a withdrawal would release.
pub fn Position.releases_for(self, withdrawal: Withdrawal) -> List<Release> {
  proved require withdrawal.quantity <= due_to(withdrawal.recall, @recalls)

  @debts.releases_for(withdrawal.recall, withdrawal.quantity)
}

// Takes a withdrawal off its recall, and off the debts and loans that `releases_for` gives for it.
pub fn Position.add_withdrawal(edit self, withdrawal: Withdrawal) {
  proved require withdrawal.quantity <= due_to(withdrawal.recall, @recalls)

  releases = @releases_for(withdrawal)
  at = @recalls.find_where(it => it.recall == withdrawal.recall) else panic("the recall is waiting")
  withdraw(edit @recalls, at, withdrawal.quantity)
  @debts.release(withdrawal.recall, releases)
  release_loans(edit @loans, releases)
}

// This totals the releases first, so that it needn't search the loans for each one.
fn release_loans(edit loans: List<Balance>, releases: [Release]) {
  var released = Map<Text, Int>()
  for part in releases { released.get_or_insert(part.loan, 0) += part.quantity }
  for edit loan in loans {
    if released.get(loan.loan) is some(quantity) { loan.recalled -= quantity }
  }
}

// Finds a return's loan, and checks that it has that many shares open.
fn Position.place_of(self, returned: Return) -> Int {
  at = @loans.find_where(loan => loan.loan == returned.loan) else fail Excess { open: 0 }
  if returned.quantity > @loans[at].open { fail Excess { open: @loans[at].open } }
  at
}
