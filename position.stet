// The live balances in one security. Closed loans and settled recalls aren't kept here, and debts
// that are at 0 are never visited, so a long history doesn't slow a call.

part proofs/position

import ./debts { Debts, all_owed, owed_by, released_to, releases_from }
import ./entries { Allocation, Loan, Recall, Release, Return, Settlement, Withdrawal }
import ./settling {
  Outstanding, deduct, due_to, given_to, has_distinct_recalls, is_oldest_first, is_withdrawn,
  settle, spares_newer, withdraw,
}
import ./splitting {
  Balance, allocate, allocations_of, asked_of, balance_by_id, can_meet, has_distinct_ids, open_on,
  recalled_on, shares_by_age,
}

// A return is for more shares than its loan has open.
pub data Excess { open: Int }

// Both lists have the oldest first.
pub type Position {
  pub readonly loans: List<Balance> = [],
  pub readonly recalls: List<Outstanding> = [],
  pub readonly debts: Debts = Debts.new(),
}
  claim has_distinct_ids(@loans)
  claim has_distinct_recalls(@recalls)
  claim every newer in 0..@loans.size {
    every older in 0..newer { @loans[older].opened <= @loans[newer].opened }
  }

  // What the borrowers owe is what the recalls are waiting for.
  claim @loans.sum(loan => loan.recalled) == @recalls.sum(recall => recall.quantity)

  // What a loan owes is what's unpaid on its allocations.
  claim every id: Text { recalled_on(id, @loans) == owed_by(id, @debts.all) }
  claim all_owed(@debts.all) == @recalls.sum(recall => recall.quantity)
  claim is_covered(@recalls, @debts)

// Whether what's unpaid on the recalls after a waiting one is no more than those recalls wait for.
// So the rest of what's unpaid covers it, and a withdrawal always finds enough to release without
// touching them.
spec fn is_covered(recalls: [Outstanding], debts: Debts) -> Bool {
  opaque
  every at, waiting in recalls {
    debts.has(waiting.recall)
      and all_owed(debts.all[debts.end_of(waiting.recall)..])
        <= recalls[at + 1..].sum(it => it.quantity)
      and every older in 0..at {
        debts.end_of(recalls[older].recall) <= debts.end_of(waiting.recall)
      }
  }
}

pub fn Position.new() -> Position { Position {} }

// A loan may be recorded late, so it goes in by its date, after any others of that date.
pub fn Position.add_loan(edit self, loan: Loan) {
  proved require every other in @loans { other.loan != loan.id }

  claim @loans.size == old @loans.size + 1
  claim @loans.has(Balance { loan: loan.id, opened: loan.opened, open: loan.quantity, recalled: 0 })
  claim every balance in @loans {
    (old @loans).has(balance) or (balance.loan == loan.id and balance.opened == loan.opened)
  }

  claim every id: Text {
    open_on(id, @loans) == (if id == loan.id { loan.quantity } else { open_on(id, old @loans) })
      and recalled_on(id, @loans) == (if id == loan.id { 0 } else { recalled_on(id, old @loans) })
  }

  at = @loans.find_where(other => other.opened > loan.opened) else @loans.size
  @loans.insert(at, Balance {
    loan: loan.id,
    opened: loan.opened,
    open: loan.quantity,
    recalled: 0,
  })
}

// Marks as recalled the shares that `allocate` gives for this recall.
pub fn Position.add_recall(edit self, recall: Recall) {
  spec allocations = allocate(old @loans, recall.quantity, recall.lot_size)

  proved require every other in @recalls { other.recall != recall.id }
  proved require not @debts.has(recall.id)

  claim if fails { identical(self, old self) }
  claim if succeeds {
    @recalls == old @recalls + [Outstanding { recall: recall.id, quantity: recall.quantity }]
  }

  claim succeeds == can_meet(old @loans, recall.quantity, recall.lot_size)
  claim never panics
  claim if succeeds { @debts.follows_recall(old @debts, recall.id, allocations) }
  claim @loans.size == old @loans.size
  claim if succeeds {
    every at, loan in old @loans {
      @loans[at] == Balance { ..loan, recalled: loan.recalled + asked_of(loan.loan, allocations) }
    }
  }

  claim if succeeds {
    every id: Text {
      open_on(id, @loans) == open_on(id, old @loans)
        and recalled_on(id, @loans) == recalled_on(id, old @loans) + asked_of(id, allocations)
    }
  }

  claim if succeeds {
    every id: Text {
      due_to(id, @recalls)
        == if id == recall.id { recall.quantity } else { due_to(id, old @recalls) }
    }
  }

  shares = shares_by_age(@loans, recall.quantity, recall.lot_size)
  @debts.add(recall.id, allocations_of(@loans, shares))
  for at, share in shares { @loans[at].recalled += share }
  prove every id: Text {
    recalled_on(id, @loans) == recalled_on(id, old @loans) + asked_of(id, allocations)
  } by {
    balance_by_id(old @loans, id)
    balance_by_id(@loans, id)
  }

  @recalls.push(Outstanding { recall: recall.id, quantity: recall.quantity })
  proof covers_recall(
    old @recalls,
    old @debts,
    @debts,
    Outstanding { recall: recall.id, quantity: recall.quantity },
    allocations,
  )
}

// Returns what a return would settle. Only shares that were recalled from its loan settle anything,
// and they go to the security's oldest recalls, whichever loans those named.
pub fn Position.settlements_for(self, returned: Return) -> List<Settlement> {
  claim succeeds
    == @loans.any(loan => loan.loan == returned.loan and returned.quantity <= loan.open)
  claim if succeeds { is_oldest_first(result, @recalls) }
  claim if succeeds {
    result.sum(part => part.quantity) == min(returned.quantity, recalled_on(returned.loan, @loans))
  }

  loan = @loans[@place_of(returned)]
  settle(@recalls, min(returned.quantity, loan.recalled))
}

// Takes a return off its loan and that loan's debts, and off the recalls that `settlements_for`
// gives for it.
pub fn Position.add_return(edit self, returned: Return) {
  claim succeeds
    == (old @loans).any(loan => loan.loan == returned.loan and returned.quantity <= loan.open)
  claim if fails { identical(self, old self) }
  claim spares_newer(old @recalls, @recalls)
  claim if succeeds { @debts.follows_return(old @debts, returned.loan) }
  claim if succeeds {
    @recalls.sum(recall => recall.quantity)
      == (old @recalls).sum(recall => recall.quantity)
        - (old self).settlements_for(returned).sum(part => part.quantity)
  }

  claim if succeeds {
    @loans.sum(loan => loan.open) == (old @loans).sum(loan => loan.open) - returned.quantity
  }

  claim if succeeds {
    every id: Text {
      back = if id == returned.loan { returned.quantity } else { 0 }
      open_on(id, @loans) == open_on(id, old @loans) - back
        and recalled_on(id, @loans) == max(recalled_on(id, old @loans) - back, 0)
    }
  }

  claim if succeeds {
    every id: Text {
      due_to(id, @recalls)
        == due_to(id, old @recalls) - given_to(id, (old self).settlements_for(returned))
    }
  }

  at = @place_of(returned)
  settled = min(returned.quantity, @loans[at].recalled)
  settlements = settle(@recalls, settled)
  deduct(edit @recalls, settlements)
  @debts.pay(returned.loan, settled)
  proof covers_return(old @recalls, @recalls, old @debts, @debts, returned.loan)
  @loans[at].recalled -= settled
  @loans[at].open -= returned.quantity
  if @loans[at].open == 0 { _ = @loans.remove(at) }
}

// Returns what a withdrawal would release.
pub fn Position.releases_for(self, withdrawal: Withdrawal) -> List<Release> {
  proved require withdrawal.quantity <= due_to(withdrawal.recall, @recalls)

  claim never panics
  claim result == releases_from(@debts.all[..@debts.end_of(withdrawal.recall)], withdrawal.quantity)
  claim result.sum(part => part.quantity) == withdrawal.quantity
  claim every part in result { part.quantity >= 1 }

  spec at = @recalls.find_where(it => it.recall == withdrawal.recall) else 0
  prove withdrawal.quantity <= @recalls[at].quantity and @recalls[at].recall == withdrawal.recall
  prove all_owed(@debts.all[@debts.end_of(withdrawal.recall)..])
    <= @recalls[at + 1..].sum(it => it.quantity)
  @debts.releases_for(withdrawal.recall, withdrawal.quantity)
}

// Takes a withdrawal off its recall, and off the debts and loans that `releases_for` gives for it.
pub fn Position.add_withdrawal(edit self, withdrawal: Withdrawal) {
  proved require withdrawal.quantity <= due_to(withdrawal.recall, @recalls)

  claim never panics
  claim @debts.follows_withdrawal(old @debts, withdrawal.recall)
  claim any at, waiting in old @recalls {
    waiting.recall == withdrawal.recall
      and is_withdrawn(old @recalls, @recalls, at, withdrawal.quantity)
  }

  claim @loans.size == old @loans.size
  claim every at, loan in @loans {
    loan.loan == (old @loans)[at].loan and loan.opened == (old @loans)[at].opened
  }

  claim every id: Text {
    off = if id == withdrawal.recall { withdrawal.quantity } else { 0 }
    open_on(id, @loans) == open_on(id, old @loans)
      and recalled_on(id, @loans)
        == recalled_on(id, old @loans) - released_to(id, (old self).releases_for(withdrawal))
      and due_to(id, @recalls) == due_to(id, old @recalls) - off
  }

  releases = @releases_for(withdrawal)
  at = @recalls.find_where(it => it.recall == withdrawal.recall) else panic("the recall is waiting")
  withdraw(edit @recalls, at, withdrawal.quantity)
  @debts.release(withdrawal.recall, releases)
  proof covers_withdrawal(old @recalls, @recalls, old @debts, @debts, at, withdrawal.quantity)
  release_loans(edit @loans, releases)
  proof totals_of_released(old @loans, @loans, releases)
}

// This totals the releases first, so that it needn't search the loans for each one.
fn release_loans(edit loans: List<Balance>, releases: [Release]) {
  proved require has_distinct_ids(loans) and every part in releases { part.quantity >= 1 }
  proved require every id: Text { released_to(id, releases) <= recalled_on(id, loans) }

  claim never panics
  claim are_released(old loans, loans, releases)

  var released = Map<Text, Int>()
  for at, part in releases {
    invariant every id: Text { (released.get(id) else 0) == released_to(id, releases[..at]) }

    proof balance_by_id(loans, part.loan)
    prove released_to(part.loan, releases[..at]) + part.quantity <= released_to(part.loan, releases)
    released.get_or_insert(part.loan, 0) += part.quantity
  }

  for at in 0..loans.size {
    invariant loans.size == (old loans).size and every other, loan in old loans {
      loans[other].loan == loan.loan
        and loans[other].opened == loan.opened
        and loans[other].open == loan.open
        and loans[other].recalled
          == loan.recalled - if other < at { released_to(loan.loan, releases) } else { 0 }
    }

    proof balance_by_id(old loans, loans[at].loan)
    if released.get(loans[at].loan) is some(quantity) { loans[at].recalled -= quantity }
  }
}

spec fn are_released(before: [Balance], after: [Balance], releases: [Release]) -> Bool {
  after.size == before.size and every at, loan in after {
    loan.loan == before[at].loan
      and loan.opened == before[at].opened
      and loan.open == before[at].open
      and loan.recalled == before[at].recalled - released_to(loan.loan, releases)
  }
}

// Finds a return's loan, and checks that it has that many shares open.
fn Position.place_of(self, returned: Return) -> Int {
  at = @loans.find_where(loan => loan.loan == returned.loan) else fail Excess { open: 0 }
  if returned.quantity > @loans[at].open { fail Excess { open: @loans[at].open } }
  at
}
