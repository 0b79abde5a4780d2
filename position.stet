// The live balances in one security. Closed loans and settled recalls aren't kept here, so a long
// history doesn't slow a split or a return.

import ./entries { Loan, Quantity, Recall }
import ./splitting { Balance, allocate, asked_of, has_distinct_ids, shares_by_age }

// The shares that a recall is still waiting for.
pub data Outstanding { recall: Text, quantity: Quantity }

// Both lists have the oldest first.
pub type Position {
  pub readonly loans: List<Balance> = [],
  pub readonly recalls: List<Outstanding> = [],
}
  claim has_distinct_ids(@loans)
  claim every newer in 0..@loans.size {
    every older in 0..newer { @loans[older].opened <= @loans[newer].opened }
  }

  // What the borrowers owe is what the recalls are waiting for.
  claim @loans.sum(loan => loan.recalled) == @recalls.sum(recall => recall.quantity)

pub fn Position.new() -> Position { Position {} }

// A loan may be recorded late, so it goes in by its date, after any others of that date.
pub fn Position.add_loan(edit self, loan: Loan) {
  require @loans.all(other => other.loan != loan.id)

  at = @loans.find_where(other => other.opened > loan.opened) else @loans.size
  @loans.insert(at, Balance {
    loan: loan.id,
    opened: loan.opened,
    open: loan.quantity,
    recalled: 0,
  })
}

// Marks as recalled the shares that `allocate` gives for this recall.
pub fn Position.add_recall(edit self, recall: Recall) {
  spec allocations = allocate(old @loans, recall.quantity, recall.lot_size)

  claim if fails { identical(self, old self) }
  claim if succeeds {
    @recalls == old @recalls + [Outstanding { recall: recall.id, quantity: recall.quantity }]
  }

  claim @loans.size == old @loans.size
  claim if succeeds {
    every at, loan in old @loans {
      @loans[at] == Balance { ..loan, recalled: loan.recalled + asked_of(loan.loan, allocations) }
    }
  }

  shares = shares_by_age(@loans, recall.quantity, recall.lot_size)
  for at, share in shares { @loans[at].recalled += share }
  @recalls.push(Outstanding { recall: recall.id, quantity: recall.quantity })
}
