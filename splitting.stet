// Decides which loans give back the shares of a recall.

import time { Date }
import ./entries { Allocation, Quantity }

// A loan's balances. `open` is what the borrower holds, and `recalled` is the part of it that they
// have been asked for and haven't yet returned.
pub data Balance { loan: Text, opened: Date, open: Int, recalled: Int } where 0 <= recalled <= open

// The loans can't meet a recall. They could meet one for `most` shares, or for any fewer.
pub data Shortfall { most: Int }

fn Balance.available(self) -> Int { @open - @recalled }

// Returns the shares that each loan gives, as far as the loan that finishes the recall. `loans` has
// the oldest first.
pub fn shares_by_age(loans: [Balance], quantity: Quantity, lot_size: Quantity) -> List<Int> {
  var shares = List<Int>(), left: Int = quantity, most = 0
  for loan in loans {
    available = loan.available()
    if left <= available {
      shares.push(left)
      return shares
    }

    most = max(most, quantity - left + available)
    whole_lots = available - available % lot_size
    shares.push(whole_lots)
    left -= whole_lots
  }

  fail Shortfall { most }
}

// Names the loan that gives each of `shares`, and leaves out those that give nothing.
pub fn allocations_of(loans: [Balance], shares: [Int]) -> List<Allocation> {
  require shares.size <= loans.size

  var allocations = List<Allocation>()
  for at, quantity in shares {
    if quantity > 0 {
      allocations.push(Allocation { loan: loans[at].loan, quantity })
    }
  }

  allocations
}

pub fn allocate(loans: [Balance], quantity: Quantity, lot_size: Quantity) -> List<Allocation> {
  allocations_of(loans, shares_by_age(loans, quantity, lot_size))
}
