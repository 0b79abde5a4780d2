// Decides which loans give back the shares of a recall.

import time { Date }
import ./entries { Allocation, Quantity }

// A loan's balances. `open` is what the borrower holds, and `recalled` is the part of it that they
// have been asked for and haven't yet returned.
pub data Balance { loan: Text, opened: Date, open: Int, recalled: Int } where 0 <= recalled <= open

// The loans can't meet a recall. They could meet one for `most` shares, or for any fewer.
pub data Shortfall { most: Int }

// The most that these loans can give if none of them gives an odd lot.
spec fn in_whole_lots(loans: [Balance], lot_size: Quantity) -> Int {
  loans.sum(loan => (loan.open - loan.recalled) / lot_size * lot_size)
}

// Whether some loan could be the last, once the older ones have given all their whole lots.
pub spec fn can_meet(loans: [Balance], quantity: Int, lot_size: Quantity) -> Bool {
  any last in 0..loans.size {
    quantity <= in_whole_lots(loans[..last], lot_size) + loans[last].open - loans[last].recalled
  }
}

// Whether `most` is the largest recall that the loans can meet, or 0 if they can meet none. They
// may have more shares than that, but no recall can be for more than an Int holds.
pub spec fn is_largest(most: Int, loans: [Balance], lot_size: Quantity) -> Bool {
  (most == 0 or can_meet(loans, most, lot_size))
    and (most == Int.max_value() or not can_meet(loans, most + 1, lot_size))
}

// All that these loans have open and not yet recalled.
pub spec fn unrecalled(loans: [Balance]) -> Int { loans.sum(loan => loan.open - loan.recalled) }

pub spec fn is_all_recalled(loans: [Balance]) -> Bool {
  every loan in loans { loan.recalled == loan.open }
}

// Whether there's something to recall, one recall can be for that many shares, and no loan but the
// newest that has any would give an odd lot.
pub spec fn can_meet_all(loans: [Balance], lot_size: Quantity) -> Bool {
  1 <= unrecalled(loans) <= Int.max_value() and every newer in 0..loans.size {
    every older in 0..newer {
      loans[newer].recalled == loans[newer].open
        or (loans[older].open - loans[older].recalled) % lot_size == 0
    }
  }
}

pub spec fn has_distinct_ids(loans: [Balance]) -> Bool {
  every a in 0..loans.size {
    every b in 0..a { loans[a].loan != loans[b].loan }
  }
}

// The shares that one loan has open, which is 0 if it isn't among `loans`.
pub spec fn open_on(loan: Str, loans: [Balance]) -> Int {
  loans.sum(balance => if balance.loan == loan { balance.open } else { 0 })
}

pub spec fn recalled_on(loan: Str, loans: [Balance]) -> Int {
  loans.sum(balance => if balance.loan == loan { balance.recalled } else { 0 })
}

// Among loans with distinct ids, those sums are just a lookup.
pub proof fn balance_by_id(loans: [Balance], id: Str) {
  require has_distinct_ids(loans)

  claim if loans.first_where(balance => balance.loan == id) is some(balance) {
    open_on(id, loans) == balance.open and recalled_on(id, loans) == balance.recalled
  } else {
    open_on(id, loans) == 0 and recalled_on(id, loans) == 0
  }
}

// All that `allocations` ask of one loan.
pub spec fn asked_of(loan: Str, allocations: [Allocation]) -> Int {
  allocations.sum(part => if part.loan == loan { part.quantity } else { 0 })
}

spec fn left_after(loan: Balance, allocations: [Allocation]) -> Int {
  loan.open - loan.recalled - asked_of(loan.loan, allocations)
}

// Rules 1 to 4 of NOTES.md, for a split of `quantity` shares among `loans`. However the allocations
// are listed, only the newest loan that gives any shares may give an odd lot.
pub spec fn is_lawful(
  allocations: [Allocation],
  loans: [Balance],
  quantity: Int,
  lot_size: Quantity,
) -> Bool {
  allocations.sum(part => part.quantity) == quantity
    and every part in allocations {
      any loan in loans { loan.loan == part.loan }
    }
    and every loan in loans { left_after(loan, allocations) >= 0 }
    and every at in 0..allocations.size - 1 { allocations[at].quantity % lot_size == 0 }
    and every newer in 0..loans.size {
      every older in 0..newer {
        asked_of(loans[newer].loan, allocations) == 0
          or (left_after(loans[older], allocations) < lot_size
            and asked_of(loans[older].loan, allocations) % lot_size == 0)
      }
    }
}

// Whether `allocations` ask each loan for all that it has unrecalled.
pub spec fn asks_for_all(allocations: [Allocation], loans: [Balance]) -> Bool {
  every loan in loans { left_after(loan, allocations) == 0 }
}

// Returns the shares that each loan gives, as far as the loan that finishes the recall. `loans` has
// the oldest first.
pub fn shares_by_age(loans: [Balance], quantity: Quantity, lot_size: Quantity) -> List<Int> {
  claim succeeds == can_meet(loans, quantity, lot_size)
  claim if fails Shortfall(shortfall) { is_largest(shortfall.most, loans, lot_size) }
  claim if succeeds { 1 <= result.size <= loans.size and result.sum() == quantity }
  claim if succeeds { result[result.size - 1] > 0 }
  claim if succeeds {
    every at, share in result { 0 <= share and loans[at].recalled + share <= loans[at].open }
  }

  // Each loan before the last gives whole lots, and has no whole lot left afterward.
  claim if succeeds {
    every at in 0..result.size - 1 {
      result[at] % lot_size == 0 and loans[at].open - loans[at].recalled - result[at] < lot_size
    }
  }

  var shares = List<Int>(), left: Int = quantity, most = 0
  for at, loan in loans {
    invariant shares.size == at and left >= 1 and shares.sum() + left == quantity
    invariant shares.sum() == in_whole_lots(loans[..at], lot_size)

    // No loan so far could have finished a recall of more than `most`.
    invariant every last in 0..at {
      in_whole_lots(loans[..last], lot_size) + loans[last].open - loans[last].recalled <= most
    }

    available = loan.open - loan.recalled
    if left <= available {
      shares.push(left)
      return shares
    }

    most = max(most, quantity - left + available)
    whole_lots = available / lot_size * lot_size
    shares.push(whole_lots)
    left -= whole_lots
  }

  fail Shortfall { most }
}

// Names the loan that gives each of `shares`, and leaves out those that give nothing.
pub fn allocations_of(loans: [Balance], shares: [Int]) -> List<Allocation> {
  require shares.size <= loans.size
  proved require every share in shares { share >= 0 }

  claim result.sum(part => part.quantity) == shares.sum()
  claim every part in result {
    any loan in loans { loan.loan == part.loan }
  }

  claim every at in 0..result.size - 1 {
    any from in 0..shares.size - 1 { result[at].quantity == shares[from] }
  }

  claim if has_distinct_ids(loans) {
    every at, loan in loans { asked_of(loan.loan, result) == (shares.get(at) else 0) }
  }

  var allocations = List<Allocation>()
  for at, quantity in shares {
    invariant every part in allocations {
      any from in 0..at { part.quantity == shares[from] }
    }

    invariant if has_distinct_ids(loans) {
      every other, loan in loans {
        asked_of(loan.loan, allocations) == if other < at { shares[other] } else { 0 }
      }
    }

    if quantity > 0 {
      allocations.push(Allocation { loan: loans[at].loan, quantity })
    }
  }

  allocations
}

pub fn allocate(loans: [Balance], quantity: Quantity, lot_size: Quantity) -> List<Allocation> {
  claim succeeds == can_meet(loans, quantity, lot_size)
  claim if fails Shortfall(shortfall) { is_largest(shortfall.most, loans, lot_size) }
  claim if succeeds and has_distinct_ids(loans) { is_lawful(result, loans, quantity, lot_size) }

  allocations_of(loans, shares_by_age(loans, quantity, lot_size))
}

// Asks each loan for all that it has unrecalled. That's the split of a recall for the total, so it
// fails if a loan before the last would have to give an odd lot.
pub fn allocate_all(loans: [Balance], lot_size: Quantity) -> (Quantity, List<Allocation>) {
  claim succeeds == can_meet_all(loans, lot_size)
  claim if fails Shortfall(shortfall) { is_largest(shortfall.most, loans, lot_size) }
  claim if fails Shortfall(shortfall) and is_all_recalled(loans) { shortfall.most == 0 }
  claim if succeeds { result.0 == unrecalled(loans) }
  claim if succeeds {
    allocate(loans, result.0, lot_size) returns parts and parts == result.1
  }

  claim if succeeds and has_distinct_ids(loans) { asks_for_all(result.1, loans) }

  var total = 0
  for at, loan in loans {
    invariant total == unrecalled(loans[..at])

    total = total.checked_add(loan.open - loan.recalled) else {
      // No recall can be for that many. The loans may fall short of even the largest.
      _ = shares_by_age(loans, Int.max_value(), lot_size)
      fail Shortfall { most: Int.max_value() }
    }
  }

  if total == 0 { fail Shortfall { most: 0 } }
  proof if shares_by_age(loans, total, lot_size) returns shares { leaves_nothing(loans, shares) }
  (total, allocate(loans, total, lot_size))
}

// If no loan gives more than it has, the shares can only reach the total if each gives all.
proof fn leaves_nothing(loans: [Balance], shares: [Int]) {
  require shares.size <= loans.size
  require every at, share in shares { loans[at].recalled + share <= loans[at].open }

  claim shares.sum() <= unrecalled(loans)
  claim if shares.sum() == unrecalled(loans) {
    every at, loan in loans { loan.recalled + (shares.get(at) else 0) == loan.open }
  }

  if loans.size > 0 {
    leaves_nothing(loans[..loans.size - 1], shares[..min(shares.size, loans.size - 1)])
  }
}
