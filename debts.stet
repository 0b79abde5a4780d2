// Keeps track of which loans still owe shares on which recalls.

import sorted { SortedMap }
import ./entries { Allocation, Quantity, Release }

// The shares that are still unpaid on one allocation.
pub data Debt { recall: Text, loan: Text, unpaid: Int } where unpaid >= 0

// Where one recall's debts are in the list.
data Span { start: Int, end: Int }

// Some positions in a list of debts.
type Index = SortedMap<Int, ()>

// `all` has a debt for each allocation in one security, in the order they were committed. Calls
// find their way by the indexes, which leave out the debts that are at 0, so those slow nothing.
pub type Debts {
  pub readonly all: List<Debt> = [],
  spans: Map<Text, Span> = Map(),  // This is by recall.
  owing: Index = SortedMap.new(),
  owing_by_loan: Map<Text, Index> = Map(),
}
  claim every _, span in @spans { 0 <= span.start <= span.end <= @all.size }
  claim @owing.is_valid() and every at: Int { @owing.has(at) == is_owing(@all, at) }
  claim every debt in @all { @owing_by_loan.has(debt.loan) }
  claim every loan, owing in @owing_by_loan {
    owing.is_valid() and every at: Int {
      owing.has(at) == (is_owing(@all, at) and @all[at].loan == loan)
    }
  }

spec fn is_owing(debts: [Debt], at: Int) -> Bool { 0 <= at < debts.size and debts[at].unpaid > 0 }

// All that's unpaid on one loan's allocations.
pub spec fn owed_by(loan: Str, debts: [Debt]) -> Int {
  debts.sum(debt => if debt.loan == loan { debt.unpaid } else { 0 })
}

// All that `releases` let one loan off.
pub spec fn released_to(loan: Str, releases: [Release]) -> Int {
  releases.sum(part => if part.loan == loan { part.quantity } else { 0 })
}

pub fn Debts.new() -> Debts { Debts {} }

// Returns a recall's debts, in the order of its allocations.
pub fn Debts.on(self, recall: Str) -> [Debt] {
  span = @spans.get(recall) else return []
  @all[span.start..span.end]
}

// Adds a recall's allocations, which start wholly unpaid.
pub fn Debts.add(edit self, recall: Str, allocations: [Allocation]) {
  start = @all.size
  for part in allocations {
    @push(Debt { recall, loan: part.loan, unpaid: part.quantity })
  }

  @spans[recall] = Span { start, end: @all.size }
}

fn Debts.push(edit self, debt: Debt) {
  proved require debt.unpaid > 0

  _ = @owing.put(@all.size, ())
  _ = @owing_by_loan.get_or_insert(debt.loan, SortedMap.new()).put(@all.size, ())
  @all.push(debt)
}

// Takes `quantity` shares off a loan's debts, the oldest first.
pub fn Debts.pay(edit self, loan: Str, quantity: Int) {
  proved require 0 <= quantity <= owed_by(loan, @all)

  claim owed_by(loan, @all) == owed_by(loan, old @all) - quantity

  var left = quantity
  while left > 0 {
    invariant 0 <= left and owed_by(loan, @all) - left == owed_by(loan, old @all) - quantity

    at = @oldest_of(loan)
    paid = min(left, @all[at].unpaid)
    @reduce(at, paid)
    left -= paid
  }
}

// Returns what a withdrawal of `quantity` shares from `recall` would release. It starts at that
// recall's last debt, and works back.
pub fn Debts.releases_for(self, recall: Str, quantity: Quantity) -> List<Release> {
  var releases = List<Release>(), at = @spans[recall].end, left: Int = quantity
  while left > 0 {
    at = @newest_before(at)
    debt = @all[at]
    released = min(left, debt.unpaid)
    releases.push(Release { recall: debt.recall, loan: debt.loan, quantity: released })
    left -= released
  }

  releases
}

// Takes off the debts what `releases_for` gave for `recall`.
pub fn Debts.release(edit self, recall: Str, releases: [Release]) {
  var at = @spans[recall].end
  for part in releases {
    at = @newest_before(at)
    @reduce(at, part.quantity)
  }
}

// Finds the oldest debt that a loan hasn't paid in full.
fn Debts.oldest_of(self, loan: Str) -> Int {
  proved require any debt in @all { debt.loan == loan and debt.unpaid > 0 }

  claim is_owing(@all, result) and @all[result].loan == loan
  claim every debt in @all[..result] { debt.loan != loan or debt.unpaid == 0 }

  (@owing_by_loan[loan].first() else panic("the loan owes something")).key
}

// Finds the last debt before `end` that isn't at 0.
fn Debts.newest_before(self, end: Int) -> Int {
  proved require 0 <= end <= @all.size and any debt in @all[..end] { debt.unpaid > 0 }

  claim is_owing(@all, result) and result < end
  claim every debt in @all[result + 1..end] { debt.unpaid == 0 }

  var earlier = @owing.iter().less_than(end).descending()
  (earlier.next() else panic("something is owed")).key
}

fn Debts.reduce(edit self, at: Int, quantity: Quantity) {
  proved require 0 <= at < @all.size and quantity <= @all[at].unpaid

  @all[at].unpaid -= quantity
  if @all[at].unpaid == 0 {
    _ = @owing.remove(at)
    _ = @owing_by_loan[@all[at].loan].remove(at)
  }
}
