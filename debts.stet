// Keeps track of which loans still owe shares on which recalls.

import ./entries { Allocation, Quantity, Release }
import ./index { Index }
import ./splitting { asked_of }

// The shares that are still unpaid on one allocation.
pub data Debt { recall: Text, loan: Text, unpaid: Int } where unpaid >= 0

// Where one recall's debts are in the list.
data Span { start: Int, end: Int }

// `all` has a debt for each allocation in one security, in the order they were committed. Calls
// find their way by the indexes, which leave out the debts that are at 0, so those slow nothing.
pub type Debts {
  pub readonly all: List<Debt> = [],
  spans: Map<Text, Span> = Map(),  // This is by recall.
  owing: Index = Index.new(),
  owing_by_loan: Map<Text, Index> = Map(),
}
  claim every _, span in @spans { 0 <= span.start <= span.end <= @all.size }
  claim every debt in @all { @spans.has(debt.recall) and @owing_by_loan.has(debt.loan) }
  claim every recall, span in @spans {
    every at, debt in @all { (debt.recall == recall) == (span.start <= at < span.end) }
  }

  claim every at: Int { @owing.has(at) == is_owing(@all, at) }
  claim every loan, owing in @owing_by_loan {
    every at: Int {
      owing.has(at) == (is_owing(@all, at) and @all[at].loan == loan)
    }
  }

spec fn is_owing(debts: [Debt], at: Int) -> Bool { 0 <= at < debts.size and debts[at].unpaid > 0 }

pub spec fn all_owed(debts: [Debt]) -> Int { debts.sum(debt => debt.unpaid) }

// All that's unpaid on one loan's allocations.
pub spec fn owed_by(loan: Str, debts: [Debt]) -> Int {
  debts.sum(debt => if debt.loan == loan { debt.unpaid } else { 0 })
}

// All that `releases` let one loan off.
pub spec fn released_to(loan: Str, releases: [Release]) -> Int {
  releases.sum(part => if part.loan == loan { part.quantity } else { 0 })
}

spec fn adds_debts(before: [Debt], after: [Debt], recall: Str, allocations: [Allocation]) -> Bool {
  after.size == before.size + allocations.size
    and every at, debt in before { after[at] == debt }
    and every at, part in allocations {
      debt = after[before.size + at]
      debt.recall == recall and debt.loan == part.loan and debt.unpaid == part.quantity
    }
}

// Whether these are the same debts, and none has grown.
pub spec fn is_reduced(before: [Debt], after: [Debt]) -> Bool {
  after.size == before.size and every at, debt in after {
    debt.recall == before[at].recall
      and debt.loan == before[at].loan
      and debt.unpaid <= before[at].unpaid
  }
}

// Whether only this loan's debts have shrunk, and each only once its older ones were at 0.
spec fn pays_oldest_first(before: [Debt], after: [Debt], loan: Str) -> Bool {
  is_reduced(before, after) and every at, debt in after {
    debt.unpaid == before[at].unpaid
      or (debt.loan == loan
        and every older in 0..at { after[older].loan != loan or after[older].unpaid == 0 })
  }
}

// Whether only the first `end` debts have shrunk, and each only once the newer of those were at 0.
spec fn releases_newest_first(before: [Debt], after: [Debt], end: Int) -> Bool {
  is_reduced(before, after) and end <= after.size and every at, debt in after {
    debt.unpaid == before[at].unpaid
      or (at < end and every newer in at + 1..end { after[newer].unpaid == 0 })
  }
}

// What comes of releasing all that's unpaid on each debt, from the last back, until that's
// `quantity` shares.
pub spec fn releases_from(debts: [Debt], quantity: Int) -> [Release] {
  last = debts.last() else return []
  if quantity <= 0 { return [] }

  share = min(quantity, last.unpaid)
  earlier = releases_from(debts[..debts.size - 1], quantity - share)
  if share == 0 {
    earlier
  } else {
    [Release { recall: last.recall, loan: last.loan, quantity: share }] + earlier
  }
}

proof fn passes_over_paid(debts: [Debt], from: Int, to: Int, quantity: Int) {
  require 0 <= from <= to <= debts.size, every at in from..to { debts[at].unpaid == 0 }

  claim releases_from(debts[..to], quantity) == releases_from(debts[..from], quantity)
  claim all_owed(debts[..to]) == all_owed(debts[..from])

  if from < to { passes_over_paid(debts, from, to - 1, quantity) }
}

pub spec fn Debts.has(self, recall: Str) -> Bool { @spans.has(recall) }

// How many of the debts are on earlier recalls.
pub spec fn Debts.start_of(self, recall: Str) -> Int {
  claim 0 <= result <= @end_of(recall)

  @spans.get(recall)?.start else 0
}

// How many of the debts are on this recall or on earlier ones.
pub spec fn Debts.end_of(self, recall: Str) -> Int {
  claim 0 <= result <= @all.size

  @spans.get(recall)?.end else 0
}

// Whether these are the debts `was`, and then a wholly unpaid one for each of a recall's
// allocations.
pub spec fn Debts.follows_recall(self, was: Debts, recall: Str, allocations: [Allocation]) -> Bool {
  adds_debts(was.all, @all, recall, allocations) and every id: Text {
    if id == recall {
      @spans.get(id) is some(span) and span.start == was.all.size and span.end == @all.size
    } else {
      @spans.get(id) == was.spans.get(id)
    }
  }
}

// Whether these are the debts `was`, after a loan has paid some of its own, the oldest first.
pub spec fn Debts.follows_return(self, was: Debts, loan: Str) -> Bool {
  identical(@spans, was.spans) and pays_oldest_first(was.all, @all, loan)
}

// Whether these are the debts `was`, after some were released, from `recall`'s last one back.
pub spec fn Debts.follows_withdrawal(self, was: Debts, recall: Str) -> Bool {
  identical(@spans, was.spans) and releases_newest_first(was.all, @all, was.end_of(recall))
}

// Whether a recall has a debt for each of its allocations, in order, and none for more than it
// asked.
pub spec fn Debts.fits(self, recall: Str, allocations: [Allocation]) -> Bool {
  @end_of(recall) - @start_of(recall) == allocations.size and every at, part in allocations {
    debt = @all[@start_of(recall) + at]
    debt.loan == part.loan and debt.unpaid <= part.quantity
  }
}

pub fn Debts.new() -> Debts { Debts {} }

// Returns a recall's debts, in the order of its allocations.
pub fn Debts.on(self, recall: Str) -> [Debt] {
  claim result == @all[@start_of(recall)..@end_of(recall)]

  span = @spans.get(recall) else return []
  @all[span.start..span.end]
}

// Adds a recall's allocations, which start wholly unpaid.
pub fn Debts.add(edit self, recall: Str, allocations: [Allocation]) {
  proved require not @has(recall)

  claim never panics
  claim @follows_recall(old self, recall, allocations)
  claim all_owed(@all) == all_owed(old @all) + allocations.sum(part => part.quantity)
  claim every loan: Text {
    owed_by(loan, @all) == owed_by(loan, old @all) + asked_of(loan, allocations)
  }

  @spans[recall] = Span { start: @all.size, end: @all.size }
  for at, part in allocations {
    invariant @follows_recall(old self, recall, allocations[..at])
    invariant all_owed(@all) == all_owed(old @all) + allocations[..at].sum(it => it.quantity)

    @push(Debt { recall, loan: part.loan, unpaid: part.quantity })
  }
}

fn Debts.push(edit self, debt: Debt) {
  proved require debt.unpaid > 0 and @has(debt.recall) and @end_of(debt.recall) == @all.size

  claim never panics
  claim @all == old @all + [debt]
  claim every id: Text {
    @spans.get(id)
      == if id == debt.recall {
        Span { start: (old self).start_of(id), end: @all.size }
      } else {
        (old @spans).get(id)
      }
  }

  @owing.push(@all.size)
  @owing_by_loan.get_or_insert(debt.loan, Index.new()).push(@all.size)
  @all.push(debt)
  @spans[debt.recall].end = @all.size
}

// Takes `quantity` shares off a loan's debts, the oldest first.
pub fn Debts.pay(edit self, loan: Str, quantity: Int) {
  proved require 0 <= quantity <= owed_by(loan, @all)

  claim never panics
  claim @follows_return(old self, loan)
  claim all_owed(@all) == all_owed(old @all) - quantity
  claim every id: Text {
    owed_by(id, @all) == owed_by(id, old @all) - if id == loan { quantity } else { 0 }
  }

  var left = quantity
  while left > 0 {
    invariant 0 <= left and @follows_return(old self, loan)
    invariant all_owed(@all) == all_owed(old @all) - (quantity - left)
    invariant every id: Text {
      owed_by(id, @all) == owed_by(id, old @all) - if id == loan { quantity - left } else { 0 }
    }

    at = @oldest_of(loan)
    paid = min(left, @all[at].unpaid)
    @reduce(at, paid)
    left -= paid
  }
}

// Returns what a withdrawal of `quantity` shares from `recall` would release. It starts at that
// recall's last debt, and works back.
pub fn Debts.releases_for(self, recall: Str, quantity: Quantity) -> List<Release> {
  proved require quantity <= all_owed(@all[..@end_of(recall)])

  claim never panics
  claim result == releases_from(@all[..@end_of(recall)], quantity)
  claim result.sum(part => part.quantity) == quantity
  claim every part in result { part.quantity >= 1 }

  var releases = List<Release>(), at = @spans[recall].end, left: Int = quantity
  while left > 0 {
    invariant 0 <= at <= @all.size and 0 <= left <= all_owed(@all[..at])
    invariant releases + releases_from(@all[..at], left)
      == releases_from(@all[..@end_of(recall)], quantity)
    invariant releases.sum(part => part.quantity) + left == quantity
    invariant every part in releases { part.quantity >= 1 }

    spec end = at
    at = @newest_before(at)
    proof passes_over_paid(@all, at + 1, end, left)
    debt = @all[at]
    released = min(left, debt.unpaid)
    releases.push(Release { recall: debt.recall, loan: debt.loan, quantity: released })
    left -= released
  }

  releases
}

// Takes off the debts what `releases_for` gave for `recall`.
pub fn Debts.release(edit self, recall: Str, releases: [Release]) {
  spec quantity = releases.sum(part => part.quantity)

  proved require @has(recall) and releases == releases_from(@all[..@end_of(recall)], quantity)

  claim never panics
  claim @follows_withdrawal(old self, recall)
  claim all_owed(@all) == all_owed(old @all) - quantity
  claim every loan: Text {
    owed_by(loan, @all) == owed_by(loan, old @all) - released_to(loan, releases)
  }

  var at = @spans[recall].end
  for done, part in releases {
    invariant 0 <= at <= @end_of(recall)
    invariant @follows_withdrawal(old self, recall)
    invariant releases[done..]
      == releases_from(@all[..at], quantity - releases[..done].sum(it => it.quantity))
    invariant done == releases.size
      or every newer in at..@end_of(recall) { @all[newer].unpaid == 0 }
    invariant all_owed(@all) == all_owed(old @all) - releases[..done].sum(it => it.quantity)
    invariant every loan: Text {
      owed_by(loan, @all) == owed_by(loan, old @all) - released_to(loan, releases[..done])
    }

    spec left = quantity - releases[..done].sum(it => it.quantity)
    spec end = at
    prove any debt in @all[..at] { debt.unpaid > 0 } by {
      if every i in 0..at { @all[i].unpaid == 0 } { passes_over_paid(@all, 0, at, left) }
    }

    at = @newest_before(at)
    proof passes_over_paid(@all, at + 1, end, left)
    prove part.loan == @all[at].loan and part.quantity == min(left, @all[at].unpaid) and left > 0
    prove releases[done + 1..] == releases_from(@all[..at], left - part.quantity)
    spec earlier = @all[..at]
    @reduce(at, part.quantity)
    prove @all[..at] == earlier
  }
}

// Finds the oldest debt that a loan hasn't paid in full.
fn Debts.oldest_of(self, loan: Str) -> Int {
  proved require any debt in @all { debt.loan == loan and debt.unpaid > 0 }

  claim never panics
  claim is_owing(@all, result) and @all[result].loan == loan
  claim every older in 0..result { @all[older].loan != loan or @all[older].unpaid == 0 }

  @owing_by_loan[loan].first() else panic("the loan owes something")
}

// Finds the last debt before `end` that isn't at 0.
fn Debts.newest_before(self, end: Int) -> Int {
  proved require 0 <= end <= @all.size and any debt in @all[..end] { debt.unpaid > 0 }

  claim never panics
  claim is_owing(@all, result) and result < end
  claim every newer in result + 1..end { @all[newer].unpaid == 0 }

  @owing.last_before(end) else panic("something is owed")
}

fn Debts.reduce(edit self, at: Int, quantity: Quantity) {
  proved require 0 <= at < @all.size and quantity <= @all[at].unpaid

  claim never panics
  claim @all == (old @all).with_item_at(at, Debt {
    ..(old @all)[at],
    unpaid: (old @all)[at].unpaid - quantity,
  })

  claim identical(@spans, old @spans)

  @all[at].unpaid -= quantity
  if @all[at].unpaid == 0 {
    @owing.remove(at)
    @owing_by_loan[@all[at].loan].remove(at)
  }
}
