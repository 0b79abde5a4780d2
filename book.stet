// The state that a journal's entries add up to. New entries and replayed ones take the same path.

import ./debts { Debt, Debts, released_to, releases_from }
import ./entries {
  Allocation, Entry, FullRecall, Loan, Recall, RecallEntry, Release, Return, ReturnEntry,
  Settlement, Withdrawal, WithdrawalEntry,
}
import ./marks { Mark, empty_mark }
import ./position { Excess, Position }
import ./refusals { Refusal, id_taken, is_true_of_id }
import ./settling { Outstanding, due_to, given_to, is_oldest_first, is_withdrawn, spares_newer }
import ./splitting {
  Balance, Shortfall, allocate, allocate_all, asked_of, asks_for_all, can_meet, can_meet_all,
  is_all_recalled, is_largest, is_lawful, is_most, open_on, recalled_on,
}

// `open` is what the borrower still holds, and `recalled` is the part of it that they owe.
pub data LoanState { loan: Loan, open: Int, recalled: Int }

// The shares that a loan still owes on one allocation, which may be 0.
pub data Unpaid { loan: Text, quantity: Int }

// `outstanding` is what the recall is still waiting for, which is 0 once it's all been settled or
// withdrawn. `unpaid` has an item for each allocation, in the same order. It needn't add up to
// `outstanding`, since a return pays its own loan's allocations but settles the oldest recall.
pub data RecallState {
  recall: Recall,
  allocations: List<Allocation>,
  outstanding: Int,
  withdrawn: Int,
  unpaid: List<Unpaid>,
}

// Positions are kept by security, and the rest by id, in the order they were recorded.
pub type Book {
  positions: Map<Text, Position> = Map(),
  loans: Map<Text, Loan> = Map(),
  recalls: Map<Text, RecallEntry> = Map(),
  returns: Map<Text, ReturnEntry> = Map(),
  withdrawals: Map<Text, WithdrawalEntry> = Map(),
  withdrawn: Map<Text, Int> = Map(),  // This has the total for each recall that has any.
  full_recalls: Set<Text> = Set(),    // These left nothing in their security unrecalled.
  marks: List<Mark> = [empty_mark],   // The book has had each of these in turn.
}
  claim @marks.first() == empty_mark
  claim every at, mark in @marks { mark.size == at }
  claim every id, loan in @loans { loan.id == id and @positions.has(loan.security) }
  claim every id, entry in @recalls { entry.recall.id == id }
  claim every id: Text { @recalls.has(id) or not @full_recalls.has(id) }
  claim every _, position in @positions {
    every id, loan in @loans { open_on(id, position.loans) <= loan.quantity }
  }

  // A balance is kept under its own loan's security and date, which decide when it's recalled.
  claim every security, position in @positions {
    every balance in position.loans {
      @loans.get(balance.loan) is some(loan)
        and loan.security == security
        and loan.opened == balance.opened
    }
  }

  claim every security, position in @positions {
    every waiting in position.recalls {
      @recalls.get(waiting.recall) is some(entry) and entry.recall.security == security
    }
  }

  // A recall's debts are its allocations.
  claim every _, position in @positions {
    every id: Text { @recalls.has(id) or not position.debts.has(id) }
  }

  claim every id, entry in @recalls {
    @positions.get(entry.recall.security) is some(position)
      and position.debts.fits(id, entry.allocations)
  }

  // Every share of a recall is settled, withdrawn or still awaited.
  claim every id, quantity in @withdrawn { @recalls.has(id) and quantity > 0 }
  claim every id: Text { @recalls.has(id) or settled_on(id, @returns) == 0 }
  claim every id, entry in @recalls {
    @positions.get(entry.recall.security) is some(position)
      and settled_on(id, @returns) + (@withdrawn.get(id) else 0) + due_to(id, position.recalls)
        == entry.recall.quantity
  }

// All that `returns` have settled of one recall.
spec fn settled_on(recall: Str, returns: Map<Text, ReturnEntry>) -> Int {
  claim result >= 0

  returns.values().sum(receipt => given_to(recall, receipt.settlements))
}

internal fn Book.new() -> Book { Book {} }

// Returns how many entries have been applied.
pub fn Book.size(self) -> Int { @marks.size - 1 }

// Returns the mark that stands for exactly those entries.
pub fn Book.mark(self) -> Mark {
  claim result.size == @size()

  @marks[@size()]
}

// Whether the book's first entries are the ones that `mark` stands for.
internal fn Book.begins_with(self, mark: Mark) -> Bool {
  claim result == @has_had(mark)

  @marks.get(mark.size) == mark
}

// Whether the book gave this mark at some point, as its entries were applied.
internal spec fn Book.has_had(self, mark: Mark) -> Bool { @marks.has(mark) }

pub fn Book.loan(self, id: Str) -> LoanState? {
  claim if @loans.get(id) is some(loan) {
    result is some(state)
      and state.loan == loan
      and state.open == @open_on(id)
      and state.recalled == @recalled_on(id)
  } else {
    result is none
  }

  // A borrower never owes more than they hold, or holds more than they were lent.
  claim if result is some(state) { 0 <= state.recalled <= state.open <= state.loan.quantity }

  loan = try @loans.get(id)
  state_of_loan(loan, @balances(loan.security).first_where(balance => balance.loan == id))
}

pub fn Book.recall(self, id: Str) -> RecallState? {
  claim if @recalls.get(id) is some(entry) {
    result is some(state)
      and state.recall == entry.recall
      and state.allocations == entry.allocations
      and state.outstanding == @due_to(id)
      and state.withdrawn == @withdrawn_from(id)
      and state.unpaid
        == @debts_on(entry.recall).map(debt => Unpaid { loan: debt.loan, quantity: debt.unpaid })
  } else {
    result is none
  }

  // A recall never waits for more than it asked for.
  claim if result is some(state) { 0 <= state.outstanding <= state.recall.quantity }
  claim if result is some(state) {
    settled_on(id, @returns) + state.withdrawn + state.outstanding == state.recall.quantity
  }

  claim if result is some(state) {
    state.unpaid.size == state.allocations.size and every at, part in state.allocations {
      state.unpaid[at].loan == part.loan and 0 <= state.unpaid[at].quantity <= part.quantity
    }
  }

  entry = try @recalls.get(id)
  @state_of_recall(entry, @outstanding(entry.recall.security).first_where(it => it.recall == id))
}

// Returns what the return with this id settled.
pub fn Book.settlements(self, id: Str) -> List<Settlement>? {
  claim result == @returns.get(id)?.settlements

  (try @returns.get(id)).settlements
}

// Returns what the withdrawal with this id released.
pub fn Book.releases(self, id: Str) -> List<Release>? {
  claim result == @withdrawals.get(id)?.releases

  (try @withdrawals.get(id)).releases
}

// Returns every loan, open or closed, in the order they were recorded.
pub fn Book.all_loans(self) -> List<LoanState> {
  claim result.size == @loans.size
  claim every at, id in @loans.keys() { @loan(id) == result[at] }

  balances = @balances_by_id()
  @loans.map((id, loan) => state_of_loan(loan, balances.get(id)))
}

// Returns every recall, waiting or not, with the oldest first.
pub fn Book.all_recalls(self) -> List<RecallState> {
  claim result.size == @recalls.size
  claim every at, id in @recalls.keys() { @recall(id) == result[at] }

  outstanding = @outstanding_by_id()
  @recalls.map((id, entry) => @state_of_recall(entry, outstanding.get(id)))
}

internal spec fn Book.returned(self, id: Str) -> Return? { @returns.get(id)?.returned }

internal spec fn Book.withdrawal(self, id: Str) -> Withdrawal? { @withdrawals.get(id)?.withdrawal }

// The balances that the lookups report. They're 0 for an id that isn't in the book.
spec fn Book.open_on(self, id: Str) -> Int {
  loan = @loans.get(id) else return 0
  open_on(id, @balances(loan.security))
}

spec fn Book.recalled_on(self, id: Str) -> Int {
  loan = @loans.get(id) else return 0
  recalled_on(id, @balances(loan.security))
}

spec fn Book.due_to(self, id: Str) -> Int {
  entry = @recalls.get(id) else return 0
  due_to(id, @outstanding(entry.recall.security))
}

spec fn Book.withdrawn_from(self, id: Str) -> Int { @withdrawn.get(id) else 0 }

spec fn Book.debts(self, security: Str) -> Debts {
  @positions.get(security)?.debts else Debts.new()
}

// A closed loan has no balance.
fn state_of_loan(loan: Loan, balance: Balance?) -> LoanState {
  LoanState { loan, open: balance?.open else 0, recalled: balance?.recalled else 0 }
}

// A recall that's all been settled or withdrawn isn't waiting.
fn Book.state_of_recall(self, entry: RecallEntry, waiting: Outstanding?) -> RecallState {
  RecallState {
    recall: entry.recall,
    allocations: entry.allocations,
    outstanding: waiting?.quantity else 0,
    withdrawn: @withdrawn.get(entry.recall.id) else 0,
    unpaid: @debts_on(entry.recall).map(debt => Unpaid { loan: debt.loan, quantity: debt.unpaid }),
  }
}

// The lists use these two maps, so that they needn't search a security for each of its loans or
// recalls.
fn Book.balances_by_id(self) -> Map<Text, Balance> {
  claim every id, loan in @loans {
    result.get(id) == @balances(loan.security).first_where(balance => balance.loan == id)
  }

  var balances = Map<Text, Balance>()
  for security, position in @positions {
    invariant every id, loan in @loans {
      balances.get(id)
        == if _rest.has(loan.security) {
          none
        } else {
          @balances(loan.security).first_where(balance => balance.loan == id)
        }
    }

    prove every id, loan in @loans {
      loan.security == security or position.loans.first_where(it => it.loan == id) is none
    }

    spec before = balances
    for at, balance in position.loans {
      invariant every id: Text {
        balances.get(id)
          == (position.loans[..at].first_where(it => it.loan == id) else before.get(id))
      }

      balances[balance.loan] = balance
    }
  }

  balances
}

fn Book.outstanding_by_id(self) -> Map<Text, Outstanding> {
  claim every id, entry in @recalls {
    result.get(id) == @outstanding(entry.recall.security).first_where(it => it.recall == id)
  }

  var outstanding = Map<Text, Outstanding>()
  for _, position in @positions {
    invariant every id, entry in @recalls {
      outstanding.get(id)
        == if _rest.has(entry.recall.security) {
          none
        } else {
          @outstanding(entry.recall.security).first_where(it => it.recall == id)
        }
    }

    spec before = outstanding
    for at, waiting in position.recalls {
      invariant every id: Text {
        outstanding.get(id)
          == (position.recalls[..at].first_where(it => it.recall == id) else before.get(id))
      }

      outstanding[waiting.recall] = waiting
    }
  }

  outstanding
}

// Returns a security's open loans, with the oldest first.
internal fn Book.balances(self, security: Str) -> [Balance] {
  position = @positions.get(security) else return []
  position.loans
}

// Returns a security's outstanding recalls, with the oldest first.
fn Book.outstanding(self, security: Str) -> [Outstanding] {
  position = @positions.get(security) else return []
  position.recalls
}

// Returns a recall's debts, in the order of its allocations.
fn Book.debts_on(self, recall: Recall) -> [Debt] {
  position = @positions.get(recall.security) else return []
  position.debts.on(recall.id)
}

internal fn Book.allocations_for(self, recall: Recall) -> List<Allocation> fails Refusal {
  spec loans = @balances(recall.security)

  claim succeeds
    == (not @recalls.has(recall.id) and can_meet(loans, recall.quantity, recall.lot_size))
  claim if succeeds { is_lawful(result, loans, recall.quantity, recall.lot_size) }
  claim if fails :cannot_split(most) { is_most(most, loans, recall.lot_size) }
  claim if fails Refusal(why) {
    is_true_of_id(why, recall.id, recall, @recalls.get(recall.id)?.recall)
  }

  if @recalls.get(recall.id) is some(entry) { fail id_taken(recall.id, recall, entry.recall) }
  allocate(
    @balances(recall.security),
    recall.quantity,
    recall.lot_size,
  ) catch Shortfall(shortfall) {
    fail :cannot_split(shortfall.most)
  }
}

// Returns the recall that a full recall comes to, and its allocations.
internal fn Book.entry_for(self, full: FullRecall) -> RecallEntry fails Refusal {
  spec loans = @balances(full.security)

  claim succeeds == (not @recalls.has(full.id) and can_meet_all(loans, full.lot_size))
  claim if succeeds {
    full_form(result.recall) == full and asks_for_all(result.allocations, loans)
  }

  claim if succeeds { @accepts(:recall(result)) and @is_lawful(:recall(result)) }
  claim if fails Refusal(why) { @is_true_of_full_id(why, full) }
  claim if fails Refusal(why) { why is :duplicate_id(_) | :id_clash(_) | :cannot_split(_) }
  claim if fails :cannot_split(most) {
    is_largest(most, loans, full.lot_size) and (most == 0 or not is_all_recalled(loans))
  }

  FullRecall { id, security, lot_size } = full
  if @recalls.get(id) is some(entry) {
    is_same = entry.recall.security == security and entry.recall.lot_size == lot_size
    fail if is_same and @full_recalls.has(id) { :duplicate_id(id) } else { :id_clash(id) }
  }

  (quantity, allocations) = allocate_all(@balances(security), lot_size) catch Shortfall(shortfall) {
    fail :cannot_split(shortfall.most)
  }

  RecallEntry { recall: Recall { id, security, quantity, lot_size }, allocations }
}

// Fails unless `split` is just what a full recall with its id, security and lot size now comes to.
internal fn Book.check_full(self, split: RecallEntry) fails Refusal {
  claim succeeds == @accepts_as_full(split)
  claim if succeeds {
    @accepts(:recall(split)) and asks_for_all(split.allocations, @balances(split.recall.security))
  }

  claim if fails Refusal(why) { @is_true_of_full_id(why, full_form(split.recall)) }
  claim if fails Refusal(why) { why is :duplicate_id(_) | :id_clash(_) | :stale }

  Recall { id, security, lot_size, .. } = split.recall
  now = @entry_for(FullRecall { id, security, lot_size }) catch :cannot_split(_) { fail :stale }
  if split != now { fail :stale }
}

internal fn Book.settlements_for(self, returned: Return) -> List<Settlement> fails Refusal {
  claim succeeds == @can_take_back(returned)
  claim if succeeds { @is_lawful_return(returned, result) }
  claim if fails Refusal(why) {
    is_true_of_id(why, returned.id, returned, @returned(returned.id))
  }

  if @returns.get(returned.id) is some(entry) {
    fail id_taken(returned.id, returned, entry.returned)
  }

  loan = @loans.get(returned.loan) else fail :unknown_loan(returned.loan)
  @positions[loan.security].settlements_for(returned) catch Excess(excess) {
    fail :exceeds_loan(excess.open)
  }
}

internal fn Book.releases_for(self, withdrawal: Withdrawal) -> List<Release> fails Refusal {
  claim succeeds == @can_withdraw(withdrawal)
  claim if succeeds { @is_lawful_withdrawal(withdrawal, result) }
  claim if fails :unknown_recall(id) { id == withdrawal.recall and not @recalls.has(id) }
  claim if fails :exceeds_recall(outstanding) {
    @recalls.has(withdrawal.recall) and outstanding == @due_to(withdrawal.recall)
  }

  claim if fails Refusal(why) {
    is_true_of_id(why, withdrawal.id, withdrawal, @withdrawal(withdrawal.id))
  }

  if @withdrawals.get(withdrawal.id) is some(entry) {
    fail id_taken(withdrawal.id, withdrawal, entry.withdrawal)
  }

  split = @recalls.get(withdrawal.recall) else fail :unknown_recall(withdrawal.recall)
  waiting = @outstanding(split.recall.security).first_where(it => it.recall == withdrawal.recall)
  outstanding = waiting?.quantity else 0
  if withdrawal.quantity > outstanding { fail :exceeds_recall(outstanding) }
  @positions[split.recall.security].releases_for(withdrawal)
}

// Fails unless `entry` is just what the rules give for the book as it stands.
internal fn Book.check(self, entry: Entry) fails Refusal {
  claim if succeeds { @is_lawful(entry) }
  claim succeeds == @accepts(entry)
  claim if fails Refusal(why) { @is_true_of_id_in(why, entry) }

  match entry {
    :loan(loan) => if @loans.get(loan.id) is some(recorded) {
      fail id_taken(loan.id, loan, recorded)
    }
    :recall(split) => if split.allocations != @allocations_for(split.recall) { fail :stale }
    :returned(receipt) => if receipt.settlements != @settlements_for(receipt.returned) {
      fail :stale
    }
    :withdrawal(notice) => if notice.releases != @releases_for(notice.withdrawal) { fail :stale }
  }
}

internal spec fn Book.accepts(self, entry: Entry) -> Bool {
  match entry {
    :loan(loan) => not @loans.has(loan.id)
    :recall(split) => @allocations_for(split.recall) returns parts and parts == split.allocations
    :returned(receipt) =>
      @settlements_for(receipt.returned) returns parts and parts == receipt.settlements
    :withdrawal(notice) =>
      @releases_for(notice.withdrawal) returns parts and parts == notice.releases
  }
}

// The full recall with the same id, security and lot size.
internal spec fn full_form(recall: Recall) -> FullRecall {
  FullRecall { id: recall.id, security: recall.security, lot_size: recall.lot_size }
}

internal spec fn Book.accepts_as_full(self, split: RecallEntry) -> Bool {
  @entry_for(full_form(split.recall)) returns now and now == split
}

// Whether this full recall counts as recorded, by rule 10 of NOTES.md.
internal spec fn Book.has_full(self, full: FullRecall) -> Bool {
  @recalls.get(full.id) is some(entry)
    and full_form(entry.recall) == full
    and @full_recalls.has(full.id)
}

internal spec fn Book.is_true_of_full_id(self, why: Refusal, full: FullRecall) -> Bool {
  match why {
    :duplicate_id(named) => named == full.id and @has_full(full)
    :id_clash(named) => named == full.id and @recalls.has(full.id) and not @has_full(full)
    else => not @recalls.has(full.id)
  }
}

internal spec fn Book.is_true_of_id_in(self, why: Refusal, entry: Entry) -> Bool {
  match entry {
    :loan(loan) => is_true_of_id(why, loan.id, loan, @loans.get(loan.id))
    :recall(RecallEntry { recall, .. }) =>
      is_true_of_id(why, recall.id, recall, @recalls.get(recall.id)?.recall)
    :returned(ReturnEntry { returned, .. }) =>
      is_true_of_id(why, returned.id, returned, @returned(returned.id))
    :withdrawal(WithdrawalEntry { withdrawal, .. }) =>
      is_true_of_id(why, withdrawal.id, withdrawal, @withdrawal(withdrawal.id))
  }
}

// Whether `entry` keeps rules 1 to 6 of NOTES.md.
internal spec fn Book.is_lawful(self, entry: Entry) -> Bool {
  match entry {
    :loan(_) => true
    :recall(RecallEntry { recall, allocations }) =>
      is_lawful(allocations, @balances(recall.security), recall.quantity, recall.lot_size)
    :returned(ReturnEntry { returned, settlements }) => @is_lawful_return(returned, settlements)
    :withdrawal(WithdrawalEntry { withdrawal, releases }) =>
      @is_lawful_withdrawal(withdrawal, releases)
  }
}

// Whether the settlements go to the oldest recalls, and add up to all the recalled shares that came
// back. Without the sum, a return could settle nothing.
spec fn Book.is_lawful_return(self, returned: Return, settlements: [Settlement]) -> Bool {
  @loans.get(returned.loan) is some(loan)
    and returned.quantity <= @open_on(returned.loan)
    and is_oldest_first(settlements, @outstanding(loan.security))
    and settlements.sum(part => part.quantity)
      == min(returned.quantity, @recalled_on(returned.loan))
}

// Whether the releases work back from the recall's last allocation, and add up to the withdrawal.
spec fn Book.is_lawful_withdrawal(self, withdrawal: Withdrawal, releases: [Release]) -> Bool {
  split = @recalls.get(withdrawal.recall) else return false
  debts = @debts(split.recall.security)
  withdrawal.quantity <= @due_to(withdrawal.recall)
    and releases == releases_from(debts.all[..debts.end_of(withdrawal.recall)], withdrawal.quantity)
    and releases.sum(part => part.quantity) == withdrawal.quantity
    and every part in releases { part.quantity >= 1 }
}

internal spec fn Book.can_take_back(self, returned: Return) -> Bool {
  not @returns.has(returned.id) and returned.quantity <= @open_on(returned.loan)
}

internal spec fn Book.can_withdraw(self, withdrawal: Withdrawal) -> Bool {
  not @withdrawals.has(withdrawal.id) and withdrawal.quantity <= @due_to(withdrawal.recall)
}

// Whether this is the book `was` with `entry` added, and no other change to what the lookups
// report.
internal spec fn Book.follows(self, was: Book, entry: Entry) -> Bool {
  match entry {
    :loan(loan) => @follows_loan(was, loan)
    :recall(split) => @follows_recall(was, split)
    :returned(receipt) => @follows_return(was, receipt)
    :withdrawal(notice) => @follows_withdrawal(was, notice)
  }
}

// A new loan is open for its whole quantity, with nothing recalled.
spec fn Book.follows_loan(self, was: Book, loan: Loan) -> Bool {
  not was.loans.has(loan.id)
    and every security: Text { @outstanding(security) == was.outstanding(security) }
    and every security: Text { identical(@debts(security), was.debts(security)) }
    and @keeps_withdrawals(was)
    and @keeps_recalls(was)
    and identical(@returns, was.returns)
    and every id: Text {
      @loans.get(id) == (if id == loan.id { loan } else { was.loans.get(id) })
        and @open_on(id) == (if id == loan.id { loan.quantity } else { was.open_on(id) })
        and @recalled_on(id) == was.recalled_on(id)
        and @due_to(id) == was.due_to(id)
    }
}

// A new recall waits for its whole quantity, behind the older ones, and each loan owes what it was
// asked for. It counts as full if it leaves nothing in its security unrecalled.
spec fn Book.follows_recall(self, was: Book, split: RecallEntry) -> Bool {
  recall = split.recall
  waiting = Outstanding { recall: recall.id, quantity: recall.quantity }
  not was.recalls.has(recall.id)
    and @outstanding(recall.security) == was.outstanding(recall.security) + [waiting]
    and @debts(recall.security)
      .follows_recall(was.debts(recall.security), recall.id, split.allocations)
    and @keeps_other_securities(was, recall.security)
    and @keeps_withdrawals(was)
    and identical(@loans, was.loans)
    and identical(@returns, was.returns)
    and @full_recalls.has(recall.id) == is_all_recalled(@balances(recall.security))
    and @full_recalls.has(recall.id)
      == asks_for_all(split.allocations, was.balances(recall.security))
    and every id: Text {
      id == recall.id or @full_recalls.has(id) == was.full_recalls.has(id)
    }
    and every id: Text {
      @recalls.get(id) == (if id == recall.id { split } else { was.recalls.get(id) })
        and @open_on(id) == was.open_on(id)
        and @recalled_on(id) == was.recalled_on(id) + asked_of(id, split.allocations)
        and @due_to(id) == (if id == recall.id { recall.quantity } else { was.due_to(id) })
    }
}

// A return comes off its own loan, recalled shares first, and off the recalls that it settled.
spec fn Book.follows_return(self, was: Book, receipt: ReturnEntry) -> Bool {
  returned = receipt.returned
  security = was.loans.get(returned.loan)?.security else return false
  not was.returns.has(returned.id)
    and @debts(security).follows_return(was.debts(security), returned.loan)
    and @keeps_other_securities(was, security)
    and @keeps_withdrawals(was)
    and identical(@loans, was.loans)
    and @keeps_recalls(was)
    and every id: Text {
      back = if id == returned.loan { returned.quantity } else { 0 }
      @returns.get(id) == (if id == returned.id { receipt } else { was.returns.get(id) })
        and @open_on(id) == was.open_on(id) - back
        and @recalled_on(id) == max(was.recalled_on(id) - back, 0)
        and @due_to(id) == was.due_to(id) - given_to(id, receipt.settlements)
    }
}

// A withdrawal comes off its own recall, and off what the released loans owe.
spec fn Book.follows_withdrawal(self, was: Book, notice: WithdrawalEntry) -> Bool {
  withdrawal = notice.withdrawal
  security = was.recalls.get(withdrawal.recall)?.recall.security else return false
  not was.withdrawals.has(withdrawal.id)
    and any at, waiting in was.outstanding(security) {
      waiting.recall == withdrawal.recall
        and is_withdrawn(was.outstanding(security), @outstanding(security), at, withdrawal.quantity)
    }
    and @debts(security).follows_withdrawal(was.debts(security), withdrawal.recall)
    and @keeps_other_securities(was, security)
    and identical(@loans, was.loans)
    and @keeps_recalls(was)
    and identical(@returns, was.returns)
    and every id: Text {
      off = if id == withdrawal.recall { withdrawal.quantity } else { 0 }
      @withdrawals.get(id) == (if id == withdrawal.id { notice } else { was.withdrawals.get(id) })
        and @open_on(id) == was.open_on(id)
        and @recalled_on(id) == was.recalled_on(id) - released_to(id, notice.releases)
        and @due_to(id) == was.due_to(id) - off
        and @withdrawn_from(id) == was.withdrawn_from(id) + off
    }
}

spec fn Book.keeps_other_securities(self, was: Book, security: Str) -> Bool {
  every other: Text {
    other == security
      or (@outstanding(other) == was.outstanding(other)
        and identical(@debts(other), was.debts(other)))
  }
}

spec fn Book.keeps_recalls(self, was: Book) -> Bool {
  identical(@recalls, was.recalls) and identical(@full_recalls, was.full_recalls)
}

spec fn Book.keeps_withdrawals(self, was: Book) -> Bool {
  identical(@withdrawals, was.withdrawals) and identical(@withdrawn, was.withdrawn)
}

internal fn Book.apply(edit self, entry: Entry) fails Refusal {
  claim succeeds == (old self).accepts(entry)
  claim never panics
  claim if succeeds { (old self).is_lawful(entry) } else { identical(self, old self) }
  claim if succeeds { @size() == (old self).size() + 1 }
  claim if succeeds { @follows(old self, entry) }
  claim if succeeds {
    @marks == old @marks + [(old self).mark().followed_by(entry)]
  }

  // What an entry asks of a loan is marked as recalled, so no later recall can ask for it again.
  claim if succeeds and entry is :recall(RecallEntry { recall, allocations }) {
    every at, loan in (old self).balances(recall.security) {
      @balances(recall.security).get(at)
        == Balance { ..loan, recalled: loan.recalled + asked_of(loan.loan, allocations) }
    }
  }

  claim if succeeds and entry is :returned(_) {
    every security: Text {
      spares_newer((old self).outstanding(security), @outstanding(security))
    }
  }

  @check(entry)
  match entry {
    :loan(loan) => @apply_loan(loan)
    :recall(split) => @apply_recall(split)
    :returned(receipt) => @apply_return(receipt)
    :withdrawal(notice) => @apply_withdrawal(notice)
  }

  @marks.push(@mark().followed_by(entry))
}

fn Book.apply_loan(edit self, loan: Loan) {
  proved require not @loans.has(loan.id)

  claim @follows_loan(old self, loan)

  @positions.get_or_insert(loan.security, Position.new()).add_loan(loan)
  @loans[loan.id] = loan
}

fn Book.apply_recall(edit self, split: RecallEntry) {
  spec recall = split.recall

  proved require @allocations_for(recall) returns allocations and allocations == split.allocations

  claim @follows_recall(old self, split)
  claim every at, loan in (old self).balances(recall.security) {
    @balances(recall.security).get(at)
      == Balance { ..loan, recalled: loan.recalled + asked_of(loan.loan, split.allocations) }
  }

  prove @positions.has(recall.security)
    and can_meet(@positions[recall.security].loans, recall.quantity, recall.lot_size)
  @positions[split.recall.security].add_recall(split.recall) catch _ {
    panic("the recall was just checked")
  }

  @recalls[split.recall.id] = split
  if @positions[split.recall.security].loans.all(loan => loan.recalled == loan.open) {
    @full_recalls.add(split.recall.id)
  }
}

fn Book.apply_return(edit self, receipt: ReturnEntry) {
  proved require @settlements_for(receipt.returned) returns settlements
    and settlements == receipt.settlements

  claim @follows_return(old self, receipt)
  claim every security: Text {
    spares_newer((old self).outstanding(security), @outstanding(security))
  }

  security = @loans[receipt.returned.loan].security
  @positions[security].add_return(receipt.returned) catch _ { panic("the return was just checked") }

  @returns[receipt.returned.id] = receipt

  // What a recall no longer waits for has been settled.
  prove every id: Text {
    due_to(id, @positions[security].recalls)
        == due_to(id, (old @positions)[security].recalls) - given_to(id, receipt.settlements)
      and settled_on(id, @returns)
        == settled_on(id, old @returns) + given_to(id, receipt.settlements)
  }

  prove every id: Text {
    @recalls.get(id)?.recall.security == security or given_to(id, receipt.settlements) == 0
  }
}

fn Book.apply_withdrawal(edit self, notice: WithdrawalEntry) {
  proved require @releases_for(notice.withdrawal) returns releases and releases == notice.releases

  claim @follows_withdrawal(old self, notice)

  withdrawal = notice.withdrawal
  security = @recalls[withdrawal.recall].recall.security
  @positions[security].add_withdrawal(withdrawal)
  @withdrawn.get_or_insert(withdrawal.recall, 0) += withdrawal.quantity
  @withdrawals[withdrawal.id] = notice
}
