// Splits a securities lender's recalls across its open loans, and keeps a journal of the loans,
// recalls, returns and withdrawals in a folder that the caller hands over.
//
// A call that fails with a Refusal or Damage has recorded nothing. One that fails with an io.Error
// may have, so pause and make the same call again, a limited number of times: `:duplicate_id` then
// says that it had, and `:id_clash` that something else has the id. When writers race, the loser's
// io.Error has the reason `:busy`. README.md says what to do if that lasts.

pub module

part checks

must only panic explicitly

import grants
import io
import ./book as books { full_form }
import ./entries
import ./entry_files { Chain }
import ./marks { empty_mark }
import ./refusals { is_true_of_id }
import ./splitting { asks_for_all, can_meet, can_meet_all, is_all_recalled, is_largest, is_lawful }

pub type Quantity = entries.Quantity
pub type Loan = entries.Loan
pub type Recall = entries.Recall
pub type FullRecall = entries.FullRecall
pub type Allocation = entries.Allocation
pub type Return = entries.Return
pub type Settlement = entries.Settlement
pub type Withdrawal = entries.Withdrawal
pub type Release = entries.Release
pub type Entry = entries.Entry
pub type RecallEntry = entries.RecallEntry
pub type ReturnEntry = entries.ReturnEntry
pub type WithdrawalEntry = entries.WithdrawalEntry

pub type Book = books.Book
pub type LoanState = books.LoanState
pub type RecallState = books.RecallState
pub type Unpaid = books.Unpaid

pub type Mark = marks.Mark
pub type NotAMark = marks.NotAMark

pub type Refusal = refusals.Refusal
pub type Damage = entry_files.Damage
pub type Fault = entry_files.Fault

// `book` is the state as of the last call. Other writers may have added entries since.
pub unique type Journal {
  folder: grants.Writable,
  chain: Chain,
  pub readonly book: Book,
  failed_marks: List<Mark> = [],  // These failed a check with Damage, and haven't passed one since.
}
  // A failed check stops every split, commit and recording, by rule 14 of NOTES.md. Each of those
  // gives an answer only once every failed mark has passed a check during that call.
  claim every pub method except [refresh, check_mark] {
    if succeeds or fails Refusal(_) { have_passed(old @failed_marks) }
  }

  // A call that fails in another way might still have saved an entry. So the marks have to pass,
  // and the journal has to catch up, before it tries to.
  claim every pub method except [refresh, check_mark] {
    before Journal.add(_, _) {
      Journal.refresh returned _ and have_passed(old @failed_marks)
    }
  }

  // However a call ends, the marks that haven't passed will stop the next one too.
  claim every pub method except [refresh, check_mark] { @remembers(old @failed_marks) }

// A proposed split of a recall, which has to be given to `Journal.commit` or cancelled. It reserves
// no shares.
pub unique type Split {
  pub readonly recall: Recall,
  pub readonly allocations: List<Allocation>,
  is_full: Bool,
} must finish

// Rebuilds the state from the journal in `folder`. An empty folder is a new journal, but a missing
// one is an error, so that a mistyped path doesn't pass for a lender with no loans.
//
// The journal has to begin with the entries that `mark` stands for, and may have later ones.
pub fn Journal.open(take folder: grants.Writable, mark: Mark = empty_mark) -> Journal
    fails Damage | io.Error uses files {
  claim if succeeds { result.book.has_had(mark) }
  claim if succeeds {
    any entry_files.last_number(_) returned count { result.book.size() == count }
  }

  (book, chain) = replay_and_sync(folder, mark)
  Journal { folder, chain, book }
}

// All that opening asks of the folder, which a check asks too. A writer builds on what it has read,
// so unlike an auditor, it has to make sure that the last entry will survive a power cut.
fn replay_and_sync(folder: grants.Writable, mark: Mark) -> (Book, Chain) {
  claim if succeeds { result.0.has_had(mark) }
  claim if succeeds {
    any entry_files.last_number(_) returned count { result.0.size() == count }
  }

  (book, chain) = replay_files(folder.readable, (_, _) => {}, mark)
  if book.size() > 0 { entry_files.make_durable(folder, book.size()) }
  (book, chain)
}

// Rebuilds the state without writing anything, as an auditor would. Each entry is checked against
// the rules, and then passed to `visit` with its number, which counts from 1. `mark` is as for
// `Journal.open`.
pub fn replay<E>(
  folder: grants.Readable,
  visit: fn(Int, Entry) fails E,
  mark: Mark = empty_mark,
) -> Book fails E | Damage | io.Error uses files.read {
  claim if succeeds { result.has_had(mark) }
  claim if succeeds {
    any entry_files.last_number(_) returned count { result.size() == count }
  }

  replay_files(folder, visit, mark).0
}

// Rebuilds a book from the first file to the last, and only reads.
fn replay_files<E>(
  folder: grants.Readable,
  visit: fn(Int, Entry) fails E,
  mark: Mark,
) -> (Book, Chain) {
  claim if succeeds { result.0.has_had(mark) }

  // No entry is skipped.
  claim if succeeds {
    any entry_files.last_number(_) returned count { result.0.size() == count }
  }

  var book = Book.new(), chain = Chain {}
  last = entry_files.last_number(folder)
  for number in 1..=last {
    invariant book.size() == number - 1

    (entry, longer) = entry_files.load(folder, number, chain)
    apply_stored(edit book, number, entry)
    chain = longer

    // This can't wait for the end, or damage to a later entry would be reported first.
    if number == mark.size { check_against(book, mark) }
    visit(number, entry)
  }

  check_against(book, mark)
  (book, chain)
}

fn check_against(book: Book, mark: Mark) fails Damage {
  claim succeeds == book.has_had(mark)
  claim if fails Damage(damage) {
    damage.number == min(book.size() + 1, mark.size)
      and (damage.fault is :missing) == (book.size() < mark.size)
  }

  if book.size() < mark.size { fail Damage { number: book.size() + 1, fault: :missing } }
  if not book.begins_with(mark) {
    fail entry_files.unreadable(mark.size, "the entries up to it aren't the ones that were marked")
  }
}

fn apply_stored(edit book: Book, number: Int, entry: Entry) {
  claim succeeds == (old book).accepts(entry)
  claim if succeeds {
    (old book).is_lawful(entry) and book.follows(old book, entry)
  } else {
    identical(book, old book)
  }

  book.apply(entry) catch refusal { fail Damage { number, fault: :against_rules(refusal) } }
}

// Reads the entries that `book` doesn't have yet, which come from other writers or from a call that
// failed after saving. The methods below do this for themselves.
pub fn Journal.refresh(edit self) fails Damage | io.Error uses files {
  claim if succeeds {
    last entry_files.reaches(_, number) returned false and number == @book.size() + 1
  }

  claim if succeeds { apply_stored never failed }
  claim @failed_marks == old @failed_marks

  // If the folder was restored from an older copy, adding to it would leave a gap, or follow
  // entries that this book doesn't have.
  if @book.size() > 0 {
    entry_files.check_last(@folder.readable, @book.size(), @chain)
  }

  loop {
    number = @book.size() + 1
    if not entry_files.reaches(@folder.readable, number) { break }
    (entry, longer) = entry_files.load(@folder.readable, number, @chain)
    entry_files.make_durable(@folder, number)
    apply_stored(edit @book, number, entry)
    @chain = longer
  }

  // A folder that has gone has no entries either. This comes last, in case it went just now.
  if @book.size() == 0 { entry_files.check_folder(@folder.readable) }
}

pub fn Journal.record_loan(edit self, loan: Loan) fails Refusal | Damage | io.Error uses files {
  claim never uses files except [files.read, entry_files.make_durable, Journal.add]
  claim if succeeds { @has_recorded(:loan(loan)) }
  claim if succeeds {
    @book.loan(loan.id) == LoanState { loan, open: loan.quantity, recalled: 0 }
  }

  claim if fails Refusal(_) { @book.loan(loan.id) is not none }
  claim if fails Refusal(why) { is_true_of_id(why, loan.id, loan, @book.loan(loan.id)?.loan) }
  claim if fails Refusal(_) or fails Damage(_) { entry_files.save never called }

  @get_ready()
  @add(:loan(loan))
}

// Works out which loans should give the shares back, and records nothing.
pub fn Journal.split(edit self, recall: Recall) -> Split fails Refusal | Damage | io.Error
    uses files {
  claim if succeeds {
    result.recall == recall
      and not result.is_full
      and @book.recall(recall.id) is none
      and is_lawful(
        result.allocations,
        @book.balances(recall.security),
        recall.quantity,
        recall.lot_size,
      )
  }

  claim if fails Refusal(_) {
    @book.recall(recall.id) is not none
      or not can_meet(@book.balances(recall.security), recall.quantity, recall.lot_size)
  }

  claim if fails Refusal(why) {
    is_true_of_id(why, recall.id, recall, @book.recall(recall.id)?.recall)
  }

  claim if fails Refusal(:cannot_split(most)) {
    is_largest(most, @book.balances(recall.security), recall.lot_size)
  }

  claim never uses files except [files.read, entry_files.make_durable]
  claim entry_files.save never called

  @get_ready()
  Split { recall, allocations: @book.allocations_for(recall), is_full: false }
}

// Splits a recall of every share in a security that isn't already recalled, and records nothing.
// Like any recall, it's refused if a loan before the last would have to give an odd lot.
pub fn Journal.split_full(edit self, full: FullRecall) -> Split fails Refusal | Damage | io.Error
    uses files {
  claim if succeeds {
    result.is_full
      and full_form(result.recall) == full
      and @book.recall(full.id) is none
      and asks_for_all(result.allocations, @book.balances(full.security))
      and is_lawful(
        result.allocations,
        @book.balances(full.security),
        result.recall.quantity,
        full.lot_size,
      )
  }

  claim if fails Refusal(why) { @book.is_true_of_full_id(why, full) }
  claim if fails Refusal(why) { why is :duplicate_id(_) | :id_clash(_) | :cannot_split(_) }
  claim if fails Refusal(:cannot_split(most)) {
    not can_meet_all(@book.balances(full.security), full.lot_size)
      and is_largest(most, @book.balances(full.security), full.lot_size)
      and (most == 0 or not is_all_recalled(@book.balances(full.security)))
  }

  claim never uses files except [files.read, entry_files.make_durable]
  claim entry_files.save never called

  @get_ready()
  RecallEntry { recall, allocations } = @book.full_recall_entry(full)
  Split { recall, allocations, is_full: true }
}

// Records a split, unless the loans have changed so that the recall would now be split another way,
// or refused. A full recall's split is stale unless a full recall would now have the same
// allocations. The split is used up even if this fails.
pub fn Journal.commit(edit self, take split: Split) fails Refusal | Damage | io.Error uses files {
  spec entry = RecallEntry { recall: old split.recall, allocations: old split.allocations }

  claim never uses files except [files.read, entry_files.make_durable, Journal.add]
  claim if succeeds { @has_recorded(:recall(entry)) }
  claim if succeeds {
    @book.recall(entry.recall.id) == RecallState {
      recall: entry.recall,
      allocations: entry.allocations,
      outstanding: entry.recall.quantity,
      withdrawn: 0,
      unpaid: entry.allocations.map(part => Unpaid { loan: part.loan, quantity: part.quantity }),
    }
  }

  claim if fails Refusal(why) and not old split.is_full {
    not @book.accepts(:recall(entry))
      and is_true_of_id(why, entry.recall.id, entry.recall, @book.recall(entry.recall.id)?.recall)
  }

  claim if fails Refusal(why) and old split.is_full {
    not @book.accepts_as_full(entry)
      and @book.is_true_of_full_id(why, full_form(entry.recall))
      and why is :duplicate_id(_) | :id_clash(_) | :stale
  }

  claim before Journal.add(journal, _) {
    not old split.is_full or journal.book.accepts_as_full(entry)
  }

  // A full recall leaves no share out, and from then on it counts as recorded.
  claim if succeeds and old split.is_full {
    @book.has_full(full_form(entry.recall)) and every id: Text {
      if @book.loan(id) is some(state) and state.loan.security == entry.recall.security {
        state.recalled == state.open
      }
    }
  }

  claim if fails Refusal(_) or fails Damage(_) { entry_files.save never called }

  Split { recall, allocations, is_full } = take split
  proposed = RecallEntry { recall, allocations }
  @get_ready()
  if is_full { @book.check_full(proposed) }
  @add(:recall(proposed))
}

// Drops a split. The journal keeps no trace of it, and its id stays free.
pub fn Split.cancel(take self) { Split { .. } = take self }

// Records a return, and says which recalls it settled, with the oldest first.
pub fn Journal.record_return(edit self, returned: Return) -> List<Settlement>
    fails Refusal | Damage | io.Error uses files {
  claim never uses files except [files.read, entry_files.make_durable, Journal.add]
  claim if succeeds {
    @has_recorded(:returned(ReturnEntry { returned, settlements: result }))
  }

  claim if succeeds { @book.settlements(returned.id) == result }
  claim if fails Refusal(_) { not @book.can_take_back(returned) }
  claim if fails Refusal(why) {
    is_true_of_id(why, returned.id, returned, @book.returned(returned.id))
  }

  claim if fails Refusal(_) or fails Damage(_) { entry_files.save never called }

  @get_ready()
  settlements = @book.settlements_for(returned)
  @add(:returned(ReturnEntry { returned, settlements }))
  settlements
}

// Calls off some or all of what a recall is still waiting for, and says which loans no longer owe
// those shares, with the newest allocation first. Some may be on earlier recalls.
pub fn Journal.record_withdrawal(edit self, withdrawal: Withdrawal) -> List<Release>
    fails Refusal | Damage | io.Error uses files {
  claim never uses files except [files.read, entry_files.make_durable, Journal.add]
  claim if succeeds {
    @has_recorded(:withdrawal(WithdrawalEntry { withdrawal, releases: result }))
  }

  claim if succeeds { @book.releases(withdrawal.id) == result }
  claim if fails Refusal(_) { not @book.can_withdraw(withdrawal) }
  claim if fails Refusal(why) {
    is_true_of_id(why, withdrawal.id, withdrawal, @book.withdrawal(withdrawal.id))
  }

  claim if fails Refusal(_) or fails Damage(_) { entry_files.save never called }

  @get_ready()
  releases = @book.releases_for(withdrawal)
  @add(:withdrawal(WithdrawalEntry { withdrawal, releases }))
  releases
}

// Whether this call saved `entry`, which was lawful for the book as it then stood, and is the last
// change to the book.
spec fn Journal.has_recorded(self, entry: Entry) -> Bool {
  entry_files.save(entry: entry) returned _
    and any Book.check(was, _) returned _ { was.is_lawful(entry) and @book.follows(was, entry) }
}

// Every new entry goes through here. The book changes only once the entry is on the disk.
fn Journal.add(edit self, entry: Entry) {
  claim never uses files except [entry_files.save]
  claim before entry_files.save(_, number, saved, _) {
    number == (old @book).size() + 1 and saved == entry and (old @book).is_lawful(saved)
  }

  claim if succeeds { @has_recorded(entry) and @book.follows(old @book, entry) }
  claim if fails Refusal(_) { entry_files.save never called }
  claim (fails Refusal(_)) == not (old @book).accepts(entry)
  claim if fails Refusal(why) { (old @book).is_true_of_id_in(why, entry) }
  claim if fails { identical(@book, old @book) }

  @book.check(entry)
  @chain = entry_files.save(@folder, @book.size() + 1, entry, @chain)
  @book.apply(entry) catch _ { panic("the entry was just checked") }
}
