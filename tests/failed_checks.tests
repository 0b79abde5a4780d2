// Tests how `check_mark` fails when the folder has gone wrong, and what the journal does after
// that.

import io
import recalls { Allocation, Damage, Journal, Mark, Refusal }
import ../samples { loan_of, recall_of }
import ./calls { Call, make }
import ./desk {
  commit_full_recall, commit_recall, foreign_mark, move_out, new_disk, path_of, put_back, reopen,
  reopen_with, two_loans,
}

with Fs, Disk, FileInfo, FileControl = new_disk()

test "shares aren't recalled again after a check has found their recall missing" {
  var journal = two_loans()
  lent = journal.book.mark()
  commit_full_recall(edit journal, "F1")
  recalled = journal.book.mark()
  move_out(3)

  journal = reopen()
  lost = Damage { number: 3, fault: :missing }
  expect journal.check_mark(recalled) fails Damage(damage) and damage == lost
  for call in Call.all {
    expect make(edit journal, call) fails Damage(damage) and damage == lost
  }

  expect io.list_names("desk").size == 2

  journal.refresh()
  journal.check_mark(lent)
  expect commit_full_recall(edit journal, "F2") fails Damage(damage) and damage == lost

  put_back(3)
  expect commit_full_recall(edit journal, "F2") fails :cannot_split(0)
  journal.record_loan(loan_of("L3", 6, 100))
  expect journal.book.size() == 4 and reopen().book == journal.book
}

test "a split isn't committed after a failed check, until the folder is opened again" {
  var journal = two_loans()
  foreign = foreign_mark()
  split = journal.split(recall_of("R1", 100))
  expect split.allocations == [Allocation { loan: "L1", quantity: 100 }]
  expect journal.check_mark(foreign) fails Damage { number: 2, fault: :unreadable(_) }
  expect journal.commit(take split) fails Damage { number: 2, fault: :unreadable(_) }
  expect journal.book.loan("L1") is some(state) and state.open == 300 and state.recalled == 0

  journal = reopen()
  commit_recall(edit journal, "R1", 100)
  expect journal.book.size() == 3
}

test "nothing is recalled while a check finds an entry that was read earlier emptied or deleted" {
  var journal = two_loans()
  mark = journal.book.mark()
  original = io.read(path_of(1))

  io.save(path_of(1), "")
  expect journal.check_mark(mark) fails Damage { number: 1, fault: :unreadable(_) }
  expect commit_full_recall(edit journal, "F1") fails Damage { number: 1, fault: :unreadable(_) }

  io.remove(path_of(1))
  expect journal.check_mark(mark) fails Damage { number: 1, fault: :missing }
  expect commit_full_recall(edit journal, "F1") fails Damage { number: 1, fault: :missing }

  io.save(path_of(1), original)
  if each(false, true) { journal.check_mark(mark) }
  commit_full_recall(edit journal, "F1")
  expect reopen().book.recall("F1")?.allocations
    == [Allocation { loan: "L1", quantity: 300 }, Allocation { loan: "L2", quantity: 600 }]
}

test "nothing is written into a long gap that a check has found" {
  var journal = two_loans(), other = reopen()
  mark = journal.book.mark()
  commit_full_recall(edit other, "F1")
  for at in 0..17 { other.record_loan(loan_of("Z{at}", 6, 100, "ZINC")) }
  for number in 3..=19 { move_out(number) }

  changes = Fs.changes_tried
  expect journal.check_mark(mark) fails Damage { number: 3, fault: :missing }
  expect commit_full_recall(edit journal, "F2") fails Damage { number: 3, fault: :missing }
  expect Fs.changes_tried == changes

  for number in 3..=19 { put_back(number) }
  expect commit_full_recall(edit journal, "F2") fails :cannot_split(0)
}

test "every mark that has failed has to pass before anything is recorded" {
  var journal = two_loans()
  commit_full_recall(edit journal, "F1")
  older = journal.book.mark()
  journal.record_loan(loan_of("Z1", 6, 100, "ZINC"))
  newer = journal.book.mark()
  for number in 3..=4 { move_out(number) }

  journal = reopen()
  for mark in each([newer, older], [older, newer]) {
    expect journal.check_mark(mark) fails Damage { number: 3, fault: :missing }
  }

  put_back(3)
  if each(true, false) { journal.check_mark(older) }
  expect journal.record_loan(loan_of("L3", 6, 100)) fails Damage { number: 4, fault: :missing }

  put_back(4)
  journal.record_loan(loan_of("L3", 6, 100))
  expect journal.book.size() == 5 and reopen().book == journal.book
}

test "a check that fails with an I/O error stops nothing" {
  var journal = two_loans()
  mark = journal.book.mark()
  move_out(1)
  io.make_folders(path_of(1))
  expect journal.check_mark(mark) fails io.Error(_)
  commit_full_recall(edit journal, "F1")
  expect journal.book.size() == 3

  io.remove_tree(path_of(1))
  put_back(1)
  expect journal.check_mark(mark) succeeds
}

test "an I/O error doesn't lift a check that failed with damage" {
  var journal = two_loans()
  mark = journal.book.mark()
  move_out(1)
  expect journal.check_mark(mark) fails Damage { number: 1, fault: :missing }

  io.make_folders(path_of(1))
  expect commit_full_recall(edit journal, "F1") fails io.Error(_)

  io.remove_tree(path_of(1))
  expect commit_full_recall(edit journal, "F1") fails Damage { number: 1, fault: :missing }

  put_back(1)
  commit_full_recall(edit journal, "F1")
  expect journal.book.size() == 3
}

test "a call fails as the earliest failed check would, until the folder is opened again" {
  var journal = two_loans()
  commit_full_recall(edit journal, "F1")
  recalled = journal.book.mark()
  foreign = foreign_mark()
  move_out(3)

  journal = reopen()
  expect journal.check_mark(recalled) fails Damage { number: 3, fault: :missing }
  expect journal.check_mark(foreign) fails Damage { number: 2, fault: :unreadable(_) }
  loan = loan_of("L3", 6, 100)
  expect journal.record_loan(loan) fails Damage { number: 3, fault: :missing }

  put_back(3)
  expect journal.record_loan(loan) fails Damage { number: 2, fault: :unreadable(_) }

  journal = reopen()
  journal.record_loan(loan)
  expect journal.book.size() == 4
}

const history = 5

type Count = Int where 0 <= it <= history
type Number = Int where 1 <= it <= history

// What can become of an entry's file.
type Fate = restored | lost | emptied | foreign | made_a_folder

// Writes a journal of loans, and returns the marks that it has had in turn.
fn write_history(folder: Path) -> List<Mark> {
  io.make_folders(folder)
  var journal = reopen(folder)
  var marks: List<Mark> = [journal.book.mark()]
  for at in 0..history {
    journal.record_loan(loan_of("{folder} {at}", 1, 300))
    marks.push(journal.book.mark())
  }

  marks
}

// The folder "ours" has a copy of the desk's journal, and "theirs" has another journal.
fn befall(number: Int, fate: Fate) {
  if io.exists(path_of(number)) { io.remove_tree(path_of(number)) }
  match fate {
    :restored => io.save(path_of(number), io.read(path_of(number, "ours")))
    :lost => {}
    :emptied => io.save(path_of(number), "")
    :foreign => io.save(path_of(number), io.read(path_of(number, "theirs")))
    :made_a_folder => io.make_folders(path_of(number))
  }
}

// Returns a journal that has read just the first `read` of the desk's entries.
fn having_read(read: Count) -> Journal {
  var journal = reopen()
  for number in 1..=history {
    befall(number, :restored)
    if number == read { journal.refresh() }
  }

  journal
}

type Failure = refusal(Refusal) | damage(Damage) | disk(io.Error)

fn failure_of(call: fn() fails Refusal | Damage | io.Error) -> Failure? {
  call() catch failure {
    return match failure {
      Refusal(why) => Failure.refusal(why)
      Damage(damage) => Failure.damage(damage)
      io.Error(error) => Failure.disk(error)
    }
  }

  none
}

fn failure_to_open(mark: Mark) -> Failure? { failure_of(() => _ = reopen_with(mark)) }

// A folder that opens may still not be the one that this journal read, which a refresh reports.
fn failure_due_to_check(edit journal: Journal, mark: Mark) -> Failure? {
  failure_to_open(mark) else failure_of(() => journal.refresh())
}

test "a check fails as opening would, and otherwise as a refresh would" (
  read: Count,
  marked: Count,
  is_mark_ours: Bool,
  first: (Number, Fate),
  second: (Number, Fate),
) {
  ours = write_history("ours")
  theirs = write_history("theirs")
  mark = if is_mark_ours { ours[marked] } else { theirs[marked] }
  var journal = having_read(read)
  for (number, fate) in [first, second] { befall(number, fate) }

  expect failure_of(() => journal.check_mark(mark)) == failure_due_to_check(edit journal, mark)
}

test "a check fails as opening would on a disk that can't sync" {
  var journal = two_loans()
  mark = journal.book.mark()
  Fs.syncs_before_failure = 0
  expect failure_to_open(mark) is some(:disk(_))
  expect failure_of(() => journal.check_mark(mark)) == failure_to_open(mark)
}

type Mishap = none_at_all | befall(Number, Fate) | restore(size: Count)

// Something happens to the folder, a mark may be checked, and then the desk makes a call.
data Round { mishap: Mishap, marked: Count?, is_mark_ours: Bool, call: Call }

fn suffer(mishap: Mishap) {
  match mishap {
    :none_at_all => {}
    :befall(number, fate) => befall(number, fate)
    :restore(size) => {
      io.remove_tree("desk")
      io.make_folders("desk")
      for number in 1..=size { befall(number, :restored) }
    }
  }
}

test "a call fails as a failed check would, for just as long as that check would" (
  read: Count,
  rounds: [Round; 4],
) {
  ours = write_history("ours")
  theirs = write_history("theirs")
  var journal = having_read(read), failed = List<Mark>()
  for round in rounds {
    suffer(round.mishap)
    if round.marked is some(marked) {
      mark = if round.is_mark_ours { ours[marked] } else { theirs[marked] }
      failure = failure_of(() => journal.check_mark(mark))
      if failure is some(:damage(_)) { failed.push_unique(mark) }
      if failure is none { failed.retain(other => other != mark) }
    }

    while failed.first() is some(mark) and failure_due_to_check(edit journal, mark) is none {
      _ = failed.remove(0)
    }

    files = Fs.files
    failure = failure_of(() => make(edit journal, round.call))
    if failed.first() is some(mark) {
      expect failure == failure_due_to_check(edit journal, mark) and Fs.files == files
    } else if failure is some(:damage(_) | :disk(_)) {
      expect failure == failure_of(() => journal.refresh())
    }
  }
}
