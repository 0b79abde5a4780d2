// Tests what a check says of an open journal whose folder has gone wrong.

import grants
import io
import recalls { Damage, Journal, Mark }
import system { FakeDisk }
import ../samples { loan_of }

with Fs, Disk, FileInfo, FileControl = FakeDisk.new()

fn reopen() -> Journal {
  io.make_folders("desk")
  Journal.open(grants.writable("desk"))
}

fn path_of(number: Int) -> Path { "desk/{number.zero_pad(12)}.json" }

fn two_loans() -> Journal {
  var journal = reopen()
  journal.record_loan(loan_of("L1", 4, 300))
  journal.record_loan(loan_of("L2", 5, 600))
  journal
}

test "a check fails once an entry that was read earlier is emptied or deleted" {
  var journal = two_loans()
  mark = journal.book.mark()
  original = io.read(path_of(1))

  io.save(path_of(1), "")
  expect journal.check_mark(mark) fails Damage { number: 1, fault: :unreadable(_) }

  io.remove(path_of(1))
  expect journal.check_mark(mark) fails Damage { number: 1, fault: :missing }

  io.save(path_of(1), original)
  journal.check_mark(mark)
}

const history = 5

type Count = Int where 0 <= it <= history
type Number = Int where 1 <= it <= history

// What can become of an entry's file.
type Fate = restored | lost | emptied | foreign | made_a_folder

// Writes a journal of loans, and returns the marks that it has had in turn.
fn write_history(folder: Path) -> List<Mark> {
  io.make_folders(folder)
  var journal = Journal.open(grants.writable(folder))
  var marks: List<Mark> = [journal.book.mark()]
  for at in 0..history {
    journal.record_loan(loan_of("{folder} {at}", 1, 300))
    marks.push(journal.book.mark())
  }

  marks
}

// The folder "ours" has a copy of the desk's journal, and "theirs" has another journal.
fn befall(number: Int, fate: Fate) {
  name = "{number.zero_pad(12)}.json"
  if io.exists(path_of(number)) { io.remove_tree(path_of(number)) }
  match fate {
    :restored => io.save(path_of(number), io.read("ours/{name}"))
    :lost => {}
    :emptied => io.save(path_of(number), "")
    :foreign => io.save(path_of(number), io.read("theirs/{name}"))
    :made_a_folder => io.make_folders(path_of(number))
  }
}

// Returns a journal that has read just the first `read` of the desk's entries.
fn having_read(read: Count) -> Journal {
  var journal = reopen()
  for number in 1..=history {
    befall(number, :restored)
    if number == read { journal.refresh() }
  }

  journal
}

type Failure = damage(Damage) | disk(io.Error)

fn failure_of(call: fn() fails Damage | io.Error) -> Failure? {
  call() catch failure {
    return match failure {
      Damage(damage) => Failure.damage(damage)
      io.Error(error) => Failure.disk(error)
    }
  }

  none
}

fn failure_to_open(mark: Mark) -> Failure? {
  failure_of(() => _ = Journal.open(grants.writable("desk"), mark))
}

// A folder that opens may still not be the one that this journal read, which a refresh reports.
test "a check fails as opening would, and otherwise as a refresh would" (
  read: Count,
  marked: Count,
  is_mark_ours: Bool,
  first: (Number, Fate),
  second: (Number, Fate),
) {
  ours = write_history("ours")
  theirs = write_history("theirs")
  mark = if is_mark_ours { ours[marked] } else { theirs[marked] }
  var journal = having_read(read)
  for (number, fate) in [first, second] { befall(number, fate) }

  expect failure_of(() => journal.check_mark(mark))
    == (failure_to_open(mark) else failure_of(() => journal.refresh()))
}

test "a check fails as opening would on a disk that can't sync" {
  var journal = two_loans()
  mark = journal.book.mark()
  Fs.syncs_before_failure = 0
  expect failure_to_open(mark) is some(:disk(_))
  expect failure_of(() => journal.check_mark(mark)) == failure_to_open(mark)
}
