// Tests whether a folder matches a mark, when it has lost entries and may have gained others.
// Opening, replaying and checking have to agree.

import grants
import io
import recalls { Book, Damage, Journal, Mark }
import ../samples { loan_of }
import ./desk {
  commit_full_recall, commit_recall, foreign_mark, move_out, new_disk, odd_lot_loans, path_of,
  put_back, reopen, reopen_with, replay_with, two_loans,
}

with Fs, Disk, FileInfo, FileControl = new_disk()

test "shares aren't recalled again because the newest file was lost" {
  var journal = odd_lot_loans()
  commit_recall(edit journal, "R1", 700)
  mark = Mark.parse(journal.book.mark().text())
  move_out(3)
  expect reopen_with(mark) fails Damage { number: 3, fault: :missing }
  expect replay_with(mark) fails Damage { number: 3, fault: :missing }

  put_back(3)
  expect replay_with(mark).size() == 3
  journal = reopen_with(mark)
  expect commit_recall(edit journal, "R2", 700) fails :cannot_split(100)
}

test "another recall in a lost one's place doesn't pass for it" {
  var journal = odd_lot_loans()
  commit_recall(edit journal, "R1", 700)
  mark = Mark.parse(journal.book.mark().text())
  io.remove(path_of(3))

  journal = reopen()
  commit_recall(edit journal, "R2", 700)
  expect reopen_with(mark) fails Damage { number: 3, fault: :unreadable(_) }

  journal.record_loan(loan_of("L3", 6, 100))
  expect reopen_with(mark) fails Damage { number: 3, fault: :unreadable(_) }

  for number in 1..=4 { io.remove(path_of(number)) }
  expect reopen_with(mark) fails Damage { number: 1, fault: :missing }
}

test "a replay against a foreign mark stops before it visits that mark's last entry" {
  var journal = two_loans(), seen = List<Int>()
  commit_full_recall(edit journal, "F1")
  foreign = foreign_mark()
  expect recalls.replay(
    grants.readable("desk"),
    (number, _) => seen.push(number),
    foreign,
  ) fails Damage { number: 2, fault: :unreadable(_) }
  expect seen == [1]
}

const history = 6

type Count = Int where 0 <= it <= history
type Way = open | replay | check

// Records loans until the journal has `size` entries.
fn extend(size: Int, prefix: Str) -> Journal {
  var journal = reopen()
  for at in journal.book.size()..size { journal.record_loan(loan_of("{prefix}{at}", 1, 100)) }
  journal
}

// Returns the book that passed. `writer` was opened before the folder changed.
fn book_by(way: Way, edit writer: Journal, mark: Mark) -> Book {
  match way {
    :open => reopen_with(mark).book
    :replay => replay_with(mark)
    :check => {
      writer.check_mark(mark)
      writer.book
    }
  }
}

// The folder goes back to its first `kept` entries, and then grows to `size` with other ones.
test "a mark passes exactly when the folder still begins with its entries" (
  way: Way,
  marked: Count,
  read: Count,
  kept: Count,
  size: Count,
) {
  var writer = extend(min(read, min(marked, kept)), "old")
  mark = extend(marked, "old").book.mark()
  _ = extend(history, "old")
  for number in kept + 1..=history { io.remove(path_of(number)) }
  now = extend(size, "new").book

  if marked <= kept {
    expect book_by(way, edit writer, mark) == now
  } else if marked > now.size() {
    expect book_by(way, edit writer, mark) fails Damage { number, fault: :missing }
      and number == now.size() + 1
  } else {
    expect book_by(way, edit writer, mark) fails Damage { number, fault: :unreadable(_) }
      and number == marked
  }
}

test "the first marked entry that's absent is the one reported" (
  way: Way,
  read: Count,
  is_lost: [Bool; history],
) {
  var writer = extend(read, "old")
  mark = extend(history, "old").book.mark()
  lost = List.filled_by(history, at => at + 1).filter(number => is_lost[number - 1])
  for number in lost { move_out(number) }

  if not lost.is_empty() {
    expect book_by(way, edit writer, mark) fails Damage { number, fault: :missing }
      and number == lost[0]
  }

  for number in lost { put_back(number) }
  expect book_by(way, edit writer, mark).size() == history
}

test "an open journal notices a long gap by another writer's mark" {
  var writer = extend(1, "old")
  mark = extend(19, "old").book.mark()
  for number in 2..=18 { move_out(number) }
  changes = Fs.changes_tried
  expect writer.check_mark(mark) fails Damage { number: 2, fault: :missing }
  expect Fs.changes_tried == changes

  for number in 2..=18 { put_back(number) }
  writer.check_mark(mark)
  expect writer.book.size() == 19
}

test "replaced entries are reported at the mark's last, whatever has happened to later ones" {
  var writer = extend(1, "old")
  mark = extend(3, "old").book.mark()
  if each(false, true) { writer = extend(each(3, 4), "old") }
  for number in 2..=max(writer.book.size(), 3) { io.remove(path_of(number)) }
  _ = extend(5, "new")
  io.save(path_of(5), "junk")
  expect book_by(each(Way.all), edit writer, mark) fails Damage { number: 3, fault: :unreadable(_) }
}

test "other damage is reported as it is without a mark" {
  var writer = extend(1, "old")
  mark = extend(3, "old").book.mark()
  _ = extend(5, "old")
  damaged = each(1..=5)
  io.save(path_of(damaged), "junk")
  expect book_by(each(Way.all), edit writer, mark) fails Damage { number, fault: :unreadable(_) }
    and number == damaged
}

test "an open journal that has lost an entry newer than the mark doesn't pass" {
  mark = extend(2, "old").book.mark()
  var writer = extend(3, "old")
  io.remove(path_of(3))
  expect writer.check_mark(mark) fails Damage { number: 3, fault: :missing }
}

test "a damaged entry is reported before a later marked one that's absent" {
  var writer = extend(1, "old")
  mark = extend(4, "old").book.mark()
  io.save(path_of(2), "junk")
  io.remove(path_of(4))
  expect book_by(each(Way.all), edit writer, mark) fails Damage { number: 2, fault: :unreadable(_) }
}
