// Tests each way to check a mark, on a folder that has lost entries and may have gained others.

import grants
import io
import recalls { Book, Damage, Journal, Mark }
import system { FakeDisk }
import ../samples { loan_of }

with Fs, Disk, FileInfo, FileControl = FakeDisk.new()

const history = 6

type Count = Int where 0 <= it <= history
type Way = open | replay | check

fn reopen() -> Journal {
  io.make_folders("desk")
  Journal.open(grants.writable("desk"))
}

fn path_of(number: Int) -> Path { "desk/{number.zero_pad(12)}.json" }

// Records loans until the journal has `size` entries.
fn extend(size: Int, prefix: Str) -> Journal {
  var journal = reopen()
  for at in journal.book.size()..size { journal.record_loan(loan_of("{prefix}{at}", 1, 100)) }
  journal
}

// Returns the book that passed. `writer` was opened before the folder changed.
fn book_by(way: Way, edit writer: Journal, _mark: Mark) -> Book {
  // There's no way to pass the mark yet.
  match way {
    :open => reopen().book
    :replay => recalls.replay(grants.readable("desk"), (_, _) => {})
    :check => {
      writer.refresh()
      writer.book
    }
  }
}

// The folder goes back to its first `kept` entries, and then grows to `size` with other ones.
test "a mark passes exactly when the folder still begins with its entries" (
  way: Way,
  marked: Count,
  read: Count,
  kept: Count,
  size: Count,
) {
  var writer = extend(min(read, min(marked, kept)), "old")
  mark = extend(marked, "old").book.mark()
  _ = extend(history, "old")
  for number in kept + 1..=history { io.remove(path_of(number)) }
  now = extend(size, "new").book

  if marked <= kept {
    expect book_by(way, edit writer, mark) == now
  } else if marked > now.size() {
    expect book_by(way, edit writer, mark) fails Damage { number, fault: :missing }
      and number == now.size() + 1
  } else {
    expect book_by(way, edit writer, mark) fails Damage { number, fault: :unreadable(_) }
      and number == marked
  }
}

test "the first marked entry that's absent is the one reported" (
  way: Way,
  read: Count,
  is_lost: [Bool; history],
) {
  var writer = extend(read, "old")
  mark = extend(history, "old").book.mark()
  lost = List.filled_by(history, at => at + 1).filter(number => is_lost[number - 1])
  for number in lost { io.rename(path_of(number), "backup{number}") }

  // An open journal only goes back to the files that it has read if it can't catch up.
  if lost.any(number => way is not :check or number >= read) {
    expect book_by(way, edit writer, mark) fails Damage { number, fault: :missing }
      and number == lost[0]
  }

  for number in lost { io.rename_new("backup{number}", path_of(number)) }
  expect book_by(way, edit writer, mark).size() == history
}
