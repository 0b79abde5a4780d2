// Tests an open journal whose folder loses entries from another writer before it has read them.

import file_details
import recalls { Damage, Journal }
import ../samples { loan_of, recall_of }
import ./calls { Use, every_use, use_after }
import ./desk { move_out, new_disk, path_of, put_back, reopen, with_loans }

with Fs, Disk, FileInfo, FileControl = new_disk()

// Returns a journal that has read just its own first entry.
fn new_journal() -> Journal { with_loans([loan_of("L1", 4, 300)]) }

// Another writer adds an entry for each of `is_lost`, and those that are marked go missing. The
// call has to name the first of them, and leave the folder so that putting them back mends it.
fn expect_loss_reported(use: Use, is_lost: [Bool]) {
  var journal = new_journal(), other = reopen()
  lost = List.filled_by(is_lost.size, at => at + 2).filter(number => is_lost[number - 2])
  split = journal.split(recall_of("R1", 100))
  expect use_after(edit journal, take split, use, () => {
    for at in 0..is_lost.size { other.record_loan(loan_of("theirs {at}", 2, 100)) }
    for number in lost { move_out(number) }
  }) fails Damage { number, fault: :missing } and number == lost[0]

  for number in lost { put_back(number) }
  journal.refresh()
  expect journal.book == other.book and reopen().book == other.book
}

test "no call carries on past lost entries" (use: Use, earlier: [Bool; 7], later: [Bool; 8]) {
  expect_loss_reported(use, earlier[..] + [true] + later[..] + [false])
}

test "a run of up to 16 lost entries is reported if even one follows it" {
  expect_loss_reported(each(every_use()), List.filled(each(1..=16), true) + [false])
}

test "a longer run is reported if as many follow it" {
  run = each(17, 32, 33, 65)
  expect_loss_reported(:call(:lend), List.filled(run, true) + List.filled(run, false))
}

test "a link to nothing is a lost entry, and not another writer to wait for" {
  var journal = new_journal()
  split = journal.split(recall_of("R1", 100))
  expect use_after(edit journal, take split, each(every_use()), () => {
    file_details.make_symlink("nowhere", path_of(2))
  }) fails Damage { number: 2, fault: :missing }
}
