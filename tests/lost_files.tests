// Tests an open journal whose folder loses entries from another writer before it has read them.

import file_details
import recalls { Damage, Journal, Return }
import ../samples { loan_of, recall_of }
import ./desk { move_out, new_disk, path_of, put_back, reopen }

with Fs, Disk, FileInfo, FileControl = new_disk()

type Call = refresh | record_loan | split | commit | record_return

// Returns a journal that has read just its own first entry.
fn new_journal() -> Journal {
  var journal = reopen()
  journal.record_loan(loan_of("first", 1, 500))
  journal
}

// Makes a call that the rules allow, once `meanwhile` has changed the folder.
fn call_after<E>(edit journal: Journal, call: Call, meanwhile: fn() fails E) {
  split = journal.split(recall_of("R1", 100))
  meanwhile() catch _ { panic("the disk doesn't fail") }
  if call is :commit { return journal.commit(take split) }

  split.cancel()
  match call {
    :record_loan => journal.record_loan(loan_of("ours", 2, 100))
    :split => journal.split(recall_of("R1", 100)).cancel()
    :record_return => _ = journal.record_return(Return { id: "T1", loan: "first", quantity: 1 })
    else => journal.refresh()
  }
}

// Another writer adds an entry for each of `is_lost`, and those that are marked go missing. The
// call has to name the first of them, and leave the folder so that putting them back mends it.
fn expect_loss_reported(call: Call, is_lost: [Bool]) {
  var journal = new_journal(), other = reopen()
  lost = List.filled_by(is_lost.size, at => at + 2).filter(number => is_lost[number - 2])
  expect call_after(edit journal, call, () => {
    for at in 0..is_lost.size { other.record_loan(loan_of("L{at}", 2, 100)) }
    for number in lost { move_out(number) }
  }) fails Damage { number, fault: :missing } and number == lost[0]

  for number in lost { put_back(number) }
  journal.refresh()
  expect journal.book == other.book and reopen().book == other.book
}

test "no call carries on past lost entries" (call: Call, earlier: [Bool; 7], later: [Bool; 8]) {
  expect_loss_reported(call, earlier[..] + [true] + later[..] + [false])
}

test "a run of up to 16 lost entries is reported if even one follows it" {
  expect_loss_reported(each(Call.all), List.filled(each(1..=16), true) + [false])
}

test "a longer run is reported if as many follow it" {
  run = each(17, 32, 33, 65)
  expect_loss_reported(:record_loan, List.filled(run, true) + List.filled(run, false))
}

test "a link to nothing is a lost entry, and not another writer to wait for" {
  var journal = new_journal()
  expect call_after(edit journal, each(Call.all), () => {
    file_details.make_symlink("nowhere", path_of(2))
  }) fails Damage { number: 2, fault: :missing }
}
