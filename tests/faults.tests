// Tests the journal on a disk that fails, and with several writers at once.

import grants
import io
import recalls { Damage, Journal, Quantity, Refusal, Return, Withdrawal }
import sim
import tasks
import ../samples { loan_of, recall_of }
import ./desk { commit_full_recall, commit_recall, new_disk, reopen, reopen_with, with_loans }

with Fs, Disk, FileInfo, FileControl = new_disk()

const steps = 5

// Each step adds one entry, unless an earlier try already has.
fn take_step(edit journal: Journal, step: Int) {
  {
    match step {
      0 => journal.record_loan(loan_of("a", 1, 250))
      1 => journal.record_loan(loan_of("b", 2, 300))
      2 => commit_recall(edit journal, "R1", 330)
      3 => _ = journal.record_return(Return { id: "T1", loan: "a", quantity: 50 })
      else => _ = journal.record_withdrawal(Withdrawal { id: "W1", recall: "R1", quantity: 140 })
    }
  } catch :duplicate_id(_) {}
}

fn take_every_step() {
  var journal = reopen()
  for step in 0..steps { take_step(edit journal, step) }
}

fn expect_every_step_once() {
  journal = reopen()
  expect journal.book.size() == steps
  expect journal.book.all_loans().map(state => (state.open, state.recalled))
    == [(200, 140), (300, 0)]
  expect journal.book.all_recalls().map(state => (state.outstanding, state.withdrawn))
    == [(140, 140)]
}

test "a power cut at any point keeps what was acknowledged, and at most one entry more" {
  var journal = reopen(), acknowledged = 0
  changes = each(0..38)
  Fs.garbles_torn_writes = true
  Fs.power_loss_after = changes

  for step in 0..steps {
    take_step(edit journal, step) catch io.Error(_) { break }
    acknowledged += 1
  }

  expect journal.book.size() == acknowledged
  expect changes < 37 or acknowledged == steps  // So the cuts cover the whole run.

  Disk.restart(each(0..6))
  expect acknowledged <= reopen().book.size() <= acknowledged + 1
  _ = reopen_with(journal.book.mark())
  take_every_step()
  expect_every_step_once()
}

test "a call that met a disk error can be made again, and then survives a power cut" {
  var journal = reopen()
  calls = each(0..440)
  reopens = each(false, true)
  Fs.failing_calls = [calls]

  for step in 0..steps {
    take_step(edit journal, step) catch io.Error(_) {
      if reopens { journal = reopen() }
      take_step(edit journal, step)
    }
  }

  expect calls < 439 or not Fs.failing_calls.is_empty()  // So the errors cover the whole run.

  Fs.failing_calls = []
  Disk.restart(0)
  expect_every_step_once()
}

test "whatever fails, running again records each step once" {
  simulate(() => sim.with_crashes(() => take_every_step() catch _ {}))
  take_every_step()
  Disk.restart(Sim.below(9))
  expect_every_step_once()
}

// The whole run is too long for a simulation to crash at every point.
test "after a crash at any point of a step, running again records each step once" {
  var journal = reopen()
  step = each(0..steps)
  for earlier in 0..step { take_step(edit journal, earlier) }

  simulate(only: [:crash], () => sim.with_crashes(() => {
    var restarted = reopen()
    take_step(edit restarted, step)
  }))

  take_every_step()
  Disk.restart(Sim.below(9))
  expect_every_step_once()
}

// Opens a writer, and makes a call again for as long as other writers get in its way.
fn until_decided<T>(call: fn(edit Journal) -> T fails Refusal | Damage | io.Error) -> T {
  var journal = reopen()
  loop {
    return call(edit journal) catch failure {
      match failure {
        io.Error { reason: :busy, .. } | Refusal(:stale) => {
          _ = Timer.sleep(1ms)
          continue
        }
        else => fail failure
      }
    }
  }
}

// Returns false if the loans have too few shares left.
fn recall_until_decided(id: Str, quantity: Quantity = 200) -> Bool {
  until_decided((edit journal) => {
    _ = commit_recall(edit journal, id, quantity) catch :cannot_split(_) { return false }
    true
  })
}

test "writers that race for the same shares never get more than there are" {
  var journal = reopen()
  for step in 0..2 { take_step(edit journal, step) }

  outcomes =
    simulate(only: [], () => tasks.map_index(3, writer => recall_until_decided("R{writer}")))
  expect outcomes.count(is_committed => is_committed) == 2

  book = reopen().book
  for writer, is_committed in outcomes {
    expect (book.recall("R{writer}") is not none) == is_committed
  }

  expect book.all_loans().map(state => state.recalled) == [200, 200]
}

test "of writers that race for one id, only those whose recall was recorded are told so" {
  var journal = reopen()
  for step in 0..2 { take_step(edit journal, step) }

  quantities: List<Quantity> = [100, 200, 100]
  outcomes = simulate(only: [], () => tasks.map_index(3, writer => {
    recall_until_decided("R7", quantities[writer]) catch Refusal(why) {
      expect why is :duplicate_id("R7") | :id_clash("R7")
      why is :duplicate_id(_)
    }
  }))

  book = reopen().book
  expect book.size() == 3
  expect outcomes
    == quantities.map(quantity => book.recall("R7")?.recall == recall_of("R7", quantity))
}

test "writers that act at the same time pass each other's marks" {
  var journal = reopen()
  for step in 0..2 { take_step(edit journal, step) }

  marks = simulate(only: [], () => tasks.map_index(2, writer => {
    var earlier = reopen()
    expect recall_until_decided("R{writer}")
    mark = reopen().book.mark()
    earlier.check_mark(mark)
    mark
  }))

  for mark in marks { journal.check_mark(mark) }
  expect marks.has(journal.book.mark())
}

// Returns the shares that were released, or 0 if the recall waits for too few.
fn withdraw_until_decided(withdrawal: Withdrawal) -> Int {
  until_decided((edit journal) => {
    releases = journal.record_withdrawal(withdrawal) catch Refusal(why) {
      expect why == :exceeds_recall(30)
      return 0
    }

    expect reopen().book.releases(withdrawal.id) == releases
    releases.sum(part => part.quantity)
  })
}

test "writers that race to withdraw one recall never release more than it waits for" {
  var journal = reopen()
  for step in 0..3 { take_step(edit journal, step) }

  released = simulate(only: [], () => tasks.map_index(3, writer => {
    withdraw_until_decided(Withdrawal { id: "W{writer}", recall: "R1", quantity: 150 })
  }))

  expect released.sorted() == [0, 150, 150]

  book = reopen().book
  for writer, quantity in released {
    expect (book.releases("W{writer}") is none) == (quantity == 0)
  }

  expect book.all_loans().map(state => state.recalled) == [30, 0]
  expect book.all_recalls().map(state => (state.outstanding, state.withdrawn)) == [(30, 300)]
}

fn one_loan() -> Journal { with_loans([loan_of("a", 1, 200)]) }

// Lets another writer lend more, repeats the full recall F1, and cuts the power. The new loan has
// to be recalled only if the first try left nothing in the journal.
fn expect_full_recall_once(edit journal: Journal) {
  var other = reopen()
  was_recorded = other.book.recall("F1") is not none
  other.record_loan(loan_of("b", 2, 300))
  if was_recorded {
    expect commit_full_recall(edit journal, "F1") fails :duplicate_id("F1")
  } else {
    commit_full_recall(edit journal, "F1")
  }

  Disk.restart(0)
  book = reopen().book
  expect book.size() == 3
  expect book.all_loans().map(state => state.recalled) == [200, if was_recorded { 0 } else { 300 }]
}

test "a full recall that met a disk error can be made again, though there's a new loan" {
  var journal = one_loan()
  calls = each(0..120)
  Fs.failing_calls = [calls]
  commit_full_recall(edit journal, "F1") catch io.Error(_) {}
  expect calls < 119 or not Fs.failing_calls.is_empty()  // So the errors cover the whole call.

  Fs.failing_calls = []
  expect_full_recall_once(edit journal)
}

test "after a crash at any point of a full recall, repeating it recalls nothing more" {
  var journal = one_loan()
  simulate(only: [:crash], () => sim.with_crashes(() => {
    var restarted = reopen()
    _ = commit_full_recall(edit restarted, "F1") catch :duplicate_id(_) {}
  }))

  expect reopen().book.recall("F1") is not none
  expect_full_recall_once(edit journal)
}

test "a full recall that races a new loan takes every loan that's recorded before it" {
  _ = one_loan()
  outcomes = simulate(only: [], () => tasks.map_index(3, writer => {
    until_decided((edit journal) => if writer == 1 {
      journal.record_loan(loan_of("b", 2, 300))
    } else {
      _ = commit_full_recall(edit journal, "F1")
    }) catch :duplicate_id("F1") {
      return false
    }

    true
  }))

  expect outcomes[1] and outcomes[0] != outcomes[2]

  var lent = 0
  book = recalls.replay(grants.readable("desk"), (_, entry) => match entry {
    :loan(loan) => lent += loan.quantity
    else => expect entry is :recall(recall_entry) and recall_entry.recall.quantity == lent
  })

  expect book.size() == 3
}
