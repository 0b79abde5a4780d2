// Compares the package, as a caller sees it, with a slow model that moves one share at a time.
//
// So that the journal sees real sizes, each of the model's shares stands for `scale` of its own.

import random
import recalls {
  Book, FullRecall, Journal, Loan, LoanState, Mark, Recall, Refusal, Return, Unpaid, Withdrawal,
}
import time { Date }
import ./desk { new_disk, reopen }

with Fs, Disk, FileInfo, FileControl = new_disk()

// Each share on loan is an item of `shares`, which says whether it has been recalled.
data ModelLoan { loan: Loan, shares: List<Bool> }

// `givers` has each loan that the recall asked for shares.
data ModelRecall { recall: Recall, givers: List<Text>, left_nothing: Bool, withdrawn: Int = 0 }

// One share that a loan was asked for.
data Asked { recall: Text, loan: Text }

// What a caller sends, in the journal's own quantities.
type Request = loan(Loan) | recall(Recall) | returned(Return) | withdrawal(Withdrawal)

// `waiting` has a security and a recall's id for each share that's due, with the oldest first.
// `unpaid` has each share that a loan still owes, in the order they were asked for.
data Model {
  loans: List<ModelLoan> = [],
  recalls: List<ModelRecall> = [],
  waiting: List<(Text, Text)> = [],
  unpaid: List<Asked> = [],
  recorded: List<Request> = [],
}

// Returns the loan that gives each share, or none if the recall has to be refused.
fn Model.split(self, recall: Recall) -> List<Text>? {
  var givers = List<Text>()
  for held in @loans.sorted_by(held => held.loan.opened) {
    if held.loan.security != recall.security { continue }
    for is_recalled in held.shares {
      if not is_recalled { givers.push(held.loan.id) }
      if givers.size == recall.quantity { return givers }
    }

    // This loan isn't the last, so it keeps its odd lot.
    while givers.size % recall.lot_size != 0 { _ = givers.pop() }
  }

  none
}

// Returns the loan of each share that isn't recalled, with the oldest loan first.
fn Model.unrecalled(self, security: Str) -> List<Text> {
  @loans
    .sorted_by(held => held.loan.opened)
    .filter(held => held.loan.security == security)
    .flat_map(held => List.filled(held.shares.count(is_recalled => not is_recalled), held.loan.id))
}

// Returns the loan that gives each share, or none if the full recall has to be refused.
fn Model.split_full(self, full: FullRecall) -> List<Text>? {
  givers = @unrecalled(full.security)
  sizes = givers.chunks_by(giver => giver).map(run => run.size)
  if sizes.is_empty() or sizes[..sizes.size - 1].any(size => size % full.lot_size != 0) {
    return none
  }

  givers
}

fn Model.commit(edit self, recall: Recall, givers: [Text]) {
  var asked = copy givers
  asked.dedup()
  left_nothing = givers.size == @unrecalled(recall.security).size
  @recalls.push(ModelRecall { recall, givers: asked, left_nothing })
  for giver in givers {
    at = @loans.find_where(held => held.loan.id == giver) else panic("a giver is a loan")
    share = @loans[at].shares.find(false) else panic("a giver has a share to give")
    @loans[at].shares[share] = true
    @waiting.push((recall.security, recall.id))
    @unpaid.push(Asked { recall: recall.id, loan: giver })
  }
}

// Returns the recall that each recalled share went to, or none if the return has to be refused.
fn Model.give_back(edit self, returned: Return) -> List<Text>? {
  at = try @loans.find_where(held => held.loan.id == returned.loan)
  if returned.quantity > @loans[at].shares.size { return none }

  var takers = List<Text>()
  for _ in 0..returned.quantity {
    share = @loans[at].shares.find(true) else 0
    if @loans[at].shares.remove(share) {
      security = @loans[at].loan.security
      oldest = @waiting.find_where(due => due.0 == security) else panic("a recalled share is due")
      takers.push(@waiting.remove(oldest).1)
      owed = @unpaid.find_where(asked => asked.loan == returned.loan) else panic("it was asked for")
      _ = @unpaid.remove(owed)
    }
  }

  takers
}

// Returns each share that's released, or none if the withdrawal has to be refused.
fn Model.withdraw(edit self, withdrawal: Withdrawal) -> List<Asked>? {
  if withdrawal.quantity > @waiting.count(due => due.1 == withdrawal.recall) { return none }

  at = try @recalls.find_where(made => made.recall.id == withdrawal.recall)
  security = @recalls[at].recall.security
  reached =
    @recalls[..at + 1].filter(made => made.recall.security == security).map(made => made.recall.id)

  var released = List<Asked>()
  for _ in 0..withdrawal.quantity {
    due = @waiting.find_where(due => due.1 == withdrawal.recall) else panic("enough are due")
    _ = @waiting.remove(due)
    @recalls[at].withdrawn += 1

    newest = @unpaid.find_last_where(asked => reached.has(asked.recall)) else panic("one is unpaid")
    asked = @unpaid.remove(newest)
    giver = @loans.find_where(held => held.loan.id == asked.loan) else panic("a giver is a loan")
    share = @loans[giver].shares.find(true) else panic("the giver owes a share")
    @loans[giver].shares[share] = false
    released.push(asked)
  }

  released
}

type Security = acme | zinc
type Few = Int where 1 <= it <= 12
type Day = Int where 1 <= it <= 3
type LotSize = Int where 1 <= it <= 4
type Field = Int where 0 <= it <= 5
type Scale = Int where 1 <= it <= 1_000_000_000_000

type Step =
  | lend(Security, Day, Few)
  | recall(Security, Few, LotSize)
  | recall_and_cancel(Security, Few, LotSize)
  | recall_all(Security, LotSize)
  | recall_all_again(u8, Field)
  | give_back(u8, Few)
  | withdraw(u8, Few)
  | send_again(u8, Field)
  | reopen
  | change_writer

fn lend(edit journal: Journal, edit model: Model, scale: Scale, loan: Loan) {
  scaled = Loan { ..loan, quantity: loan.quantity * scale }
  journal.record_loan(scaled)
  model.recorded.push(:loan(scaled))
  model.loans.push(ModelLoan { loan, shares: List.filled(loan.quantity, false) })
}

// Returns how many of the model's shares a quantity from the journal stands for.
fn unscaled(quantity: Int, scale: Scale) -> Int {
  expect quantity % scale == 0
  quantity / scale
}

fn try_recall(
  edit journal: Journal,
  edit model: Model,
  scale: Scale,
  recall: Recall,
  commits: Bool,
) {
  expected = model.split(recall)
  scaled = Recall { ..recall, quantity: recall.quantity * scale, lot_size: recall.lot_size * scale }
  split = journal.split(scaled) catch :cannot_split(scaled_most) {
    most = unscaled(scaled_most, scale)
    expect expected is none
    expect most == 0 or model.split(Recall { ..recall, quantity: most }) is not none
    expect model.split(Recall { ..recall, quantity: most + 1 }) is none
    return
  }

  givers =
    split.allocations.flat_map(part => List.filled(unscaled(part.quantity, scale), part.loan))
  if commits {
    journal.commit(take split)
    model.commit(recall, givers)
    model.recorded.push(:recall(scaled))
    expect journal.book.recall(recall.id)?.recall == scaled
  } else {
    split.cancel()
  }

  expect expected == givers
}

// `meanwhile` is what other writers do between the split and its commit.
fn try_full_recall<E>(
  edit journal: Journal,
  edit model: Model,
  scale: Scale,
  full: FullRecall,
  meanwhile: fn(edit Model) fails E,
) {
  expected = model.split_full(full)
  recall = Recall { id: full.id, security: full.security, quantity: 1, lot_size: full.lot_size }
  scaled = FullRecall { ..full, lot_size: full.lot_size * scale }
  split = journal.split_full(scaled) catch :cannot_split(scaled_most) {
    most = unscaled(scaled_most, scale)
    expect expected is none
    expect most == 0 or model.split(Recall { ..recall, quantity: most }) is not none
    expect model.split(Recall { ..recall, quantity: most + 1 }) is none
    return
  }

  givers =
    split.allocations.flat_map(part => List.filled(unscaled(part.quantity, scale), part.loan))
  meanwhile(edit model) catch _ { panic("a split reserves nothing") }
  why: Refusal? = {
    journal.commit(take split)
    none
  } catch Refusal(refusal) {
    refusal
  }

  expect expected == givers
  if model.recalls.first_where(made => made.recall.id == full.id) is some(made) {
    expect why == made.refusal_of(full)
  } else if model.split_full(full) != givers {
    expect why == Refusal.stale
  } else {
    expect why is none
    recorded = Recall { ..recall, quantity: givers.size * scale, lot_size: scaled.lot_size }
    expect journal.book.recall(full.id)?.recall == recorded
    model.commit(Recall { ..recall, quantity: givers.size }, givers)
    model.recorded.push(:recall(recorded))
  }
}

// Returns what a full recall under this recall's id is told.
fn ModelRecall.refusal_of(self, full: FullRecall) -> Refusal {
  if @left_nothing and (@recall.security, @recall.lot_size) == (full.security, full.lot_size) {
    :duplicate_id(full.id)
  } else {
    :id_clash(full.id)
  }
}

// Sends a full recall under the id of `made`, with at most one field changed.
fn recall_all_again(edit journal: Journal, made: ModelRecall, scale: Scale, field: Field) {
  full = FullRecall {
    id: made.recall.id,
    security: if field == 0 { "other" } else { made.recall.security },
    lot_size: made.recall.lot_size + if field == 1 { 1 } else { 0 },
  }

  scaled = FullRecall { ..full, lot_size: full.lot_size * scale }
  split = journal.split_full(scaled) catch Refusal(why) {
    expect why == made.refusal_of(full)
    return
  }

  split.cancel()
  panic("a taken id was accepted")
}

fn try_return(edit journal: Journal, edit model: Model, scale: Scale, returned: Return) {
  expected = model.give_back(returned)
  scaled = Return { ..returned, quantity: returned.quantity * scale }
  settlements = journal.record_return(scaled) catch :exceeds_loan(open) {
    expect expected is none and journal.book.loan(returned.loan)?.open == open
    return
  }

  expect expected
    == settlements.flat_map(part => List.filled(unscaled(part.quantity, scale), part.recall))
  expect journal.book.settlements(returned.id) == settlements
  model.recorded.push(:returned(scaled))
}

fn try_withdrawal(edit journal: Journal, edit model: Model, scale: Scale, withdrawal: Withdrawal) {
  expected = model.withdraw(withdrawal)
  scaled = Withdrawal { ..withdrawal, quantity: withdrawal.quantity * scale }
  releases = journal.record_withdrawal(scaled) catch :exceeds_recall(outstanding) {
    expect expected is none and journal.book.recall(withdrawal.recall)?.outstanding == outstanding
    return
  }

  expect expected is some(shares)
    and releases.map(part => (part.recall, part.loan, part.quantity))
      == shares.chunks_by(asked => asked).map(run => (run[0].recall, run[0].loan, run.size * scale))
  expect journal.book.releases(withdrawal.id) == releases
  model.recorded.push(:withdrawal(scaled))
}

// Changes one field other than the id, or none if the request doesn't have that many.
fn Request.with_change(self, field: Field) -> Request {
  match (self, field) {
    (:loan(loan), 0) => :loan(Loan { ..loan, security: "other" })
    (:loan(loan), 1) => :loan(Loan { ..loan, borrower: "other" })
    (:loan(loan), 2) => :loan(Loan { ..loan, opened: Date { year: 2026, month: 1, day: 1 } })
    (:loan(loan), 3) => :loan(Loan { ..loan, quantity: loan.quantity + 1 })
    (:recall(recall), 0) => :recall(Recall { ..recall, security: "other" })
    (:recall(recall), 1) => :recall(Recall { ..recall, quantity: recall.quantity + 1 })
    (:recall(recall), 2) => :recall(Recall { ..recall, lot_size: recall.lot_size + 1 })
    (:returned(returned), 0) => :returned(Return { ..returned, loan: "other" })
    (:returned(returned), 1) => :returned(Return { ..returned, quantity: returned.quantity + 1 })
    (:withdrawal(sent), 0) => :withdrawal(Withdrawal { ..sent, recall: "other" })
    (:withdrawal(sent), 1) => :withdrawal(Withdrawal { ..sent, quantity: sent.quantity + 1 })
    else => self
  }
}

// Sends a request whose id is taken.
fn send_again(edit journal: Journal, model: Model, request: Request) {
  {
    match request {
      :loan(loan) => journal.record_loan(loan)
      :recall(recall) => journal.split(recall).cancel()
      :returned(returned) => _ = journal.record_return(returned)
      :withdrawal(withdrawal) => _ = journal.record_withdrawal(withdrawal)
    }
  } catch Refusal(why) {
    expect if model.recorded.has(request) { why is :duplicate_id(_) } else { why is :id_clash(_) }
    return
  }

  panic("a taken id was accepted")
}

fn expect_same_state(book: Book, model: Model, scale: Scale) {
  expect book.size() == model.recorded.size
  expect book.all_loans() == model.loans.map(held => LoanState {
    loan: Loan { ..held.loan, quantity: held.loan.quantity * scale },
    open: held.shares.size * scale,
    recalled: held.shares.count(share => share) * scale,
  })

  states = book.all_recalls()
  expect states.map(state => state.recall.id) == model.recalls.map(made => made.recall.id)
  for at, state in states {
    id = state.recall.id
    expect state.outstanding == model.waiting.count(due => due.1 == id) * scale
    expect state.withdrawn == model.recalls[at].withdrawn * scale
    expect state.unpaid == model.recalls[at].givers.map(loan => Unpaid {
      loan,
      quantity: model.unpaid.count(asked => asked.recall == id and asked.loan == loan) * scale,
    })
  }
}

fn take_step(
  edit journal: Journal,
  edit other: Journal,
  edit model: Model,
  scale: Scale,
  id: Str,
  step: Step,
) {
  match step {
    :lend(security, day, quantity) => {
      opened = Date { year: 2027, month: 1, day }
      lend(edit journal, edit model, scale, Loan {
        id,
        security: security.name,
        borrower: "Birch",
        opened,
        quantity,
      })
    }
    :recall(security, quantity, lot_size) | :recall_and_cancel(security, quantity, lot_size) => {
      recall = Recall { id, security: security.name, quantity, lot_size }
      try_recall(edit journal, edit model, scale, recall, step is :recall(..))
    }
    :recall_all(security, lot_size) => {
      full = FullRecall { id, security: security.name, lot_size }
      try_full_recall(edit journal, edit model, scale, full, (edit _) => {})
    }
    :recall_all_again(choice, field) => if model.recalls.is_empty() {
      full = FullRecall { id, security: "other", lot_size: 1 }
      try_full_recall(edit journal, edit model, scale, full, (edit _) => {})
    } else {
      recall_all_again(edit journal, model.recalls[Int(choice) % model.recalls.size], scale, field)
    }
    :send_again(choice, field) => if not model.recorded.is_empty() {
      request = model.recorded[Int(choice) % model.recorded.size]
      send_again(edit journal, model, request.with_change(field))
    }
    :give_back(choice, quantity) => if not model.loans.is_empty() {
      loan = model.loans[Int(choice) % model.loans.size].loan.id
      try_return(edit journal, edit model, scale, Return { id, loan, quantity })
    }
    // Most old recalls wait for nothing, so this picks one of the newest.
    :withdraw(choice, quantity) => if model.recalls.is_empty() {
      expect journal.record_withdrawal(Withdrawal {
        id,
        recall: "R",
        quantity,
      }) fails :unknown_recall("R")
    } else {
      newest = model.recalls.last_items(8)
      recall = newest[Int(choice) % newest.size].recall.id
      try_withdrawal(edit journal, edit model, scale, Withdrawal { id, recall, quantity })
    }
    :reopen => journal = reopen()
    :change_writer => swap(edit journal, edit other)
  }
}

// A check reads the whole folder, so `most_checks` can limit how many of the history's marks are
// checked. Those are evenly spaced, and end with the newest.
fn compare(steps: [Step], scale: Scale, most_checks: Int? = none) {
  var journal = reopen(), model = Model {}
  var other = reopen()
  var marks: List<Mark> = [journal.book.mark()]
  for at, step in steps {
    take_step(edit journal, edit other, edit model, scale, "{at}", step)

    // That writer's book is behind until its next call, which has to catch up by itself.
    if step is :change_writer { continue }

    expect_same_state(journal.book, model, scale)
    marks.push_unique(journal.book.mark())
  }

  journal.refresh()
  expect reopen().book == journal.book

  // There was one mark for each length of the history, and they still pass.
  expect marks.size == model.recorded.size + 1
  spacing = marks.size.ceil_div(most_checks else marks.size)
  for run in marks.chunks(spacing) { other.check_mark(run[run.size - 1]) }
}

test "the journal agrees with the model" (steps: List<Step>, scale: Scale) { compare(steps, scale) }

// Generated lists are mostly too short to build up a queue of recalls.
fn long_history(seed: Int, withdraws: Bool, recalls_all: Bool) -> List<Step> {
  var rng = random.new(seed), steps = List<Step>()
  for _ in 0..420 {
    security = Security.all[rng.below(2)]
    steps.push(match rng.below(21) {
      0..=4 => :lend(security, 1 + rng.below(3), 1 + rng.below(12))
      5..=9 => :recall(security, 1 + rng.below(12), 1 + rng.below(4))
      10 => :recall_and_cancel(security, 1 + rng.below(12), 1 + rng.below(4))
      11 => :reopen
      12 => :change_writer
      else => :give_back(u8(rng.below(256)), 1 + rng.below(6))
    })

    if rng.below(4) == 0 { steps.push(:send_again(u8(rng.below(256)), rng.below(6))) }
    if withdraws and rng.below(3) == 0 {
      steps.push(:withdraw(u8(rng.below(256)), 1 + rng.below(6)))
    }

    if recalls_all and rng.below(8) == 0 {
      steps.push(:recall_all(security, 1 + rng.below(3)))
      steps.push(:recall_all_again(u8(rng.below(256)), rng.below(6)))
    }
  }

  steps
}

test "the journal agrees with the model over a long history" {
  (withdraws, recalls_all) = each((false, false), (true, false), (true, true))
  steps = long_history(each(1, 2, 3), withdraws, recalls_all)
  compare(steps, each(1, 2_500, 1_000_000_000_000), most_checks: 32)
}

test "every mark of a long history still passes" {
  set_time_limit(120s)
  compare(long_history(1, withdraws: true, recalls_all: true), 2_500)
}

// With many recalls waiting on a few loans, returns settle recalls that other loans were asked for,
// so withdrawals often have to reach back.
test "the journal agrees with the model when a few loans have a long queue" (seed: u32) {
  var rng = random.new(Int(seed)), steps = List<Step>()
  for _ in 0..5 { steps.push(:lend(:acme, 1 + rng.below(3), 12)) }
  for _ in 0..8 {
    steps.push(:recall(:acme, 1 + rng.below(12), 1 + rng.below(4)))
  }

  for _ in 0..16 {
    steps.push(match rng.below(5) {
      0 => :recall(:acme, 1 + rng.below(12), 1 + rng.below(4))
      1 | 2 => :give_back(u8(rng.below(5)), 1 + rng.below(6))
      else => :withdraw(u8(rng.below(256)), 1 + rng.below(6))
    })
  }

  compare(steps, 1)
}

// Returns a step that another writer may take while the full recall F is being split.
fn step_around_full_recall(edit rng: random.Rng) -> Step {
  security = if rng.below(4) == 0 { Security.zinc } else { Security.acme }
  match rng.below(6) {
    0 => :lend(security, 1 + rng.below(3), 1 + rng.below(4))
    1 => :recall(security, 1 + rng.below(4), 1 + rng.below(2))
    2 | 3 => :recall_all(security, 1 + rng.below(2))
    4 => :give_back(u8(rng.below(256)), 1 + rng.below(2))
    else => :withdraw(u8(rng.below(256)), 1 + rng.below(2))
  }
}

test "a full recall that's committed late agrees with the model" (seed: u32) {
  var rng = random.new(Int(seed)), model = Model {}
  var ours = reopen(), theirs = reopen()
  var spare = reopen()
  for at in 0..6 {
    step = if at % 2 == 0 { step_around_full_recall(edit rng) } else { :lend(:acme, 2, 4) }
    take_step(edit theirs, edit spare, edit model, 1, "{at}", step)
  }

  full = FullRecall { id: "F", security: "acme", lot_size: 1 + rng.below(2) }
  try_full_recall(edit ours, edit model, 1, full, (edit changed) => {
    for id in ["a", "F", "b"][..1 + rng.below(3)] {
      take_step(edit theirs, edit spare, edit changed, 1, id, step_around_full_recall(edit rng))
    }
  })

  expect_same_state(ours.book, model, 1)
}
