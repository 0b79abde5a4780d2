// Compares the package, as a caller sees it, with a slow model that moves one share at a time.

import grants
import random
import recalls { Journal, Loan, Recall, Return }
import system { FakeDisk }
import time { Date }

with Fs, Disk, FileInfo, FileControl = FakeDisk.new()

// Each share on loan is an item of `shares`, which says whether it has been recalled.
data ModelLoan { loan: Loan, shares: List<Bool> }

// `waiting` has a security and a recall's id for each share that's due, with the oldest first.
data Model {
  loans: List<ModelLoan> = [],
  recalls: List<Text> = [],
  waiting: List<(Text, Text)> = [],
}

// Returns the loan that gives each share, or none if the recall has to be refused.
fn Model.split(self, recall: Recall) -> List<Text>? {
  var givers = List<Text>()
  for held in @loans.sorted_by(held => held.loan.opened) {
    if held.loan.security != recall.security { continue }
    for is_recalled in held.shares {
      if not is_recalled { givers.push(held.loan.id) }
      if givers.size == recall.quantity { return givers }
    }

    // This loan isn't the last, so it keeps its odd lot.
    while givers.size % recall.lot_size != 0 { _ = givers.pop() }
  }

  none
}

fn Model.commit(edit self, recall: Recall, givers: [Text]) {
  @recalls.push(recall.id)
  for giver in givers {
    at = @loans.find_where(held => held.loan.id == giver) else panic("a giver is a loan")
    share = @loans[at].shares.find(false) else panic("a giver has a share to give")
    @loans[at].shares[share] = true
    @waiting.push((recall.security, recall.id))
  }
}

// Returns the recall that each recalled share went to, or none if the return has to be refused.
fn Model.give_back(edit self, returned: Return) -> List<Text>? {
  at = try @loans.find_where(held => held.loan.id == returned.loan)
  if returned.quantity > @loans[at].shares.size { return none }

  var takers = List<Text>()
  for _ in 0..returned.quantity {
    share = @loans[at].shares.find(true) else 0
    if @loans[at].shares.remove(share) {
      security = @loans[at].loan.security
      oldest = @waiting.find_where(due => due.0 == security) else panic("a recalled share is due")
      takers.push(@waiting.remove(oldest).1)
    }
  }

  takers
}

type Security = acme | zinc
type Few = Int where 1 <= it <= 12
type Day = Int where 1 <= it <= 3
type LotSize = Int where 1 <= it <= 4

type Step =
  | lend(Security, Day, Few)
  | recall(Security, Few, LotSize)
  | recall_and_cancel(Security, Few, LotSize)
  | give_back(u8, Few)
  | reopen

fn lend(edit journal: Journal, edit model: Model, loan: Loan) {
  journal.record_loan(loan)
  model.loans.push(ModelLoan { loan, shares: List.filled(loan.quantity, false) })
}

fn try_recall(edit journal: Journal, edit model: Model, recall: Recall, commits: Bool) {
  expected = model.split(recall)
  split = journal.split(recall) catch :cannot_split(most) {
    expect expected is none
    expect most == 0 or model.split(Recall { ..recall, quantity: most }) is not none
    expect model.split(Recall { ..recall, quantity: most + 1 }) is none
    return
  }

  givers = split.allocations.flat_map(part => List.filled(part.quantity, part.loan))
  if commits {
    journal.commit(take split)
    model.commit(recall, givers)
  } else {
    split.cancel()
  }

  expect expected == givers
}

fn try_return(edit journal: Journal, edit model: Model, returned: Return) {
  expected = model.give_back(returned)
  settlements = journal.record_return(returned) catch :exceeds_loan(_) {
    expect expected is none
    return
  }

  expect expected == settlements.flat_map(part => List.filled(part.quantity, part.recall))
}

fn compare(steps: [Step]) {
  var journal = Journal.open(grants.fake_folder()), model = Model {}
  for at, step in steps {
    id = "{at}"
    match step {
      :lend(security, day, quantity) => {
        opened = Date { year: 2027, month: 1, day }
        lend(edit journal, edit model, Loan {
          id,
          security: security.name,
          borrower: "Birch",
          opened,
          quantity,
        })
      }
      :recall(security, quantity, lot_size) | :recall_and_cancel(security, quantity, lot_size) => {
        recall = Recall { id, security: security.name, quantity, lot_size }
        try_recall(edit journal, edit model, recall, step is :recall(..))
      }
      :give_back(choice, quantity) => if not model.loans.is_empty() {
        loan = model.loans[Int(choice) % model.loans.size].loan.id
        try_return(edit journal, edit model, Return { id, loan, quantity })
      }
      :reopen => journal = Journal.open(grants.fake_folder())
    }

    expect journal.book.all_loans().map(state => (state.loan, state.open, state.recalled))
      == model.loans.map(held => (held.loan, held.shares.size, held.shares.count(share => share)))
    expect journal.book.all_recalls().map(state => (state.recall.id, state.outstanding))
      == model.recalls.map(recall => (recall, model.waiting.count(due => due.1 == recall)))
  }

  expect Journal.open(grants.fake_folder()).book == journal.book
}

test "the journal agrees with the model" (steps: List<Step>) { compare(steps) }

// Generated lists are mostly too short to build up a queue of recalls.
test "the journal agrees with the model over a long history" {
  var rng = random.new(each(1, 2, 3)), steps = List<Step>()
  for _ in 0..400 {
    security = Security.all[rng.below(2)]
    steps.push(match rng.below(20) {
      0..=4 => :lend(security, 1 + rng.below(3), 1 + rng.below(12))
      5..=9 => :recall(security, 1 + rng.below(12), 1 + rng.below(4))
      10 => :recall_and_cancel(security, 1 + rng.below(12), 1 + rng.below(4))
      11 => :reopen
      else => :give_back(u8(rng.below(256)), 1 + rng.below(6))
    })
  }

  compare(steps)
}
