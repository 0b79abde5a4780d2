import ./entries { Quantity }
import ./samples { loan_of, recall_of }
import ./splitting { Shortfall }

// Returns a position with a loan for each id, day of January and quantity.
fn position_of(loans: [(Str, Int, Int)]) -> Position {
  require Set.of(loans.map(loan => loan.0)).size == loans.size

  var position = Position.new()
  for (id, day, quantity) in loans { position.add_loan(loan_of(id, day, quantity)) }
  position
}

test "loans are kept by date, and those of one date in the order they came" {
  position = position_of([("late", 9, 1), ("z", 5, 1), ("a", 5, 1), ("early", 2, 1)])
  expect position.loans.map(loan => loan.loan) == ["early", "z", "a", "late"]
}

test "a second recall takes only what the first one left" {
  var position = position_of([("a", 1, 250), ("b", 2, 300)])
  position.add_recall(recall_of("first", 300))
  expect position.loans.map(loan => loan.recalled) == [200, 100]

  expect position.add_recall(recall_of("too many", 201)) fails Shortfall { most: 200 }
  position.add_recall(recall_of("second", 200))
  expect position.loans.map(loan => loan.recalled) == [200, 300]
  expect position.recalls.map(recall => recall.recall) == ["first", "second"]
}

// Makes a return, and gives what it settled as "recall:quantity" for each recall.
fn Position.give_back(edit self, loan: Str, quantity: Quantity) -> Text {
  returned = Return { id: "T", loan, quantity }
  settlements = @settlements_for(returned)
  @add_return(returned)
  settlements.map(part => "{part.recall}:{part.quantity}").join(" ")
}

test "partial returns settle the oldest recall first" {
  var position = position_of([("a", 1, 1000)])
  for id in ["first", "second", "third"] { position.add_recall(recall_of(id, 200)) }

  expect position.give_back("a", 50) == "first:50"
  expect position.give_back("a", 150) == "first:150"
  expect position.give_back("a", 230) == "second:200 third:30"
  expect position.recalls == [Outstanding { recall: "third", quantity: 170 }]
  expect position.loans.map(loan => (loan.open, loan.recalled)) == [(570, 170)]
}

test "a borrower who was named only in a newer recall settles the older one" {
  var position = position_of([("a", 1, 100), ("b", 2, 100)])
  position.add_recall(recall_of("first", 100))
  position.add_recall(recall_of("second", 100))

  expect position.give_back("b", 100) == "first:100"
  expect position.loans.map(loan => (loan.loan, loan.recalled)) == [("a", 100)]
  expect position.give_back("a", 100) == "second:100"
  expect position.loans.is_empty() and position.recalls.is_empty()
}

test "shares that nobody recalled only reduce their loan" {
  var position = position_of([("a", 1, 300), ("b", 2, 300)])
  position.add_recall(recall_of("first", 100))

  expect position.give_back("b", 120) == ""
  expect position.give_back("a", 250) == "first:100"
  expect position.loans.map(loan => (loan.open, loan.recalled)) == [(50, 0), (180, 0)]
}

test "a loan can't give back more than it has open" {
  var position = position_of([("a", 1, 300)])
  expect position.give_back("a", 301) fails Excess { open: 300 }
  expect position.give_back("a", 300) == ""
  expect position.give_back("a", 1) fails Excess { open: 0 }
}

// Makes a withdrawal, and gives what it released as "recall/loan:quantity" for each allocation.
fn Position.call_off(edit self, recall: Str, quantity: Quantity) -> Text {
  require quantity <= @recalls.sum(it => if it.recall == recall { it.quantity } else { 0 })

  withdrawal = Withdrawal { id: "W", recall, quantity }
  releases = @releases_for(withdrawal)
  @add_withdrawal(withdrawal)
  releases.map(part => "{part.recall}/{part.loan}:{part.quantity}").join(" ")
}

test "a recall keeps its place in the queue until it's withdrawn in full" {
  var position = position_of([("a", 1, 1000)])
  for id in ["first", "second", "third"] { position.add_recall(recall_of(id, 200)) }

  expect position.call_off("second", 1) == "second/a:1"
  expect position.recalls.map(it => (it.recall, it.quantity))
    == [("first", 200), ("second", 199), ("third", 200)]

  expect position.call_off("second", 199) == "second/a:199"
  expect position.give_back("a", 250) == "first:200 third:50"
  expect position.debts.all.map(debt => debt.unpaid) == [0, 0, 150]
  expect position.loans.map(loan => (loan.open, loan.recalled)) == [(750, 150)]
}

test "a waiting recall with nothing unpaid releases earlier ones, and never a later one" {
  var position = position_of([("a", 1, 200), ("b", 2, 200), ("c", 3, 100)])
  for (id, quantity) in [("first", 100), ("second", 100), ("third", 200), ("fourth", 100)] {
    position.add_recall(recall_of(id, quantity))
  }

  expect position.give_back("b", 200) == "first:100 second:100"
  expect position.call_off("third", 150) == "second/a:100 first/a:50"
  expect position.loans.map(loan => (loan.loan, loan.recalled)) == [("a", 50), ("c", 100)]
  expect position.recalls.map(it => (it.recall, it.quantity)) == [("third", 50), ("fourth", 100)]
}
