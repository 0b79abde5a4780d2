import time { Date }
import ./splitting { Shortfall }

// Returns a position with a loan for each id, day of January and quantity.
fn position_of(loans: [(Str, Int, Int)]) -> Position {
  var position = Position.new()
  for (id, day, quantity) in loans {
    opened = Date { year: 2027, month: 1, day }
    position.add_loan(Loan { id, security: "ACME", borrower: "Birch", opened, quantity })
  }

  position
}

fn recall_of(id: Str, quantity: Quantity) -> Recall {
  Recall { id, security: "ACME", quantity, lot_size: 100 }
}

test "loans are kept by date, and those of one date in the order they came" {
  position = position_of([("late", 9, 1), ("z", 5, 1), ("a", 5, 1), ("early", 2, 1)])
  expect position.loans.map(loan => loan.loan) == ["early", "z", "a", "late"]
}

test "a second recall takes only what the first one left" {
  var position = position_of([("a", 1, 250), ("b", 2, 300)])
  position.add_recall(recall_of("first", 300))
  expect position.loans.map(loan => loan.recalled) == [200, 100]

  expect position.add_recall(recall_of("too many", 201)) fails Shortfall { most: 200 }
  position.add_recall(recall_of("second", 200))
  expect position.loans.map(loan => loan.recalled) == [200, 300]
  expect position.recalls.map(recall => recall.recall) == ["first", "second"]
}
