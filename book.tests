import ./samples { loan_of, recall_of }

fn Book.add_recall(edit self, recall: Recall) {
  @apply(:recall(RecallEntry { recall, allocations: @allocations_for(recall) }))
}

fn Book.add_return(edit self, returned: Return) {
  @apply(:returned(ReturnEntry { returned, settlements: @settlements_for(returned) }))
}

fn Book.add_withdrawal(edit self, withdrawal: Withdrawal) {
  @apply(:withdrawal(WithdrawalEntry { withdrawal, releases: @releases_for(withdrawal) }))
}

fn book_of(loans: [Loan]) -> Book {
  var book = Book.new()
  for loan in loans { book.apply(:loan(loan)) }
  book
}

test "securities don't mix" {
  var book = book_of([loan_of("a", 1, 100), loan_of("z", 2, 500, "ZINC")])
  expect book.add_recall(recall_of("R1", 200)) fails :cannot_split(100)
  expect book.add_recall(recall_of("R1", 1, "NONE")) fails :cannot_split(0)

  book.add_recall(recall_of("R1", 100))
  book.add_recall(recall_of("R2", 300, "ZINC"))
  book.add_return(Return { id: "T1", loan: "z", quantity: 120 })
  expect book.all_recalls().map(state => state.outstanding) == [100, 180]
  expect book.all_loans().map(state => (state.open, state.recalled)) == [(100, 100), (380, 180)]
}

test "a closed loan and a settled recall can still be looked up, and their ids stay taken" {
  loan = loan_of("a", 1, 100)
  recall = recall_of("R1", 100)
  returned = Return { id: "T1", loan: "a", quantity: 100 }
  var book = book_of([loan])
  book.add_recall(recall)
  book.add_return(returned)

  allocations: List<Allocation> = [Allocation { loan: "a", quantity: 100 }]
  expect book.loan("a") == LoanState { loan, open: 0, recalled: 0 }
  unpaid: List<Unpaid> = [Unpaid { loan: "a", quantity: 0 }]
  expect book.recall("R1")
    == RecallState { recall, allocations, outstanding: 0, withdrawn: 0, unpaid }
  expect book.settlements("T1") is some(parts)
    and parts == [Settlement { recall: "R1", quantity: 100 }]
  expect book.loan("b") is none and book.recall("R2") is none and book.settlements("T2") is none

  expect book.apply(:loan(loan_of("a", 1, 100, "ZINC"))) fails :id_clash("a")
  expect book.add_recall(recall_of("R1", 200)) fails :id_clash("R1")
  expect book.add_return(Return { ..returned, quantity: 1 }) fails :id_clash("T1")
  expect book.apply(:loan(loan)) fails :duplicate_id("a")
  expect book.add_recall(recall) fails :duplicate_id("R1")
  expect book.add_return(returned) fails :duplicate_id("T1")
}

test "a return pays its own loan's oldest allocation, whichever recall it settles" {
  var book = book_of([loan_of("a", 1, 250), loan_of("b", 2, 600)])
  book.add_recall(recall_of("R1", 330))
  book.add_recall(recall_of("R2", 400))
  book.add_return(Return { id: "T1", loan: "b", quantity: 330 })
  expect book.all_recalls().map(state => state.outstanding) == [0, 400]
  expect book.all_recalls().map(state => state.unpaid.map(part => (part.loan, part.quantity)))
    == [[("a", 200), ("b", 0)], [("b", 200)]]
}

test "a return needs a loan with that many shares open" {
  var book = book_of([loan_of("a", 1, 100)])
  expect book.add_return(Return { id: "T1", loan: "b", quantity: 1 }) fails :unknown_loan("b")
  expect book.add_return(Return { id: "T1", loan: "a", quantity: 101 }) fails :exceeds_loan(100)
}

test "an entry that divides its shares another way is refused" {
  var book = book_of([loan_of("a", 1, 200), loan_of("b", 2, 200)])
  allocations: List<Allocation> = [Allocation { loan: "b", quantity: 100 }]
  expect book.apply(:recall(RecallEntry { recall: recall_of("R1", 100), allocations })) fails :stale

  book.add_recall(recall_of("R1", 100))
  book.add_recall(recall_of("R2", 100))
  returned = Return { id: "T1", loan: "a", quantity: 50 }
  settlements: List<Settlement> = [Settlement { recall: "R2", quantity: 50 }]
  expect book.apply(:returned(ReturnEntry { returned, settlements })) fails :stale
}

// Returns a book with `done` loans that were recalled and returned, and then `live` loans that each
// have a recall outstanding. test/listing_cost.sh uses it too.
fn long_history(done: Int, live: Int) -> Book {
  var book = Book.new()
  for n in 0..done + live {
    book.apply(:loan(loan_of("L{n}", 1, 100)))
    book.add_recall(recall_of("R{n}", 100))
    if n < done {
      book.add_return(Return { id: "T{n}", loan: "L{n}", quantity: 100 })
    }
  }

  book
}

test "the lists have closed loans and settled recalls too" {
  book = long_history(2, 1)
  expect book.all_loans().map(state => state.open) == [0, 0, 100]
  expect book.all_recalls().map(state => state.outstanding) == [0, 0, 100]
}

// Returns a book whose first allocation is unpaid. Then come `done` that were released in full and
// `done` that were paid in full, and only the last of those recalls is waiting.
// test/history_cost.sh uses this and `later_calls` too.
fn late_borrower(done: Int) -> Book {
  var book = book_of([loan_of("late", 1, 100), loan_of("busy", 2, 1_000_000_000)])
  book.add_recall(recall_of("first", 100))
  for n in 0..done {
    book.add_recall(recall_of("released {n}", 100))
    book.add_withdrawal(Withdrawal { id: "W{n}", recall: "released {n}", quantity: 100 })
  }

  for n in reverse 0..done {
    book.add_recall(recall_of("paid {n}", 100))
    book.add_return(Return { id: "T{n}", loan: "busy", quantity: 100 })
  }

  book
}

// Makes each kind of call, and returns what the first recall then has unpaid.
fn later_calls(take book: Book) -> List<Unpaid>? {
  book.add_withdrawal(Withdrawal { id: "W", recall: "paid 0", quantity: 30 })
  book.add_recall(recall_of("last", 100))
  book.add_return(Return { id: "T", loan: "busy", quantity: 100 })
  book.recall("first")?.unpaid
}

test "a withdrawal reaches back past the allocations that are paid or released" {
  expect later_calls(late_borrower(600)) is some(unpaid)
    and unpaid == [Unpaid { loan: "late", quantity: 70 }]
}
