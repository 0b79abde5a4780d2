// Returns loans named "0", "1" and so on, of which nothing has been recalled.
fn loans_of(quantities: [Int]) -> List<Balance> {
  opened = Date { year: 2027, month: 1, day: 4 }
  List.filled_by(quantities.size, at => Balance {
    loan: "{at}",
    opened,
    open: quantities[at],
    recalled: 0,
  })
}

// Returns a split into lots of 100, as "loan:quantity" for each allocation.
fn split_of(quantities: [Int], quantity: Quantity) -> Text {
  allocate(loans_of(quantities), quantity, 100).map(part => "{part.loan}:{part.quantity}").join(" ")
}

test "the oldest loan gives its whole lots first, and the last takes the odd lot" {
  expect split_of([250, 300, 400], 730) == "0:200 1:300 2:230"
}

test "a loan that can finish the recall does so, odd lot and all" {
  expect split_of([250, 300], 250) == "0:250"
  expect split_of([250, 300], 7) == "0:7"
}

test "a loan with less than a lot is passed over, unless it can finish the recall" {
  expect split_of([30, 500], 130) == "1:130"
  expect split_of([120, 30, 500], 130) == "0:100 1:30"
}

test "a recall is refused if there are too few shares" {
  expect split_of([], 1) fails Shortfall { most: 0 }
  expect split_of([100, 250], 351) fails Shortfall { most: 350 }
}

test "a recall is refused if a loan before the last would have to give an odd lot" {
  expect split_of([150, 150], 300) fails Shortfall { most: 250 }
  expect split_of([150, 100], 250) fails Shortfall { most: 200 }
  expect split_of([190, 20], 200) fails Shortfall { most: 190 }
}

test "shares that are already recalled aren't recalled again" {
  var loans = loans_of([300, 300])
  loans[0].recalled = 150
  expect allocate(loans, 200, 100).map(part => part.quantity) == [100, 100]
}

test "the largest quantities don't overflow" {
  huge = Int.max_value()
  expect split_of([huge - 1, huge], huge) == "0:{huge - 7} 1:7"
}

// Tries every way to take shares from three loans.
fn has_lawful_split(open: [Int], quantity: Int, lot_size: Int) -> Bool {
  for a in 0..=open[0] {
    for b in 0..=open[1] {
      for c in 0..=open[2] {
        parts = [a, b, c].filter(part => part > 0)
        if parts.sum() == quantity and parts[..parts.size - 1].all(part => part % lot_size == 0) {
          return true
        }
      }
    }
  }

  false
}

test "a recall is refused only if no split in age order keeps the rules" {
  for code in 0..6 * 6 * 6 {
    open = [code % 6, code / 6 % 6, code / 36]
    for lot_size in 1..=4 {
      for quantity in 1..=16 {
        is_met = {
          _ = allocate(loans_of(open), quantity, lot_size)
          true
        } catch Shortfall(shortfall) {
          expect shortfall.most == 0 or has_lawful_split(open, shortfall.most, lot_size)
          expect not has_lawful_split(open, shortfall.most + 1, lot_size)
          false
        }

        expect is_met == has_lawful_split(open, quantity, lot_size)
      }
    }
  }
}

// Returns a full recall's split into lots of 100, after its quantity.
fn full_split_of(loans: [Balance]) -> Text {
  (quantity, allocations) = allocate_all(loans, 100)
  "{quantity} = {allocations.map(part => "{part.loan}:{part.quantity}").join(" ")}"
}

test "a full recall takes all that's unrecalled, and leaves out the loans that have none" {
  var loans = loans_of([250, 350, 430, 70])
  loans[0].recalled = 250
  loans[1].recalled = 50
  loans[3].recalled = 70
  expect full_split_of(loans) == "730 = 1:300 2:430"
}

test "a full recall is refused if there's nothing to recall" {
  var loans = loans_of([250])
  loans[0].recalled = 250
  expect full_split_of(loans) fails Shortfall { most: 0 }
  expect full_split_of([]) fails Shortfall { most: 0 }
}

test "a full recall is refused if a loan before the last has an odd lot" {
  expect full_split_of(loans_of([150, 100])) fails Shortfall { most: 200 }
  expect full_split_of(loans_of([150, 150])) fails Shortfall { most: 250 }
  expect full_split_of(loans_of([30, 500])) fails Shortfall { most: 500 }
  expect full_split_of(loans_of([190, 20])) fails Shortfall { most: 190 }
}

test "a full recall is refused if its total is too large for a recall" {
  huge = Int.max_value()
  expect full_split_of(loans_of([huge - 7, 7])) == "{huge} = 0:{huge - 7} 1:7"
  expect full_split_of(loans_of([huge - 7, 8])) fails Shortfall { most } and most == huge
  expect full_split_of(loans_of([huge, huge, huge])) fails Shortfall { most } and most == huge
  expect full_split_of(loans_of([huge - 1, 3])) fails Shortfall { most } and most == huge - 1
}
