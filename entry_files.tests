import system { FakeDisk }
import ./entries { Allocation, RecallEntry, Return, ReturnEntry, Settlement }
import ./samples { loan_of, recall_of }

with Fs, Disk, FileInfo, FileControl = FakeDisk.new()

test "any entry reads back as it was written" (number: Int, entry: Entry) {
  expect decode(number, encode(number, entry)) == entry
}

// Journals outlive the code that wrote them, so these texts have to stay readable.
test "the files' format is fixed" {
  allocations: List<Allocation> = [Allocation { loan: "L1", quantity: 100 }]
  settlements: List<Settlement> = [Settlement { recall: "R1", quantity: 40 }]
  returned = Return { id: "T1", loan: "L1", quantity: 40 }

  expect encode(1, :loan(loan_of("L1", 4, 250)))
    == `{"number":1,"entry":{"type":"loan","id":"L1","security":"ACME","borrower":"Birch","opened":"2027-01-04","quantity":250},"crc32":796352475}`
      + "\n"
  expect encode(2, :recall(RecallEntry { recall: recall_of("R1", 100), allocations }))
    == `{"number":2,"entry":{"type":"recall","recall":{"id":"R1","security":"ACME","quantity":100,"lot_size":100},"allocations":[{"loan":"L1","quantity":100}]},"crc32":435062348}`
      + "\n"
  expect encode(3, :returned(ReturnEntry { returned, settlements }))
    == `{"number":3,"entry":{"type":"returned","returned":{"id":"T1","loan":"L1","quantity":40},"settlements":[{"recall":"R1","quantity":40}]},"crc32":1806605608}`
      + "\n"
}

test "a file with any bit flipped is refused" {
  contents = encode(7, :loan(loan_of("L1", 4, 250)))
  for at in 0..contents.size {
    for bit in 0..8 {
      var damaged = copy contents.bytes
      damaged[at] ^= u8(1 << bit)
      expect decode(7, damaged) fails Damage { number: 7, fault: :unreadable(_) }
    }
  }
}

test "a file that was given another entry's name is refused" {
  contents = encode(7, :loan(loan_of("L1", 4, 250)))
  expect decode(8, contents) fails Damage { number: 8, fault: :unreadable("it holds entry 7") }
}

test "an entry is never replaced" {
  folder = grants.fake_folder()
  first = Entry.loan(loan_of("L1", 4, 250))
  expect load(folder.readable, 1) is none

  save(folder, 1, first)
  expect save(folder, 1, :loan(loan_of("L2", 4, 250))) fails io.Error { reason: :busy, .. }
  expect load(folder.readable, 1) == first
}

test "other files in the folder aren't taken for entries" {
  folder = grants.fake_folder()
  for name in ["notes.txt", "9.json", "000000000009.json.tmp", "+00000000009.json"] {
    folder.save(name, "")
  }

  expect last_number(folder.readable) == 0

  save(folder, 2, :loan(loan_of("L1", 4, 250)))
  expect last_number(folder.readable) == 2
}
