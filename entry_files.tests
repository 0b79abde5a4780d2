import system { FakeDisk }
import ./entries { Allocation, RecallEntry, Return, ReturnEntry, Settlement }
import ./samples { loan_of, recall_of }

with Fs, Disk, FileInfo, FileControl = FakeDisk.new()

test "any entry reads back as it was written" (number: Int, entry: Entry, earlier: Chain) {
  (contents, chain) = encode(number, entry, earlier)
  expect decode(number, contents, earlier) == (entry, chain)
}

// Journals outlive the code that wrote them, so these texts have to stay readable.
const files: List<Text> = [
  `{"number":1,"entry":{"type":"loan","id":"L1","security":"ACME","borrower":"Birch","opened":"2027-01-04","quantity":250},"crc32":796352475,"earlier_crc32":0}`,
  `{"number":2,"entry":{"type":"recall","recall":{"id":"R1","security":"ACME","quantity":100,"lot_size":100},"allocations":[{"loan":"L1","quantity":100}]},"crc32":435062348,"earlier_crc32":796352475}`,
  `{"number":3,"entry":{"type":"returned","returned":{"id":"T1","loan":"L1","quantity":40},"settlements":[{"recall":"R1","quantity":40}]},"crc32":1806605608,"earlier_crc32":3499434087}`,
]

// The same entries, as they were written before files had an `earlier_crc32`.
const unlinked_files: List<Text> = [
  `{"number":1,"entry":{"type":"loan","id":"L1","security":"ACME","borrower":"Birch","opened":"2027-01-04","quantity":250},"crc32":796352475}`,
  `{"number":2,"entry":{"type":"recall","recall":{"id":"R1","security":"ACME","quantity":100,"lot_size":100},"allocations":[{"loan":"L1","quantity":100}]},"crc32":435062348}`,
  `{"number":3,"entry":{"type":"returned","returned":{"id":"T1","loan":"L1","quantity":40},"settlements":[{"recall":"R1","quantity":40}]},"crc32":1806605608}`,
]

fn entries_in_files() -> List<Entry> {
  allocations: List<Allocation> = [Allocation { loan: "L1", quantity: 100 }]
  settlements: List<Settlement> = [Settlement { recall: "R1", quantity: 40 }]
  returned = Return { id: "T1", loan: "L1", quantity: 40 }
  [
    :loan(loan_of("L1", 4, 250)),
    :recall(RecallEntry { recall: recall_of("R1", 100), allocations }),
    :returned(ReturnEntry { returned, settlements }),
  ]
}

fn decode_all(texts: [Text]) -> List<Entry> {
  var entries = List<Entry>(), chain = Chain {}
  for at, text in texts {
    (entry, longer) = decode(at + 1, text + "\n", chain)
    entries.push(entry)
    chain = longer
  }

  entries
}

test "the files' format is fixed" {
  var chain = Chain {}
  for at, entry in entries_in_files() {
    (contents, longer) = encode(at + 1, entry, chain)
    expect contents == files[at] + "\n"
    chain = longer
  }
}

test "a journal may begin with any number of files in the older format" {
  older = each(0..=3)
  expect decode_all(unlinked_files[..older] + files[older..]) == entries_in_files()
}

test "a file in the older format can't follow one in the newer" {
  expect decode_all([files[0], unlinked_files[1]]) fails Damage { number: 2, fault: :unreadable(_) }
}

test "a file with any bit flipped is refused" {
  earlier = Chain { crc32: 123_456_789, is_linked: each(false, true) }
  (contents, _) = encode(7, :loan(loan_of("L1", 4, 250)), earlier)
  for at in 0..contents.size {
    for bit in 0..8 {
      var damaged = copy contents.bytes
      damaged[at] ^= u8(1 << bit)
      expect decode(7, damaged, earlier) fails Damage { number: 7, fault: :unreadable(_) }
    }
  }
}

test "a file that was given another entry's name is refused" {
  (contents, _) = encode(7, :loan(loan_of("L1", 4, 250)), Chain {})
  expect decode(8, contents, Chain {}) fails Damage {
    number: 8,
    fault: :unreadable("it holds entry 7"),
  }
}

test "an entry is never replaced" {
  folder = grants.fake_folder()
  first = Entry.loan(loan_of("L1", 4, 250))
  expect load(folder.readable, 1, Chain {}) fails Damage { number: 1, fault: :missing }

  chain = save(folder, 1, first, Chain {})
  expect save(folder, 1, :loan(loan_of("L2", 4, 250)), Chain {}) fails io.Error {
    reason: :busy,
    ..,
  }

  expect load(folder.readable, 1, Chain {}) == (first, chain)
}

test "other files in the folder aren't taken for entries" {
  folder = grants.fake_folder()
  for name in ["notes.txt", "9.json", "000000000009.json.tmp", "+00000000009.json"] {
    folder.save(name, "")
  }

  expect last_number(folder.readable) == 0

  _ = save(folder, 2, :loan(loan_of("L1", 4, 250)), Chain {})
  expect last_number(folder.readable) == 2
}

test "damage names its file" {
  expect Damage { number: 7, fault: :missing }.text()
    == "000000000007.json is missing from the journal"
  expect unreadable(7, "its checksum is wrong").text()
    == "000000000007.json can't be read as an entry: its checksum is wrong"
  expect Damage { number: 7, fault: :against_rules(:stale) }.text()
    == "000000000007.json breaks the rules: the shares aren't divided as the balances now call for"
}

// The rule for entries' names, by their spelling.
fn is_entry_name(name: Str) -> Bool {
  name.strip_suffix(".json") is some(digits)
    and digits.size == 12
    and digits.bytes.all(byte => byte.is_digit())
    and "000000000001" <= digits <= "009999999999"
}

type Digit = Int where 0 <= it <= 9
type Width = Int where 0 <= it <= 21

test "a file is taken for an entry exactly when its name is in the range" (
  leading: Digit,
  rest: List<Digit>,
  width: Width,
) {
  folder = grants.fake_folder()
  digits = ("{leading}" + rest.map(digit => "{digit}").join("")).pad_end(width, '0')
  name = digits.first_bytes(width).pad_start(12, '0') + ".json"
  folder.save(name, "")
  expect (last_number(folder.readable) > 0) == is_entry_name(name)
}

test "listing, looking ahead and saving agree on where the names end" {
  folder = grants.fake_folder()
  number = each(9_999_999_998..=10_000_000_001)
  name = "{number.zero_pad(12)}.json"
  _ = save(folder, number, :loan(loan_of("L1", 4, 250)), Chain {}) catch error {
    expect error.reason is :full
    Chain {}
  }

  expect folder.readable.exists(name) == is_entry_name(name)

  folder.save(name, "")
  expect last_number(folder.readable) == if is_entry_name(name) { number } else { 0 }
  expect reaches(folder.readable, number - each(0, 1, 16, 1 << 30)) == is_entry_name(name)
}
