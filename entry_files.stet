// Keeps each entry in a file of its own, which is named for its number and never changed.
//
// A file gets its name only once it's whole and on the disk, and only if that name is free. So a
// crash can't leave half an entry, and two writers can't both add the same number.
//
// Each file also has a checksum of all the entries before it, so another journal's won't fit.

import crc
import grants
import io
import json { Json, RawJson }
import ./entries { Entry }
import ./refusals { Refusal }

// The folder doesn't hold a journal that can be replayed. `number` is the first entry at fault.
pub data Damage { number: Int, fault: Fault }

pub type Fault = missing | unreadable(Text) | against_rules(Refusal)

Damage is Shown {
  fn text(self) -> Text {
    match @fault {
      :missing => "{file_name(@number)} is missing from the journal"
      :unreadable(why) => "{file_name(@number)} can't be read as an entry: {why}"
      :against_rules(refusal) => "{file_name(@number)} breaks the rules: {refusal}"
    }
  }
}

// What a file holds. The checksum is of the entry's exact text, and `earlier_crc32` is of the texts
// of all the earlier ones. Files from before that field was added don't have it.
data Envelope is Json { number: Int, entry: RawJson, crc32: u32, earlier_crc32: u32? = none }

// What the next entry has to follow.
pub data Chain {
  crc32: u32 = 0,  // This is of all the entries so far.
  last_file_crc32: u32 = 0,
  is_linked: Bool = false,  // Once a file has an `earlier_crc32`, every later one has to.
}

// Names with higher numbers, such as the date stamp 202701071200.json, aren't entries.
const max_number = 9_999_999_999

fn file_name(number: Int) -> Text { "{number.zero_pad(12)}.json" }

// Returns none for any other file, such as a temporary one that a crash left.
fn number_in(name: Str) -> Int? {
  number = try (try name.strip_suffix(".json")).to_int()
  if 1 <= number <= max_number and file_name(number) == name { number } else { none }
}

// Returns a file's contents, and the chain that ends with it.
fn encode(number: Int, entry: Entry, earlier: Chain) -> (Text, Chain) {
  raw = json.encode_raw(entry)
  envelope = Envelope {
    number,
    entry: raw,
    crc32: crc.crc32(0, raw.text()),
    earlier_crc32: earlier.crc32,
  }

  contents = json.encode(envelope) + "\n"
  (contents, earlier.followed_by(envelope, contents))
}

fn decode(number: Int, contents: [u8], earlier: Chain) -> (Entry, Chain) fails Damage {
  {
    envelope = json.decode_saved<Envelope>(contents)
    if envelope.number != number { fail unreadable(number, "it holds entry {envelope.number}") }
    if envelope.crc32 != crc.crc32(0, envelope.entry.text()) {
      fail unreadable(number, "its checksum is wrong")
    }

    if not earlier.leads_to(envelope) {
      fail unreadable(number, "it wasn't written after the entries that are now before it")
    }

    (json.decode_saved<Entry>(envelope.entry.text()), earlier.followed_by(envelope, contents))
  } catch json.Error(error) {
    fail unreadable(number, "{error}")
  }
}

fn Chain.leads_to(self, next: Envelope) -> Bool {
  if next.earlier_crc32 is some(expected) { expected == @crc32 } else { not @is_linked }
}

fn Chain.followed_by(self, next: Envelope, contents: [u8]) -> Chain {
  Chain {
    crc32: crc.crc32(@crc32, next.entry.text()),
    last_file_crc32: crc.crc32(0, contents),
    is_linked: next.earlier_crc32 is not none,
  }
}

pub fn unreadable(number: Int, why: Str) -> Damage { Damage { number, fault: :unreadable(why) } }

// Returns the highest number in the folder, or 0 if it has no entries.
pub fn last_number(folder: grants.Readable) -> Int {
  claim if succeeds { result >= 0 }

  folder.list_names(".").filter_map(name => number_in(name)).max() else 0
}

const nearby_entries = 16
const farthest_entry = 1 << 30

// Whether the folder has entry `number`, or a later one, which shows that it's been lost.
//
// Listing the folder for every call would be too slow once the history is long. So this tries each
// of the nearby numbers, and then doubles the distance. That finds what follows a short gap, or any
// gap that's followed by as many entries as it lost.
pub fn reaches(folder: grants.Readable, number: Int) -> Bool {
  proved require number <= Int.max_value() - farthest_entry

  var ahead = 0
  while ahead <= farthest_entry and number + ahead <= max_number {
    if folder.exists(file_name(number + ahead)) { return true }
    ahead = if ahead < nearby_entries { ahead + 1 } else { ahead * 2 }
  }

  false
}

pub fn load(folder: grants.Readable, number: Int, earlier: Chain) -> (Entry, Chain) {
  decode(number, read_file(folder, number), earlier)
}

// Fails unless the folder still has the file that `chain` ends with.
pub fn check_last(folder: grants.Readable, number: Int, chain: Chain) {
  if crc.crc32(0, read_file(folder, number)) != chain.last_file_crc32 {
    fail unreadable(number, "it has changed since this journal was opened")
  }
}

// Fails as listing the folder would if it has gone. Looking for a file in it doesn't tell.
pub fn check_folder(folder: grants.Readable) {
  if folder.stat(".") is none { fail io.Error { path: ".", reason: :missing } }
}

fn read_file(folder: grants.Readable, number: Int) -> List<u8> {
  folder.read(file_name(number)) catch io.Error { reason: :missing, .. } {
    fail Damage { number, fault: :missing }
  }
}

// If this fails, the entry may still have been saved. A writer that loses a race for the number
// gets `:busy` while the winner is saving, so it gets the same once the winner has finished.
pub fn save(folder: grants.Writable, number: Int, entry: Entry, earlier: Chain) -> Chain {
  claim if succeeds { grants.Writable.save_new returned _ }

  if number > max_number { fail io.Error { path: file_name(number), reason: :full } }

  (contents, chain) = encode(number, entry, earlier)
  folder.save_new(file_name(number), contents) catch error {
    fail if error.reason is :exists { io.Error { ..error, reason: :busy } } else { error }
  }

  chain
}

// Makes sure that an entry will survive a power cut. One that can be read may not yet, if its
// writer stopped between naming the file and syncing the folder.
pub fn make_durable(folder: grants.Writable, number: Int) { folder.sync_parent(file_name(number)) }
