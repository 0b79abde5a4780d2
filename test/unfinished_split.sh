#!/bin/sh
# A program that drops a split mustn't compile. The same program does once it cancels the split.
set -eu

folder=tmp/unfinished_split
mkdir -p "$folder"
trap 'rm -rf "$folder"' EXIT

check_program_ending_with() {
  cat > "$folder/main.stet" <<END
import grants
import recalls { Journal, Recall }

fn main() {
  var journal = Journal.open(grants.writable("journal"))
  split = journal.split(Recall { id: "R1", security: "ACME", quantity: 100, lot_size: 100 })
  $1
}
END
  stet check "$folder/main.stet" > "$folder/report" 2>&1
}

fail() {
  echo "$1"
  cat "$folder/report"
  exit 1
}

check_program_ending_with 'split.cancel()' || fail "a cancelled split doesn't compile"
check_program_ending_with 'Console.print(split.recall.id)' && fail "a dropped split compiles"
grep -q 'error: not-finished' "$folder/report" || fail "a dropped split is refused for another reason"
