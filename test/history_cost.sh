#!/bin/sh
# Allocations that are paid or released in full mustn't slow later calls. The work is counted, and
# not timed.
set -eu

work_of() {
  stet eval book.tests --cost "$1" | sed -n 's/.*cost: \([0-9]*\) units of work.*/\1/p' | grep .
}

# Takes the number of allocations of each kind.
work_after() {
  building=$(work_of "late_borrower($1).size()")
  both=$(work_of "later_calls(late_borrower($1))")
  echo $((both - building))
}

small=$(work_after 10)
large=$(work_after 10000)
if [ "$small" -le 0 ] || [ "$large" -gt $((2 * small)) ]; then
  echo "later calls went from $small to $large units of work, for 1,000 times the history"
  exit 1
fi
