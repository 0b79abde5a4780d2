#!/bin/sh
# Listing the book has to take work in proportion to its size. The work is counted, and not timed.
set -eu

status=0

fail() {
  echo "$1"
  status=1
}

work_of() {
  stet eval book.tests --cost "$1" | sed -n 's/.*cost: \([0-9]*\) units of work.*/\1/p' | grep .
}

# Takes a method, and the numbers of closed and open loans.
work_to_list() {
  building=$(work_of "long_history($2, $3).size()")
  both=$(work_of "long_history($2, $3).$1().size")
  if [ "$2" -gt 0 ] && [ $((both - building)) -gt "$building" ]; then
    fail "$1 took $((both - building)) units of work, and building the book $building"
  fi
  work=$((both - building))
}

for list in all_loans all_recalls; do
  for closed in 0 5000; do
    work_to_list $list $closed 250
    small=$work
    work_to_list $list $((4 * closed)) 1000
    if [ "$work" -gt $((6 * small)) ]; then
      fail "$list went from $small to $work units of work, for 4 times $closed closed and 250 open"
    fi
  done
done

exit $status
