#!/bin/sh
# Listing the book has to take work in proportion to its size. The work is counted, and not timed.
set -eu

work_of() {
  stet eval book.tests --cost "$1" | sed -n 's/.*cost: \([0-9]*\) units of work.*/\1/p' | grep .
}

building=$(work_of 'long_history(20000, 1000).size()')
both=$(work_of 'long_history(20000, 1000).all_loans().size')
if [ $((both - building)) -gt "$building" ]; then
  echo "listing the loans took $((both - building)) units of work, and building the book $building"
  exit 1
fi
