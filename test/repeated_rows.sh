#!/bin/sh
# A few rows that were entered twice don't make a profile take much longer, wherever they are, and
# however many columns the keys have.
set -eu
. "$(dirname "$0")/timing"

# The table has an id, and $1 columns of random numbers below $2.
try_table() {
  awk -v columns="$1" -v spread="$2" 'BEGIN {
    srand(1)
    for (row = 0; row <= 50000; row++) {
      printf "%s", row ? row : "id"
      for (c = 0; c < columns; c++) printf ",%s", row ? int(rand() * spread) : "c" c
      print ""
    }
  }' > clean.csv

  "$PROGRAM" import db t clean.csv
  timed profile db
  clean=$ms

  # These repeat the last row, the first, one in 5,000, and one under a new id.
  for edit in '$p' '2p' '/^[0-9]*[05]000,/p' '25000{p;s/^/new/;}'; do
    sed "$edit" clean.csv | "$PROGRAM" import db t
    timed profile db
    expect_about "$ms" "$clean" "a profile of $1 columns after sed '$edit'"
  done
}

try_table 30 10000000  # Two columns make a key.
try_table 16 3000      # It takes three.
