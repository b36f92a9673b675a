#!/bin/sh
# A row that was entered twice doesn't make a profile take much longer.
set -eu
. "$(dirname "$0")/timing"

awk 'BEGIN {
  srand(1)
  for (row = 0; row <= 50000; row++) {
    printf "%s", row ? row : "id"
    for (c = 0; c < 30; c++) printf ",%s", row ? int(rand() * 10000000) : "c" c
    print ""
  }
}' > clean.csv

"$PROGRAM" import clean t clean.csv
timed profile clean
clean=$ms

sed '$p' clean.csv | "$PROGRAM" import db t
timed profile db
expect_about "$clean" "a profile with the last row repeated"
