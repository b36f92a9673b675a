#!/bin/sh
# Gaps in many tables' ids don't make a report or a draft take much longer.
set -eu
. "$(dirname "$0")/timing"

# Makes the database $1, in which table number t has the ids for which $2 is true.
make_tables() {
  for t in $(seq 80); do
    awk -v t="$t" 'BEGIN {
      print "id,a,b"
      for (id = 1; id <= 30000; id++) if ('"$2"') print id "," id % 1000 + 1 "," id % 997 + 1
    }' | "$PROGRAM" import "$1" "t$t"
  done
  "$PROGRAM" profile "$1"
} > /dev/null

make_tables whole 1
make_tables gaps 'id % 500 != t'
for command in rules report; do
  timed "$command" whole
  whole=$ms
  timed "$command" gaps
  expect_about "$whole" "$command with gaps"
done
