#!/bin/sh
# Gaps in many tables' ids don't make a report or a draft take much longer, wherever the gaps are.
set -eu
. "$(dirname "$0")/timing"

# Table number t has the ids for which $1 is true.
make_tables() {
  for t in $(seq 80); do
    awk -v t="$t" 'BEGIN {
      print "id,a,b"
      for (id = 1; id <= 30000; id++) if ('"$1"') print id "," id % 1000 + 1 "," id % 997 + 1
    }' | "$PROGRAM" import db "t$t" > /dev/null
  done

  "$PROGRAM" profile db > /dev/null
}

# The runs are short, so one that's slow may have been disturbed, and is timed once more.
try_command() {
  timed "$1" db
  is_about "$ms" "$2" || timed "$1" db
  expect_about "$ms" "$2" "$1, where $kept,"
}

make_tables 1
timed rules db
rules=$ms
timed report db
report=$ms

# The gaps are scattered, or in one run, or there's just one, near the end.
for kept in 'id % 500 != t' 'int(id / 100) != t' 'id != 30000 - t'; do
  make_tables "$kept"
  try_command rules "$rules"
  try_command report "$report"
done
