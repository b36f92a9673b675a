#!/bin/sh
# Gaps in many tables' ids don't make a report or a draft take much longer, wherever the gaps are.
set -eu
. "$(dirname "$0")/timing"

# Table number t has the ids for which $1 is true.
time_commands() {
  for t in $(seq 80); do
    awk -v t="$t" 'BEGIN {
      print "id,a,b"
      for (id = 1; id <= 30000; id++) if ('"$1"') print id "," id % 1000 + 1 "," id % 997 + 1
    }' | "$PROGRAM" import db "t$t" > /dev/null
  done

  "$PROGRAM" profile db > /dev/null
  timed rules db
  rules=$ms
  timed report db
  report=$ms
}

time_commands 1
whole_rules=$rules whole_report=$report

# The gaps are scattered, or in one run, or there's just one, near the end.
for kept in 'id % 500 != t' 'int(id / 100) != t' 'id != 30000 - t'; do
  time_commands "$kept"
  expect_about "$rules" "$whole_rules" "rules, where $kept,"
  expect_about "$report" "$whole_report" "report, where $kept,"
done
