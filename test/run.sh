#!/bin/sh
# Tries each command of the built program, $PROGRAM. It runs in an empty folder.
set -eu

printf 'id,name\n1,Ann\n2,\n3,""\n' > people.csv
"$PROGRAM" import db people < people.csv
"$PROGRAM" export db people | diff people.csv -
"$PROGRAM" tables db | grep -qx 'people: 3 rows'
"$PROGRAM" drop db people
test -z "$("$PROGRAM" tables db)"
