#!/bin/sh
# Tries each command of the built program, $PROGRAM. It runs in an empty folder.
set -eu

printf 'id,name\n1,Ann\n2,\n3,""\n' > people.csv
"$PROGRAM" import db people < people.csv
"$PROGRAM" export db people | diff people.csv -
"$PROGRAM" tables db | grep -qx 'people: 3 rows'
"$PROGRAM" drop db people
test -z "$("$PROGRAM" tables db)"

# A dump may be a pipe that has a name, and the database's parent folders may be new.
cat people.csv | "$PROGRAM" import new/parents/db people /dev/fd/3 3<&0 < /dev/null
"$PROGRAM" export new/parents/db people | diff people.csv -
"$PROGRAM" import db people nowhere/x 2>&1 | grep -qx 'keyscan: nowhere/x: no such file or folder'

# A shell may pass a here-document as a file that no longer has a name.
{ rm people.csv; "$PROGRAM" import db people /dev/fd/3; } 3< people.csv

# A rule may have any number of columns, and its list may be a pipe that has a name.
columns=$(seq -s ', ' 1000)
{ seq -s , 1000; seq -s , 1000; seq -s , 999 | sed 's/$/,x/'; } | "$PROGRAM" import db wide
printf 'wide: (%s) is a key\nwide: (%s) refers to wide(%s)\n' "$columns" "$columns" "$columns" |
  "$PROGRAM" check db /dev/fd/3 3<&0 < /dev/null > checked
diff - checked <<END
[spare column 999] wide: ($columns) is a key
[holds] wide: ($columns) refers to wide($columns)
2 rules checked, 0 broken
END

# A broken rule doesn't hide that its verdict was lost, and a slow reader loses nothing.
echo 'wide: (1) is a key' > list
code=0
"$PROGRAM" check db list > /dev/full 2> error || code=$?
test "$code" = 101
echo "keyscan: standard output couldn't be written" | diff - error
cat list list list list list list list list | "$PROGRAM" check db 2> error | { sleep 3; tail -n 1; } |
  grep -qx '8 rules checked, 8 broken'
test ! -s error
