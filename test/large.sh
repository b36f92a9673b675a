#!/bin/sh
# Profiles a million rows with planted rules, and kills the profile in the middle.
set -eu

awk 'BEGIN { print "id"; for (i = 1; i <= 50000; i++) print i }' > customers.csv

# Only the last row gives a product a second price, or names a customer who doesn't exist.
awk 'BEGIN {
  srand(1)
  print "order,line,customer_id,product,price,a,b,c,d,e"
  for (i = 0; i < 999999; i++) {
    order = int(i / 4); product = int(rand() * 3000)
    printf "%d,%d,%d,p%d,%d", order, i % 4, order % 50000 + 1, product, product % 700
    for (spread = 2; spread < 100000; spread *= 10) printf ",%d", rand() * spread
    print ""
  }
  print "249999,3,77777,p5,999,0,0,0,0,0"
}' > lines.csv

"$PROGRAM" import db customers customers.csv
"$PROGRAM" import db lines lines.csv
"$PROGRAM" export db lines | cmp lines.csv -
cp -R db straight
"$PROGRAM" profile straight > straight.log
"$PROGRAM" report straight > expected

for line in \
  '(order, line) is a key$' \
  '(product) determines price, except in 1 row$' \
  '(order) determines customer_id, except in 1 row$' \
  'customer_id refers to customers(id), except in 1 row$' \
  'row 1000000 has no match for customer_id=77777'
do
  grep -q "^ *$line" expected || { echo "the report lacks: $line"; exit 1; }
done

"$PROGRAM" profile db --save-every 50ms > /dev/null &
profile=$!
while [ ! -e db/findings/lines ] && kill -0 "$profile"; do sleep 0.02; done
kill -KILL "$profile"
wait "$profile" || true

code=0
"$PROGRAM" report db > partial || code=$?
test "$code" = 3
grep -q 'Unfinished: there may be more rules' partial

# The second run has less to do, and comes to the same report.
"$PROGRAM" profile db > resumed.log
test "$(grep '^lines' resumed.log)" != "$(grep '^lines' straight.log)"
"$PROGRAM" report db | cmp expected -

# Every plain line of the draft holds.
"$PROGRAM" rules db > draft
grep -qx 'lines: (order, line) is a key' draft
grep -qx '# lines: customer_id refers to customers(id)' draft
"$PROGRAM" check db draft > checked
grep -v '^#' draft | sed 's/^/[holds] /' > holding
sed '$d' checked | diff holding -

# A check finds the last row, and can list nearly all of them.
cat > verdicts <<'END'
[broken in 1 row] lines: (product) determines price
[broken in 1 row] lines: customer_id refers to customers(id)
[broken in 750,000 rows] lines: (order) is unique where present
[holds] lines: (order, line, e) refers to lines(order, line, e)
[spare column product] lines: (price, product, line, order) is a key
5 rules checked, 3 broken
END
sed '$d; s/^[^]]*] //' verdicts > list
code=0
"$PROGRAM" check db --rows 0 < list > checked || code=$?
test "$code" = 4
diff verdicts checked
test "$("$PROGRAM" check db list --all-rows | grep -c '^  row ')" = 750002

# Two columns have a value in every other row, and only the last row repeats one.
awk 'BEGIN {
  print "invoice_no,receipt_no"
  for (i = 1; i <= 500000; i++) printf ",\nI%d,R%d\n", i, i % 499999
}' | "$PROGRAM" import sparse orders
"$PROGRAM" profile sparse > /dev/null
"$PROGRAM" report sparse | grep 'where present' > optional
echo '    (invoice_no) is unique where present, with a value in 500,000 rows' | diff - optional
"$PROGRAM" rules sparse | grep 'where present' > optional
echo 'orders: (invoice_no) is unique where present' | diff - optional
