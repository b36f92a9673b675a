#!/bin/sh
# A folder whose tables/ or findings/ has something other than a plain file is left alone too.
set -eu

printf 'id\n1\n2\n' > orders.csv

refuses() {
  message=$1; shift
  code=0
  "$PROGRAM" "$@" < orders.csv 2> error || code=$?
  echo "keyscan: $message" | diff - error
  test "$code" = 1
}

for place in tables findings; do
  for make in mkdir mkfifo 'ln -s nowhere' 'ln -s orders' 'ln -s ../../orders.csv'; do
    mkdir -p "shop/$place"
    $make "shop/$place/orders"
    ls -AilR shop > before

    occupied='shop has files of its own in tables/ or findings/, so choose another folder'
    refuses "$occupied" import shop orders orders.csv
    refuses "$occupied" import shop orders
    for command in 'drop shop orders' 'export shop orders' 'tables shop' 'profile shop' \
      'report shop' 'rules shop' 'check shop'
    do
      refuses "shop isn't a database, so import a table first" $command
    done

    ls -AilR shop | diff before -
    rm -r shop
  done
done
