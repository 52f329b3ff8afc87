#!/bin/sh
# Removes a batch of a million sales with $PROGRAM, both before it's on a statement and after its
# payments have been taken back. It runs in an empty folder.
set -eu

set_rate() {
  printf 'id,track,album,territory,format,from,to,percent\nbase,,,,,,,%s\n' "$1" |
    "$PROGRAM" books set-rates - > /dev/null
}

remove() { timeout 10 "$PROGRAM" books remove-batch "$1"; }

"$PROGRAM" books init
set_rate 10
{
  echo id,track,album,territory,format,date,amount
  seq 1000000 | awk '{ print $1 ",t" $1 % 20000 ",,JP,cd,2025-01-15,100" }'
} > sales.csv
"$PROGRAM" books add-sales sales.csv > /dev/null

test "$(remove 1)" = "removed: 1000000 of 1000000 sales
sales: 0 priced + 0 unmatched + 0 ambiguous
royalties: 0.00 (were 10000000.00)"
test "$(cat books/* | wc -c)" -lt 1000

"$PROGRAM" books add-sales sales.csv > /dev/null
"$PROGRAM" books close 2025-03-31 > /dev/null
remove 2 2>&1 | grep -q 'was paid on a closed statement'

set_rate 0
"$PROGRAM" books close 2025-06-30 > /dev/null
remove 2 | grep -q '^removed: 1000000 of'
test "$("$PROGRAM" books verify)" = "verified 0 sales"
