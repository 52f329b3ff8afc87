#!/bin/sh
# Closes a quarter of three million sales with $PROGRAM, and then corrects every one of them. It
# runs in an empty folder.
set -eu

set_rate() {
  printf 'id,track,album,territory,format,from,to,percent\nbase,,,,,,,%s\n' "$1" |
    "$PROGRAM" books set-rates - > /dev/null
}

within_a_minute() { timeout 60 "$PROGRAM" books "$@"; }

"$PROGRAM" books init
set_rate 10
{
  echo id,track,album,territory,format,date,amount
  seq 3000000 | awk '{ print $1 ",t" $1 % 20000 ",,FR,cd,2025-0" $1 % 3 + 1 "-15,0.10" }'
} | "$PROGRAM" books add-sales - > /dev/null

within_a_minute close 2025-03-31 > /dev/null
set_rate 12
within_a_minute close 2025-06-30 > /dev/null
test "$("$PROGRAM" books statements | sed 1d)" = "1,2025-03-31,3000000,0,0,0,0,30000.00
2,2025-06-30,0,0,3000000,0,0,6000.00"

test "$(within_a_minute statement 2 | grep -c ',adjusted,base,12,0.012,0.01,0.002$')" = 3000000
test "$(within_a_minute statement 1 --by track | grep -c ',150,1.50$')" = 20000
