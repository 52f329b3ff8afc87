#!/bin/sh
# Makes a change while reading a long report from a pipe, which takes a real minute. Run it in an
# empty folder, with the built program in $PROGRAM.
set -eu

"$PROGRAM" books init
printf 'id,track,album,territory,format,from,to,percent\nbase,,,,,,,10\n' > rates.csv
"$PROGRAM" books set-rates rates.csv > /dev/null
{
  echo id,track,album,territory,format,date,amount
  seq 20000 | sed 's/$/,T,,FR,cd,2026-01-01,10/'
} | "$PROGRAM" books add-sales - > /dev/null
"$PROGRAM" books report | sed 1,2d > rest.csv
cp -R books before

"$PROGRAM" books report | {
  read -r _header
  read -r _first_row
  start=$(date +%s) code=0
  timeout 90 "$PROGRAM" books remove-rates base 2> error || code=$?
  test "$code" = 3
  test $(($(date +%s) - start)) -ge 60
  grep -q 'the store is busy' error
  cmp - rest.csv
}
diff -r before books
