#!/bin/sh
# Tries the built program, $PROGRAM, with real files and pipes. It runs in an empty folder.
set -eu

printf 'id,track,album,territory,format,from,to,percent\nbase,,,,,,,10\n' > rates.csv
"$PROGRAM" books init
"$PROGRAM" books set-rates rates.csv > /dev/null

# One command can feed another on the same store.
"$PROGRAM" books rates | "$PROGRAM" books set-rates - > /dev/null
"$PROGRAM" books rates | diff rates.csv -

# Four runs race to add the same file while a fifth edits the rate. The sale is paid once, at the
# new rate, whichever goes first.
printf 'id,track,album,territory,format,date,amount\ns1,T,,FR,cd,2026-01-01,10\n' > sales.csv
for run in 1 2 3 4; do
  ("$PROGRAM" books add-sales sales.csv > /dev/null 2>&1 && echo 0 || echo $?) > "code$run" &
done
sed 's/,10$/,20/' rates.csv | "$PROGRAM" books set-rates - > /dev/null
wait
test "$(sort code? | tr -d '\n')" = 0111
test "$("$PROGRAM" books report | sed 1d | cut -d, -f1,12)" = s1,2.00

# Four runs race to close the same day, and the sale is on one statement.
for run in 1 2 3 4; do
  ("$PROGRAM" books close 2026-01-01 > /dev/null 2>&1 && echo 0 || echo $?) > "code$run" &
done
wait
test "$(sort code? | tr -d '\n')" = 0111
test "$("$PROGRAM" books statements | sed 1d)" = 1,2026-01-01,1,0,0,0,0,2.00
