#!/bin/sh
# Tries the built program, $PROGRAM, with real files and pipes. It runs in an empty folder.
set -eu

printf 'id,track,album,territory,format,from,to,percent\nbase,,,,,,,10\n' > rates.csv
"$PROGRAM" books init
"$PROGRAM" books set-rates rates.csv > /dev/null

# One command can feed another on the same store.
"$PROGRAM" books rates | "$PROGRAM" books set-rates - > /dev/null
"$PROGRAM" books rates | diff rates.csv -
