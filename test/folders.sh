#!/bin/sh
# Kills $PROGRAM, and copies and moves its stores, on a real disk. It runs in an empty folder.
set -eu

sales() {
  echo id,track,album,territory,format,date,amount
  seq -f "$1%.0f,Undertow,,FR,cd,2026-05-01,1" "$2"
}

new_store() {
  rm -rf "$1"
  "$PROGRAM" "$1" init
  printf 'id,track,album,territory,format,from,to,percent\nbase,,,,,,,10\nhit,Undertow,,,,,,20\n' |
    "$PROGRAM" "$1" set-rates -
  sales s 5 | "$PROGRAM" "$1" add-sales -
}

# Adds a large batch to A by the given path, and stops the command partway through its files.
pause_batch() {
  "$PROGRAM" "$1" add-sales big.csv &
  until [ -e A/00000020.dat ]; do kill -0 $!; done
  kill -STOP $!
}

kill_batch() {
  pause_batch A
  kill -KILL $!
  wait
}

holds() { test "$("$PROGRAM" "$1" verify)" = "verified $2 sales"; }

keeps_working() {
  for count in 5 6 7 8 9 10 11; do
    holds "$1" "$count"
    sales "more$count-" 1 | "$PROGRAM" "$1" add-sales -
  done
}

exec > /dev/null
sales b 1000000 > big.csv

# A backup's folder keeps the files of a killed command after the store has cleared them.
new_store A
kill_batch
cp -R A/. backup
"$PROGRAM" A close 2026-06-30
cp -R A/. backup
cp -R backup restored
keeps_working restored

# Someone else's file leaves a gap among them.
new_store A
echo notes > A/00000006.dat
kill_batch
rm A/00000006.dat
"$PROGRAM" A remove-rates hit
keeps_working A

# The store's path comes to mean another folder while a batch is written.
switch_during_batch() {
  new_store A
  new_store B
  "$PROGRAM" B close 2026-06-30
  rm -rf before
  cp -R B before
  ln -sfn A current
  pause_batch current
  eval "$1"
  kill -CONT $!
  wait $!
  holds "$2" 1000005
  diff -r before "$3" >&2
}

switch_during_batch 'ln -sfn B current' A B
switch_during_batch 'mv A moved && mv B A' moved A
