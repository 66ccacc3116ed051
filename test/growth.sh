#!/bin/sh
# Checks that the time to encode an order grows only as fast as the order does. So that the
# machine's speed doesn't matter, it's compared with an order of one repair from the same list.
set -eu

seq 200000 | awk '{ printf "%d %x: repair %d\n", $1, $1, $1 }' > repairs.txt
options=$(seq 200000 | awk '{ printf "%s%x", ($1 % 1000 == 1 ? " --both " : ","), $1 }')

# Prints the milliseconds of processor time that a run takes, which other work hardly changes.
time_of() {
  ("$PROGRAM" "$@" > out && times > spent) || return 1
  awk -F '[ms ]+' 'NR == 2 { print int(1000 * (60 * ($1 + $3) + $2 + $4)) }' spent
}

one=$(time_of encode --left 1)
all=$(time_of encode $options)
if [ "$all" -gt $((10 * one)) ]; then
  echo "an order of 200,000 repairs took $all ms, and an order of one took $one ms"
  exit 1
fi
