#!/bin/sh
# Sends an order of 100,000 repairs through the built program, $PROGRAM, and back. Its code is close
# to the longest argument that Linux allows.
set -eu

seq 100000 | sed 's/.*/& r&: repair &/' > repairs.txt
echo '9223372036854775807 last: the last repair' >> repairs.txt

# The names are spread over many options, since one argument couldn't hold them all.
options=$(seq 100000 | awk '{ printf "%sr%d", ($1 % 1000 == 1 ? " --both " : ","), $1 }')
code=$("$PROGRAM" encode $options --right last)

{
  echo 'Left shoe:'
  seq 100000 | sed 's/^/  - repair /'
  echo 'Right shoe:'
  seq 100000 | sed 's/^/  - repair /'
  echo '  - the last repair'
} > expected
"$PROGRAM" decode "$code" > out
cmp expected out

{
  echo 'Both shoes:'
  seq 100000 | sed 's/^/  - repair /'
  echo 'Right shoe:'
  echo '  - the last repair'
} > expected
"$PROGRAM" decode --together "$code" > out
cmp expected out

"$PROGRAM" list > out
[ "$(wc -l < out)" -eq 100001 ]
