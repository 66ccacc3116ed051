#!/bin/sh
# Sends an order of 100,000 repairs and choices through the built program, $PROGRAM, and back. One
# repair has 20,000 questions, whose answers are close to the longest argument that Linux allows.
set -eu

{
  echo '1 big: the big repair'
  seq 20001 -1 2 | awk '{ printf "choice %d big, question %d: %x\n", $1, $1, $1 }'
  seq 20002 2 100000 |
    awk '{ printf "%d r%d: repair %d\nchoice %d r%d, color: red\n", $1, $1, $1, $1 + 1, $1 }'
} > repairs.txt

big=big$(seq 2 20001 | awk '{ printf ":%x", $1 }')
options=$(seq 20002 2 100000 | awk '{ printf "%sr%d:red", (NR % 1000 == 1 ? " --both " : ","), $1 }')
code=$("$PROGRAM" encode --left "$big" --right big --undecided $options)

others() { seq 20002 2 100000 | awk '{ printf "  - repair %d\n      color: red\n", $1 }'; }
big_on_left() {
  printf 'Left shoe:\n  - the big repair\n'
  seq 2 20001 | awk '{ printf "      question %d: %x\n", $1, $1 }'
}
big_on_right() {
  printf 'Right shoe:\n  - the big repair\n'
  seq 2 20001 | sed 's/.*/      question & (not given)/'
}

{ big_on_left; others; big_on_right; others; } > expected
"$PROGRAM" decode "$code" > out
cmp expected out

{ echo 'Both shoes:'; others; big_on_left; big_on_right; } > expected
"$PROGRAM" decode --together "$code" > out
cmp expected out

# Without --undecided, every question is checked, down to the last.
"$PROGRAM" encode --both "$big" $options > out
if "$PROGRAM" encode --both "${big%:*}" $options 2> err; then exit 1; fi
grep -q '"question 20001": 4e21$' err

"$PROGRAM" list > out
[ "$(wc -l < out)" -eq 100001 ]
