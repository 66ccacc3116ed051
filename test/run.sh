#!/bin/sh
# Tests the output and exit codes of the built program, $PROGRAM. It runs in an empty folder.
set -eu

# check CODE OUTPUT ARGUMENTS... runs the program, and compares its exit code and standard output.
check() {
  expected_code=$1
  expected_output=$2
  shift 2
  code=0
  output=$("$PROGRAM" "$@" 2> err) || code=$?
  if [ "$code" != "$expected_code" ] || [ "$output" != "$expected_output" ]; then
    echo "$*: exited with $code, and printed: $output $(cat err)"
    exit 1
  fi
}

check 2 '' list

printf '1 heel: new heel\n' > repairs.txt
check 0 '1  heel  new heel' list

printf '2 sole: new sole\n3 stitching: stitching\n' >> repairs.txt
check 0 2334N encode --left heel --right stitching,sole
check 1 '' encode --left laces

check 0 'Left shoe:
  - new heel
Right shoe:
  - new sole
  - stitching' decode 2334N
check 1 '' decode 233N4
check 1 '' decode "$(printf '23\3774N')"

# Output that couldn't be printed mustn't look like a success, or like a crash.
check_full_disk() {
  code=0
  "$PROGRAM" "$@" > /dev/full 2> err || code=$?
  if [ "$code" != 3 ]; then
    echo "$* > /dev/full: exited with $code: $(cat err)"
    exit 1
  fi
}

if [ -c /dev/full ]; then
  check_full_disk encode --left heel
  check_full_disk decode 2334N
  check_full_disk list
  check_full_disk --help
  check_full_disk encode -h
  check_full_disk help decode
fi
