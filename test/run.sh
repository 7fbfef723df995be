#!/bin/sh
# Tests the output and exit codes of the built program, $PROGRAM. It runs in an empty folder.
set -eu

# Runs a command, saves what it prints in the files out and err, and checks its exit code.
expect_exit() {
  expected_code=$1
  shift
  code=0
  "$@" > out 2> err || code=$?
  if [ "$code" != "$expected_code" ]; then
    echo "$*: expected exit code $expected_code, but got $code: $(cat err)"
    exit 1
  fi
}

expect_text() {
  grep -qF -- "$2" "$1" || { echo "expected '$2' in $1, but got: $(cat "$1")"; exit 1; }
}

expect_exit 0 "$PROGRAM" --help
expect_text out usage

expect_exit 2 "$PROGRAM" agree Jamm --net 3 --engine 1part --canoe 1part --recovery 25%
expect_text err 'must be a portion'

expect_exit 0 "$PROGRAM" agree Jamm --net 1/3 --engine 1part --canoe 1part --recovery 25%
expect_text out "Sheet 1: Jamm, agreement from"

expect_exit 0 "$PROGRAM" trip Jamm --crew Moussa,Ibou --fuel 0 --food 0 --credit Awa=6000
expect_exit 1 "$PROGRAM" pay Jamm Awa 6001
expect_text err "Awa can't pay 6 001 F"

# Eight bookkeepers take the same 1 000 F at once, and only the six that were owed get in.
for n in 1 2 3 4 5 6 7 8; do "$PROGRAM" pay Jamm Awa 1000 > "paid$n" 2>&1 & done
wait
expect_exit 0 "$PROGRAM" history
[ "$(grep -c payment out)" = 6 ]

# A warning comes after its sheet, and even if that's lost. A lost warning changes no exit code.
for n in 1 2; do
  expect_exit 0 "$PROGRAM" trip Jamm --crew Ibou --fuel 0 --food 0 --credit Awa=700
done
expect_exit 0 "$PROGRAM" write-off Jamm Awa --trip 9
for option in --dry-run ""; do
  "$PROGRAM" pay Jamm Awa 1 $option 2>&1 | tail -n 1 > last
  expect_text last 'warning: Awa still owes 700 F'
  if [ -e /dev/full ]; then "$PROGRAM" pay Jamm Awa 1 $option > out 2> /dev/full; fi
done
if [ -e /dev/full ]; then
  expect_exit 4 sh -c '"$0" pay Jamm Awa 1 > /dev/full' "$PROGRAM"
  expect_text err 'warning: Awa still owes 700 F'
fi

mkdir folder
expect_exit 3 "$PROGRAM" pay Jamm Awa 1 --book folder
expect_text err 'look at the history before entering it again'

# Where nothing was saved, lost output isn't reported with 4, which says not to enter it again.
if [ -e /dev/full ]; then
  for command in status "agree Jamm --net 0% --engine 0% --canoe 0% --recovery 0% --dry-run"; do
    expect_exit 3 sh -c "\"\$0\" $command > /dev/full" "$PROGRAM"
    expect_text err 'standard output'
  done
fi
