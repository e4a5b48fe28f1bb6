#!/bin/sh
# Tests the output and exit codes of the built program, $PROGRAM. It runs in an empty folder.
set -eu

# Runs a command, saves what it prints in the files out and err, and checks its exit code.
expect_exit() {
  expected_code=$1
  shift
  code=0
  "$@" > out 2> err || code=$?
  if [ "$code" != "$expected_code" ]; then
    echo "$*: expected exit code $expected_code, but got $code: $(cat err)"
    exit 1
  fi
}

expect_text() {
  grep -qF -- "$2" "$1" || { echo "expected '$2' in $1, but got: $(cat "$1")"; exit 1; }
}

example=$(dirname "$0")/../example

expect_exit 0 "$PROGRAM" seats "$example/catalog.txt" "$example/history.txt" --on 2025-06-01
expect_text out 'Acme       Studio Suite  2018        15           0  PO-1, PO-2'

# The base seats of an upgrade can't be sold afterwards.
cat "$example/history.txt" > history
echo '2025-02-01 TR-2 transfer 80 of PO-1 to Rival' >> history
expect_exit 1 "$PROGRAM" seats "$example/catalog.txt" history --on 2025-06-01
expect_text err 'TR-2 is refused: it needs 80 seats of PO-1, which has 0 left'
test ! -s out

expect_exit 2 "$PROGRAM" seats missing history
expect_text err 'no such file or folder'

# A report that couldn't be written mustn't pass for a whole one.
to_full_disk() { "$@" > /dev/full; }
if [ -c /dev/full ]; then
  expect_exit 3 to_full_disk "$PROGRAM" seats "$example/catalog.txt" "$example/history.txt"
  expect_text err 'output was lost'
fi

expect_exit 0 "$PROGRAM" --help
expect_text out usage

expect_exit 4 "$PROGRAM" audit "$example/catalog.txt" "$example/history.txt" \
  "$example/installs.txt" --on 2025-06-01
expect_text out 'Acme, Draw 5: 32 installed, 2 short'
