#!/bin/sh
# Tests the output and exit codes of the built program, $PROGRAM. It runs in an empty folder.
set -eu

# Runs a command, saves what it prints in the files out and err, and checks its exit code.
expect_exit() {
  expected_code=$1
  shift
  code=0
  "$@" > out 2> err || code=$?
  if [ "$code" != "$expected_code" ]; then
    echo "$*: expected exit code $expected_code, but got $code: $(cat err)"
    exit 1
  fi
}

expect_text() {
  grep -qF -- "$2" "$1" || { echo "expected '$2' in $1, but got: $(cat "$1")"; exit 1; }
}

printf 'mass a 2\nmass b 3\nshaft s a b 120000\nspeed a 0 4000\n' > discs
expect_exit 0 "$PROGRAM" discs
expect_text out '50.3292  s (100.0% of the strain energy)'

{ cat discs; echo 'mesh a 20 b 30'; } > jammed
expect_exit 1 "$PROGRAM" - < jammed
expect_text err 'conflicting ratios'
test ! -s out

expect_exit 2 "$PROGRAM" missing
expect_text err 'no such file or folder'

# A report that was lost mustn't pass for one that was written.
if [ -w /dev/full ]; then
  expect_exit 3 sh -c '"$PROGRAM" discs > /dev/full'
  expect_text err 'the output is incomplete'
fi

expect_exit 0 "$PROGRAM" --help
expect_text out usage
