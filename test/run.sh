#!/bin/sh
# Tests the output and exit codes of the built program, $PROGRAM. It runs in an empty folder.
set -eu

# Runs a command, saves what it prints in the files out and err, and checks its exit code.
expect_exit() {
  expected_code=$1
  shift
  code=0
  "$@" > out 2> err || code=$?
  if [ "$code" != "$expected_code" ]; then
    echo "$*: expected exit code $expected_code, but got $code: $(cat err)"
    exit 1
  fi
}

expect_text() {
  grep -qF -- "$2" "$1" || { echo "expected '$2' in $1, but got: $(cat "$1")"; exit 1; }
}

cat > in <<'PLOT'
3 | *
2 |     o
1 | o
  +-+---+
    0   6
Key: * Bondi  o Manly
PLOT
expect_exit 0 "$PROGRAM" in
expect_text out '0  Bondi over Manly'
expect_text out 'missing (hidden or absent)  1.5 to 2.5'

sed 's/^2/9/' in > bad
expect_exit 1 "$PROGRAM" bad
expect_text err 'fit no linear or logarithmic scale'
test ! -s out

expect_exit 2 "$PROGRAM" missing
expect_text err 'no such file or folder'

if [ -w /dev/full ]; then
  expect_exit 3 sh -c '"$PROGRAM" in > /dev/full'
  expect_text err 'the output is incomplete'
fi

expect_exit 0 "$PROGRAM" --help
expect_text out usage
