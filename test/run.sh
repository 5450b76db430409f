#!/bin/sh
# Tests the output and exit codes of the built program, $PROGRAM. It runs in an empty folder.
set -eu

# Runs a command, saves what it prints in the files out and err, and checks its exit code.
expect_exit() {
  expected_code=$1
  shift
  code=0
  "$@" > out 2> err || code=$?
  if [ "$code" != "$expected_code" ]; then
    echo "$*: expected exit code $expected_code, but got $code: $(cat err)"
    exit 1
  fi
}

expect_text() {
  grep -qF -- "$2" "$1" || { echo "expected '$2' in $1, but got: $(cat "$1")"; exit 1; }
}

cat > shoot <<END
weather sun rain
day 2027-05-03 sun 60% rain 40%
day 2027-05-04 sun 1/3 rain 2/3
scene Harbor chase | sun
scene Kitchen | any
END
expect_exit 0 "$PROGRAM" shoot
expect_text out 'Chance of finishing: 73.33% (exactly 11/15)'

if [ -w /dev/full ]; then
  expect_exit 3 sh -c '"$PROGRAM" shoot > /dev/full'
  expect_text err 'the output is incomplete'
fi

echo 'scene Pier | fog' >> shoot
expect_exit 1 "$PROGRAM" < shoot
expect_text err 'line 6'

expect_exit 2 "$PROGRAM" missing
expect_text err 'no such file or folder'

expect_exit 0 "$PROGRAM" --help
expect_text out usage
