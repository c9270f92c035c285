#!/bin/sh
# Tests the output and exit codes of the built program, $PROGRAM. It runs in an empty folder.
set -eu

# Runs a command, saves what it prints in the files out and err, and checks its exit code.
expect_exit() {
  expected_code=$1
  shift
  code=0
  "$@" > out 2> err || code=$?
  if [ "$code" != "$expected_code" ]; then
    echo "$*: expected exit code $expected_code, but got $code: $(cat err)"
    exit 1
  fi
}

expect_text() {
  grep -qF -- "$2" "$1" || { echo "expected '$2' in $1, but got: $(cat "$1")"; exit 1; }
}

settings='frame=50 mullion=30 transom=30 rebate=12 clearance=3'

expect_exit 0 "$PROGRAM" "1001x600 $settings [* | *]"
expect_text out '1           454         518            436             500    50   50'
expect_text out '2           453         518            435             500   516   50'

mv out expected
echo "1001x600 $settings [* | *]" | expect_exit 0 "$PROGRAM"
diff expected out

expect_exit 1 "$PROGRAM" "1001x600 $settings [436 | 436]"
expect_text err '1 mm too much'
test ! -s out

expect_exit 0 "$PROGRAM" --help
expect_text out usage

# A folder can't be read as the input.
expect_exit 2 "$PROGRAM" < .
test ! -s out

# Output that can't be written gives 3, whatever it was.
for argument in "1001x600 $settings" --help; do
  expect_exit 3 sh -c '"$0" "$1" >&-' "$PROGRAM" "$argument"
done
