#!/bin/sh
# Runs the built program, $PROGRAM, on the largest numbers, a very long line and the deepest nesting,
# without sashes and then with them, and then in steps.
set -eu

size=999999999x999999999
plain="$size frame=60 mullion=5 transom=5 rebate=2 clearance=1"
sashed="$plain sash=4 bar=5 gap=1"
# These rebates are deep enough for the glass to be rounded.
deep="$size frame=60 mullion=25 rebate=12 clearance=3 sash=30 gap=2"

# Prints $1, then $2 repeated $4 times, then $3 repeated $5 times.
window() {
  awk -v head="$1" -v first="$2" -v second="$3" -v firsts="$4" -v seconds="$5" 'BEGIN {
    printf "%s", head
    for (i = 0; i < firsts; i++) printf "%s", first
    for (i = 0; i < seconds; i++) printf "%s", second
  }'
}

# Checks that the file out lists $1 panes side by side, which with their mullions and the frame add
# up to the window's width.
expect_panes() {
  found=$(awk '/^[0-9]/ { n++; sum += $4 } END { printf "%d %d", n, sum + 5 * (n - 1) + 120 }' out)
  [ "$found" = "$1 999999999" ] || { echo "expected $1 panes, 999999999 mm wide: $found"; exit 1; }
}

# Checks that a window is refused with the words $1, and gives no cutting list. The window is $2, or
# else standard input.
expect_refused() {
  words=$1
  shift
  code=0
  "$PROGRAM" "$@" > out 2> err || code=$?
  if [ "$code" != 1 ] || [ -s out ] || ! grep -qF -- "$words" err; then
    echo "expected exit code 1, no output and '$words', but got $code: $(cat err)"
    exit 1
  fi
}

window "$plain [999999999*" '|777777777*' ']' 199999 1 | "$PROGRAM" > out
expect_panes 200000

window "$plain " '[1|*' ']' 1000 1000 | "$PROGRAM" > out
expect_panes 1001

window "$plain " '[1|*' ']' 200000 200000 | expect_refused "can't be more than 1000 deep"

# Each sash's inside is 6 mm narrower than its opening.
window "$sashed [999999999*{}" '|777777777*{}' ']' 199999 1 | "$PROGRAM" > out
found=$(awk '/^Sashes/ { table++ } /^[0-9]/ { n[table + 0]++; sum[table + 0] += $4 }
  END { printf "%d %d %d %d", n[0], n[1], sum[1] - sum[0], sum[1] + 5 * (n[1] - 1) + 120 }' out)
[ "$found" = "200000 200000 1200000 999999999" ] || { echo "wrong for 200000 sashes: $found"; exit 1; }

{ window "$sashed {" '[1|*' ']' 1000 1000; echo '}'; } | "$PROGRAM" > out
test "$(grep -c '^[0-9]' out)" = 1002

window "$sashed " '{' '}' 200000 200000 | expect_refused "inside another sash"

window "$deep step=7 [999999999*" '|777777777*{}' ']' 199999 1 | "$PROGRAM" > out
found=$(awk '/^Sashes/ { exit } /^[0-9]/ { n++; off = $2 - $4 - 18
  if ($2 % 7 || $3 % 7 || off < -3 || off > 3) wrong++ } END { printf "%d %d", n, wrong }' out)
[ "$found" = "200000 0" ] || { echo "wrong for 200000 panes in steps of 7: $found"; exit 1; }

expect_refused "rounds to 999999999 mm, and its rebates only have room for 999999901 mm" \
  "$deep step=999999999"
