#!/bin/sh
# Points the built program, $PROGRAM, at real servers that each make one mistake.
set -eu
here=$(dirname "$0")

for mistake in never late batches one-behind prompt forgets; do
  python3 "$here/server.py" "$mistake" &
  "$PROGRAM" $! --every 50ms --history > "$mistake" 2> "$mistake.log" &
done
wait

expect_text() {
  grep -qF -- "$2" "$1" || { echo "expected '$2' for $1, but got:"; cat "$1" "$1.log"; exit 1; }
}

expect_only() {
  expect_text "$1" 'one explanation fits best'
  expect_text "$1" "* $2"
}

expect_only never 'never collects'
expect_text never '= 0 at the end'
expect_text never '12 of those departed only when the parent exited'
expect_text never 'growing by'
expect_only late 'collects late'
expect_only batches 'collects in batches'
expect_only one-behind 'collects one behind'

expect_text never 'each left for more than 5.00s'
for mistake in late batches one-behind prompt; do expect_text "$mistake" 'No leaks seen.'; done
expect_text forgets 'Leaks: 3 children, by 1 parent.'
expect_text forgets 'Commands: false: '
expect_text forgets 'fits best: never collects (3 of 3)'

# A look may happen to catch one of its children, but none of them lingers.
expect_text prompt 'Watched for'
if grep -F '* ' prompt; then echo "a prompt server was accused"; exit 1; fi
