#!/bin/sh
# Tests the output and exit codes of the built program, $PROGRAM. It runs in an empty folder.
set -eu

# Runs a command, saves what it prints in the files out and err, and checks its exit code.
expect_exit() {
  expected_code=$1
  shift
  code=0
  "$@" > out 2> err || code=$?
  if [ "$code" != "$expected_code" ]; then
    echo "$*: expected exit code $expected_code, but got $code: $(cat err)"
    exit 1
  fi
}

expect_text() {
  grep -qF -- "$2" "$1" || { echo "expected '$2' in $1, but got: $(cat "$1")"; exit 1; }
}

examples=$(dirname "$0")/../examples
cp "$examples/park.json" "$examples/rules.json" .

expect_exit 1 "$PROGRAM" park.json rules.json --svg park.svg
diff "$examples/park.txt" out
diff "$examples/park.svg" park.svg

echo '{"pieces": []}' > empty.json
expect_exit 0 "$PROGRAM" empty.json rules.json
expect_text out PASS

# A report that's lost isn't a pass.
if [ -w /dev/full ]; then
  expect_exit 3 sh -c '"$PROGRAM" empty.json rules.json > /dev/full'
  expect_text err 'the report is incomplete'
fi

# The drawing doesn't replace an input under another name.
ln -s park.json soft-link
ln rules.json hard-link
expect_exit 2 "$PROGRAM" park.json rules.json --svg soft-link
expect_exit 2 "$PROGRAM" park.json rules.json --svg hard-link
cmp "$examples/park.json" park.json
cmp "$examples/rules.json" rules.json

expect_exit 2 "$PROGRAM" missing rules.json
expect_text err 'no such file or folder'

expect_exit 0 "$PROGRAM" --help
expect_text out usage
