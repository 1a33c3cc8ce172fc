#!/bin/sh
# Runs the built program, $PROGRAM, on the example. It runs in an empty folder.
set -eu
here=$(dirname "$0")

# Runs a command, saves what it prints in the files out and err, and checks its exit code.
expect_exit() {
  expected_code=$1
  shift
  code=0
  "$@" > out 2> err || code=$?
  if [ "$code" != "$expected_code" ]; then
    echo "$*: expected exit code $expected_code, but got $code: $(cat err)"
    exit 1
  fi
}

expect_text() {
  grep -qF -- "$2" "$1" || { echo "expected '$2' in $1, but got: $(cat "$1")"; exit 1; }
}

mkdir tour
cp "$here"/../example/*.csv tour
expect_exit 1 "$PROGRAM" tour
diff "$here/example.out" out

if [ -w /dev/full ]; then
  expect_exit 3 sh -c '"$PROGRAM" tour > /dev/full'
  expect_text err 'the report is incomplete'
fi

printf 'Zo\353' >> tour/earlier.csv
expect_exit 2 "$PROGRAM" tour
expect_text err "earlier.csv:6: this line isn't UTF-8 text"

rm tour/earlier.csv
expect_exit 2 "$PROGRAM" tour
expect_text err 'earlier.csv: no such file or folder'

expect_exit 0 "$PROGRAM" --help
expect_text out usage
