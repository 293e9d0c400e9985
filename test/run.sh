#!/bin/sh
# Tests the output and exit codes of the built program, $PROGRAM. It runs in an empty folder.
set -eu

# Runs a command, saves what it prints in the files out and err, and checks its exit code.
expect_exit() {
  expected_code=$1
  shift
  code=0
  "$@" > out 2> err || code=$?
  if [ "$code" != "$expected_code" ]; then
    echo "$*: expected exit code $expected_code, but got $code: $(cat err)"
    exit 1
  fi
}

expect_text() {
  grep -qF -- "$2" "$1" || { echo "expected '$2' in $1, but got: $(cat "$1")"; exit 1; }
}

example=$(dirname "$0")/../example
expect_exit 0 "$PROGRAM" "$example" --min-volts 216.2
diff "$example/report.txt" out

# A pipe is refused, and not waited for.
for name in loads waiting; do
  cp -R "$example" piped
  rm "piped/$name.csv"
  mkfifo "piped/$name.csv"
  expect_exit 2 timeout 20 "$PROGRAM" piped --min-volts 216.2
  expect_text err "$name.csv\": it's a pipe"
  rm -r piped
done

cp -R "$example" village
echo 'Lost home,Nowhere,home' >> village/waiting.csv
expect_exit 1 "$PROGRAM" village --min-volts 216.2
expect_text err 'waiting.csv, line 8: no wire goes to Nowhere'

expect_exit 2 "$PROGRAM" missing --min-volts 216.2
expect_text err 'no such file or folder'

expect_exit 0 "$PROGRAM" --help
expect_text out usage
