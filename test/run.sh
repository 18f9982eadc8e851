#!/bin/sh
# Tests the output and exit codes of the built program, $PROGRAM. It runs in an empty folder.
set -eu

# Runs a command, saves what it prints in the files out and err, and checks its exit code.
expect_exit() {
  expected_code=$1
  shift
  code=0
  "$@" > out 2> err || code=$?
  if [ "$code" != "$expected_code" ]; then
    echo "$*: expected exit code $expected_code, but got $code: $(cat err)"
    exit 1
  fi
}

expect_text() {
  grep -qF -- "$2" "$1" || { echo "expected '$2' in $1, but got: $(cat "$1")"; exit 1; }
}

cat > log <<'END'
2027-01-01 allowance acme base 100
2027-01-03 trial acme welcome 50 until 2027-01-20 for search
END
expect_exit 0 "$PROGRAM" log
expect_text out 'The meters agree on 1 customer.'

echo '2027-01-05 use acme u1 30 of search' >> log
expect_exit 1 "$PROGRAM" log
expect_text out 'acme: the holdings first differ after line 3.'

# A report that can't be written mustn't pass for a verdict.
if [ -w /dev/full ]; then
  expect_exit 3 sh -c '"$PROGRAM" log > /dev/full'
  expect_text err 'the report is incomplete'
fi

expect_exit 2 "$PROGRAM" --no-such-option log

expect_exit 2 "$PROGRAM" missing
expect_text err 'no such file or folder'

expect_exit 0 "$PROGRAM" --help
expect_text out usage
