#!/bin/sh
# Tests the output and exit codes of the built program, $PROGRAM. It runs in an empty folder.
set -eu

# Runs a command, saves what it prints in the files out and err, and checks its exit code.
expect_exit() {
  expected_code=$1
  shift
  code=0
  "$@" > out 2> err || code=$?
  if [ "$code" != "$expected_code" ]; then
    echo "$*: expected exit code $expected_code, but got $code: $(cat err)"
    exit 1
  fi
}

expect_text() {
  grep -qF -- "$2" "$1" || { echo "expected '$2' in $1, but got: $(cat "$1")"; exit 1; }
}

printf 'deadline: 5\ntest: Noise\ndays: 2\n' > in
expect_exit 0 "$PROGRAM" in
expect_text out 'Build 1 prototype.'

printf 'deadline: 5\ntest: Noise\ndays: 2\nsamples: 1000\n' > most
expect_exit 0 "$PROGRAM" most
expect_text out 'Build 1,000 prototypes. No plan has fewer.'

# It takes this many tests of the most samples to pass 2^31 in all.
awk 'BEGIN {
  print "deadline: 1"
  for (i = 0; i < 2147484; i++) print "test: " i "\ndays: 1\nsamples: 1000"
}' > countless
expect_exit 2 "$PROGRAM" countless
expect_text err 'line 6442451: the tests need too many samples to count'

# Tens of thousands of tests can be left out, and they're still listed on one line.
awk 'BEGIN {
  print "deadline: 1"
  for (i = 0; i <= 20000; i++) print "test: " i "\ndays: 1\nsamples: 1000"
}' > many
expect_exit 0 "$PROGRAM" $(seq -f '--without=%g' 20000) many
expect_text out 'Build 1,000 prototypes. No plan has fewer.'
sed -n 2p out > second
expect_text second "Left out: '1', '2', "
expect_text second "'19999', '20000'."

expect_exit 2 "$PROGRAM" missing
expect_text err 'no such file or folder'

expect_exit 0 "$PROGRAM" --help
expect_text out usage
