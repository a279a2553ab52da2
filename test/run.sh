#!/bin/sh
# Tests the output and exit codes of the built program, $PROGRAM. It runs in an empty folder.
set -eu

# Runs a command, saves what it prints in the files out and err, and checks its exit code.
expect_exit() {
  expected_code=$1
  shift
  code=0
  "$@" > out 2> err || code=$?
  if [ "$code" != "$expected_code" ]; then
    echo "$*: expected exit code $expected_code, but got $code: $(cat err)"
    exit 1
  fi
}

expect_text() {
  grep -qF -- "$2" "$1" || { echo "expected '$2' in $1, but got: $(cat "$1")"; exit 1; }
}

printf 'link a b\nlink b c\nat 10 send a c\nend 20\n' > line
expect_exit 0 "$PROGRAM" line
expect_text out 'packet 1 from a to c arrives in 2 hops (shortest 2, tree 2): a b c'

# The same seed gives the same run, and another seed gives another.
noisy='link a b loss 40 jitter 5\nsend a b every 3 until 300\nend 400\n'
printf "seed 1\n$noisy" | "$PROGRAM" > first
printf "seed 1\n$noisy" | "$PROGRAM" > again
printf "seed 2\n$noisy" | "$PROGRAM" > other
cmp first again
if cmp -s first other; then echo "the seed made no difference"; exit 1; fi

printf 'link a a\nend 1\n' > mistake
expect_exit 1 "$PROGRAM" mistake
expect_text err 'line 1'

expect_exit 2 "$PROGRAM" missing
expect_text err 'no such file or folder'

expect_exit 0 "$PROGRAM" --help
expect_text out usage
