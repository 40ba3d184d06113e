#!/bin/sh
# Tests the output and exit codes of the built program, $PROGRAM. It runs in an empty folder.
set -eu

# Runs a command, saves what it prints in the files out and err, and checks its exit code.
expect_exit() {
  expected_code=$1
  shift
  code=0
  "$@" > out 2> err || code=$?
  if [ "$code" != "$expected_code" ]; then
    echo "$*: expected exit code $expected_code, but got $code: $(cat err)"
    exit 1
  fi
}

expect_text() {
  grep -qF -- "$2" "$1" || { echo "expected '$2' in $1, but got: $(cat "$1")"; exit 1; }
}

printf 'main;parse 3\nmain;render 1\n' > before
printf 'main;parse 3\nmain;render 5\n' > after
expect_exit 0 "$PROGRAM" before after -o graph.svg
expect_text out '1  +37.50 pts  25.00%  62.50%  render'

expect_exit 0 "$PROGRAM" before after
cmp out graph.svg

expect_exit 2 "$PROGRAM" before missing
expect_text err 'no such file or folder'

expect_exit 0 "$PROGRAM" --help
expect_text out usage
expect_text out '--hide NAME'

cp before kept
expect_exit 2 "$PROGRAM" - after -o before < before
cmp before kept

expect_exit 0 "$PROGRAM" before after -o /dev/stdout
cmp out graph.svg

ln -s loop loop
expect_exit 3 "$PROGRAM" before after -o loop

# A name that isn't UTF-8 is the same name on the command line as in a profile.
printf 'main;caf\351 3\nmain 1\n' > latin
expect_exit 0 "$PROGRAM" latin latin --unchanged "$(printf 'caf\351')" -o graph.svg
expect_text out 'Work: 3 before, 3 after'

printf 'main;caf\351;brew 3\nmain 1\n' > latin
printf 'main;brew 3\nmain 1\n' > plain
expect_exit 0 "$PROGRAM" latin plain --hide "$(printf 'caf\351')"
"$PROGRAM" plain plain | cmp - out
