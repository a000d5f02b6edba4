#!/bin/sh
# Tests the output and exit codes of the built program, $PROGRAM. It runs in an empty folder.
set -eu

# Runs a command, saves what it prints in the files out and err, and checks its exit code.
expect_exit() {
  expected_code=$1
  shift
  code=0
  "$@" > out 2> err || code=$?
  if [ "$code" != "$expected_code" ]; then
    echo "$*: expected exit code $expected_code, but got $code: $(cat err)"
    exit 1
  fi
}

expect_text() {
  grep -qF -- "$2" "$1" || { echo "expected '$2' in $1, but got: $(cat "$1")"; exit 1; }
}

cat > yard <<'END'
block 300 gap 30
start 08:00
sea at ship empty 4 loaded 3 lift 20 set 20
land at truck empty 4 loaded 3 lift 20 set 20
space H1 at 150
move A from ship to truck due 08:03
END
expect_exit 0 "$PROGRAM" yard
expect_text out '1 move, 1 handover, finished at 08:03:08'

grep -v space yard > no-space
expect_exit 1 "$PROGRAM" no-space
expect_text err 'line 5: A needs both cranes'

expect_exit 2 "$PROGRAM" missing
expect_text err 'no such file or folder'

expect_exit 0 "$PROGRAM" --help
expect_text out usage
