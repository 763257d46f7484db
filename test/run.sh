#!/bin/sh
# Tests the output and exit codes of the built program, $PROGRAM. It runs in an empty folder.
set -eu

# Runs a command, saves what it prints in the files out and err, and checks its exit code.
expect_exit() {
  expected_code=$1
  shift
  code=0
  "$@" > out 2> err || code=$?
  if [ "$code" != "$expected_code" ]; then
    echo "$*: expected exit code $expected_code, but got $code: $(cat err)"
    exit 1
  fi
}

expect_text() {
  grep -qF -- "$2" "$1" || { echo "expected '$2' in $1, but got: $(cat "$1")"; exit 1; }
}

printf 'in r1\nret r1\n' > listing
printf 'in\nnext\nback\n' > commands
cat > expected <<'END'
Top. Sequence at line 1, with 2 instructions. Reads r1 and input. Changes r1. Type help for the commands.
Part 1 of 2. Line 1: read input into r1.
Part 2 of 2. Line 2: return r1.
Part 1 of 2. Line 1: read input into r1.
END
expect_exit 0 "$PROGRAM" listing < commands
diff expected out

echo 'jump nowhere' > listing
expect_exit 1 "$PROGRAM" listing
expect_text err 'Line 1. It goes to a label that is not defined.'

expect_exit 2 "$PROGRAM" missing
expect_text err 'no such file or folder'

expect_exit 0 "$PROGRAM" --help
expect_text out usage
