#!/bin/sh
# Tests the output and exit codes of the built program, $PROGRAM. It runs in an empty folder.
set -eu

# Runs a command, saves what it prints in the files out and err, and checks its exit code.
expect_exit() {
  expected_code=$1
  shift
  code=0
  "$@" > out 2> err || code=$?
  if [ "$code" != "$expected_code" ]; then
    echo "$*: expected exit code $expected_code, but got $code: $(cat err)"
    exit 1
  fi
}

expect_text() {
  grep -qF -- "$2" "$1" || { echo "expected '$2' in $1, but got: $(cat "$1")"; exit 1; }
}

cat > notes <<'END'
grid
  . .
g: guess r1c1 = 1
  a: r1c2 = 1 from g
  contradiction from a, g
b: r1c1 = 2 from not g
END
expect_exit 0 "$PROGRAM" check - < notes
expect_text out 'OK: 4 steps, 1 guess ruled out'

echo 'answer from a' >> notes
expect_exit 1 "$PROGRAM" check notes
expect_text err "notes:7: can't cite"

expect_exit 2 "$PROGRAM" check missing
expect_text err 'no such file or folder'

expect_exit 0 "$PROGRAM" --help
expect_text out usage

if [ -c /dev/full ]; then
  printf 'grid\n .\n' > empty
  expect_exit 3 sh -c '"$PROGRAM" check empty > /dev/full'
  expect_text err 'the output is incomplete'
fi
