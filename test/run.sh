#!/bin/sh
# Tests the output and exit codes of the built program, $PROGRAM. It runs in an empty folder.
set -eu

# Runs a command, saves what it prints in the files out and err, and checks its exit code.
expect_exit() {
  expected_code=$1
  shift
  code=0
  "$@" > out 2> err || code=$?
  if [ "$code" != "$expected_code" ]; then
    echo "$*: expected exit code $expected_code, but got $code: $(cat err)"
    exit 1
  fi
}

expect_text() {
  grep -qF -- "$2" "$1" || { echo "expected '$2' in $1, but got: $(cat "$1")"; exit 1; }
}

examples=$(dirname "$0")/../examples

# Prints one of README.md's blocks of code, counting from 1.
readme_block() {
  awk -v wanted="$1" '/^```/ { fences++; next } fences == 2 * wanted - 1' "$examples/../README.md"
}

# README.md's example runs as it's shown.
readme_block 1 | diff - "$examples/door.txt"
expect_exit 0 "$PROGRAM" "$examples/door.txt"
readme_block 3 | diff - out
diff /dev/null err

expect_exit 0 "$PROGRAM" "$examples/lighthouse.txt"
diff "$examples/lighthouse.out" out
expect_text err ':12:34: warning: panel 1.6 could also be read before 1.5'
expect_text err ':12:34: warning: panel 1.6 is numbered 5'

# Its numbers settle the order that was in doubt.
expect_exit 0 "$PROGRAM" --by-numbers "$examples/lighthouse.txt"
expect_text out '[1.5] The lamp blazes.'
diff /dev/null err

printf -- '+------+\n| Dawn  |\n+------+\n' > broken
expect_exit 1 "$PROGRAM" broken
expect_text err 'broken:1:8: error: only one line meets this +'

expect_exit 1 "$PROGRAM" /dev/null
expect_text err 'there are no panels'

expect_exit 2 "$PROGRAM" missing
expect_text err 'no such file or folder'

expect_exit 0 "$PROGRAM" --help
expect_text out usage

# Lost warnings are lost output, though the column is still written.
if [ -w /dev/full ]; then
  expect_exit 3 sh -c '"$0" "$1" 2> /dev/full' "$PROGRAM" "$examples/lighthouse.txt"
  diff "$examples/lighthouse.out" out
fi
