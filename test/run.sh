#!/bin/sh
# Tests the output and exit codes of the built program, $PROGRAM. It runs in an empty folder.
set -eu

# Runs a command, saves what it prints in the files out and err, and checks its exit code.
expect_exit() {
  expected_code=$1
  shift
  code=0
  "$@" > out 2> err || code=$?
  if [ "$code" != "$expected_code" ]; then
    echo "$*: expected exit code $expected_code, but got $code: $(cat err)"
    exit 1
  fi
}

expect_text() {
  grep -qF -- "$2" "$1" || { echo "expected '$2' in $1, but got: $(cat "$1")"; exit 1; }
}

examples=$(dirname "$0")/../examples
expect_exit 1 "$PROGRAM" "$examples/small-isles.txt"
diff "$examples/small-isles.out" out

printf 'office O\nscan S O 08:00 09:00 1kB\n' | expect_exit 0 "$PROGRAM"
expect_text out '1 scan: 1 on time'

# Standard output is open only for reading. A lost report exits with 3, whatever it would have said.
printf 'office O\nscan S O 08:00 09:00 1kB\n' > on-time.txt
for scenario in on-time.txt "$examples/small-isles.txt"; do
  expect_exit 3 sh -c 'exec "$0" "$1" 1< /dev/null' "$PROGRAM" "$scenario"
  expect_text err 'tally-ferry: the output is incomplete'
done

expect_exit 2 "$PROGRAM" missing
expect_text err 'no such file or folder'

expect_exit 0 "$PROGRAM" --help
expect_text out usage
