#!/bin/sh
# Tests the output and exit codes of the built program, $PROGRAM. It runs in an empty folder.
set -eu

# Runs a command, saves what it prints in the files out and err, and checks its exit code.
expect_exit() {
  expected_code=$1
  shift
  code=0
  "$@" > out 2> err || code=$?
  if [ "$code" != "$expected_code" ]; then
    echo "$*: expected exit code $expected_code, but got $code: $(cat err)"
    exit 1
  fi
}

expect_text() {
  grep -qF -- "$2" "$1" || { echo "expected '$2' in $1, but got: $(cat "$1")"; exit 1; }
}

printf 'phrase,waiting_on\nno access,tenant\n' > phrases.csv
printf 'job,opened,closed,notes\nR1,01/03/2026,,"21/03/2026 JS: no access"\n' > export.csv
expect_exit 0 "$PROGRAM" export.csv phrases.csv --as-of 2026-03-31 -o events.csv
expect_text events.csv 'R1,2,still open,,2026-03-31,,,,,,,,,,30,10,20,0'

# With no --as-of, it needs the machine's clock and time zone.
expect_exit 0 "$PROGRAM" export.csv phrases.csv
expect_text out 'still open'

ln -s export.csv link.csv
expect_exit 2 "$PROGRAM" export.csv phrases.csv -o link.csv
expect_text err '--out is one of the inputs'

expect_exit 2 "$PROGRAM" missing.csv phrases.csv
expect_text err 'no such file or folder'

expect_exit 0 "$PROGRAM" --help
expect_text out usage
