#!/bin/sh
# Tests the output and exit codes of the built program, $PROGRAM. It runs in an empty folder.
set -eu

# Runs a command, saves what it prints in the files out and err, and checks its exit code.
expect_exit() {
  expected_code=$1
  shift
  code=0
  "$@" > out 2> err || code=$?
  if [ "$code" != "$expected_code" ]; then
    echo "$*: expected exit code $expected_code, but got $code: $(cat err)"
    exit 1
  fi
}

expect_text() {
  grep -qF -- "$2" "$1" || { echo "expected '$2' in $1, but got: $(cat "$1")"; exit 1; }
}

example=$(dirname "$0")/../example
cp "$example"/*.csv .

expect_exit 0 "$PROGRAM" cutoffs programs.csv history.csv --year 2027
expect_text out '7814  H02   Harbor Tech          Artificial Intelligence  no history'

expect_exit 2 "$PROGRAM" cutoffs programs.csv missing --year 2027
expect_text err 'no such file or folder'

# A pipe can only be read once.
expect_exit 0 "$PROGRAM" lists programs.csv history.csv students.csv --year 2027
cat students.csv | "$PROGRAM" lists programs.csv history.csv /dev/stdin --year 2027 | cmp - out

# Nothing is safe for this student at 99, and their best chance is outside their interests.
printf 'student,rank,subjects,interests\nS,34500,biology,law\n' > one.csv
expect_exit 0 "$PROGRAM" lists programs.csv history.csv one.csv --year 2027 --safe-from 99
expect_text out '1     97%  likely       40875  R02'

expect_exit 0 "$PROGRAM" --help
expect_text out usage
