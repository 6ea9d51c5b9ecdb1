#!/bin/sh
# Tests the output and exit codes of the built program, $PROGRAM. It runs in an empty folder.
set -eu

expect_exit() {
  expected=$1
  shift
  code=0
  "$PROGRAM" "$@" > out 2> err || code=$?
  [ "$code" = "$expected" ] || { echo "$*: exit code $code, not $expected: $(cat err)"; exit 1; }
}

expect_exit 0 --help
expect_exit 3 status
expect_exit 0 new 'The swamp field' --village Mabang --party Musa --party Fatu
expect_exit 0 status
grep -q 'Musa of Mabang' out
expect_exit 1 status 2
expect_exit 2 no-such-command

mkdir district
expect_exit 0 --book district/book.json new Goats --village Rokel --party Sorie --party Isatu
expect_exit 0 status --book district/book.json
grep -q 'Sorie of Rokel' out
