#!/bin/sh
# Tests the output and exit codes of the built program, $PROGRAM. It runs in an empty folder.
set -eu

# Runs a command, saves what it prints in the files out and err, and checks its exit code.
expect_exit() {
  expected_code=$1
  shift
  code=0
  "$@" > out 2> err || code=$?
  if [ "$code" != "$expected_code" ]; then
    echo "$*: expected exit code $expected_code, but got $code: $(cat err)"
    exit 1
  fi
}

expect_text() {
  grep -qF -- "$2" "$1" || { echo "expected '$2' in $1, but got: $(cat "$1")"; exit 1; }
}

cat > in <<END
id,first_month,every_months,day,frozen
ann,2026-10,1,31,no
cy,2026-10,1,31,yes
END

expect_exit 0 "$PROGRAM" date in ann 6
expect_text out 2027-03-31

expect_exit 0 "$PROGRAM" date in cy 6
expect_text out 2027-03-29

expect_exit 2 "$PROGRAM" date missing ann 1
expect_text err 'no such file or folder'

# The file is read just once, so it can be a pipe.
cat in | "$PROGRAM" record /dev/stdin --from 2027-01-06 > recorded
expect_exit 0 "$PROGRAM" due recorded --first 2027-01-29
expect_text out 2027-01-29,ann,4,schedule,2027-02-26

# Output that's lost, here because standard output is closed, mustn't pass for a whole report.
without_output() { "$@" >&-; }
for command in 'date in ann 6' 'dates in --from 2027-01-06' 'record in --from 2027-01-06' \
  'due recorded --first 2027-01-29'; do
  expect_exit 3 without_output "$PROGRAM" $command
  expect_text err 'the output is incomplete'
done

expect_exit 0 "$PROGRAM" --help
expect_text out usage
