#!/bin/sh
# Runs a copy of the built program, $PROGRAM, whose old module can't be loaded. A command that needs
# no old date has to answer as it always does, and one that needs one has to exit with 3.
set -eu

cp "$PROGRAM" main
cp -R "$PROGRAM.foreign" main.foreign
module=$(echo main.foreign/*/project/recurring.py)
mv "$module" original.py
rm -rf "$(dirname "$module")/__pycache__"

cat > decided <<END
id,first_month,every_months,day,frozen,switch_at
ann,2026-10,1,31,no,4
cy,2026-10,12,31,yes,
END

cat > undecided <<END
id,first_month,every_months,day,frozen,ends_on
ann,2026-10,1,31,no,2027-03-30
ivy,2026-10,1,31,no,9999-12-31
END

# Prints all that a command prints, and then its exit code.
outcome() { "$@" 2>&1 && echo 'exit 0' || echo "exit $?"; }

# Takes what the message has to say about the cause.
check_every_command() {
  for command in --help 'date decided ann 4' 'date undecided ann 5' 'date undecided ivy 95679' \
    'due decided --first 2027-03-31' 'record decided --from 2027-01-06' 'date missing ann 1'; do
    outcome "$PROGRAM" $command > expected
    outcome ./main $command | diff expected -
  done

  for command in 'date decided ann 3' 'date undecided ann 6' 'compare decided --from 2027-01-06' \
    'plan decided --from 2027-01-06' 'dates decided --from 2027-01-06' \
    'record undecided --from 2027-01-06' 'due decided --first 2026-12-30'; do
    outcome ./main $command > got
    if ! grep -q "^monthly-dates: ann: the old module failed: $1" got || ! grep -qx 'exit 3' got; then
      echo "$command: expected exit 3 for $1, but got: $(cat got)"
      exit 1
    fi
  done
}

check_with_first_line() {
  { echo "$1"; cat original.py; } > "$module"
  check_every_command "$2"
}

check_every_command "ModuleNotFoundError: No module named 'recurring'"
check_with_first_line 'import a_missing_package' "ModuleNotFoundError: .*a_missing_package"
check_with_first_line 'def (' SyntaxError
check_with_first_line 'open("a_missing_file")' '.*a_missing_file'
check_with_first_line 'raise SystemExit("needs a newer Python")' '.*needs a newer Python'
