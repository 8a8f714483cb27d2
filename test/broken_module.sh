#!/bin/sh
# Runs a copy of the built program, $PROGRAM, whose old module can't be loaded.
set -eu

cp "$PROGRAM" main
cp -R "$PROGRAM.foreign" main.foreign
module=$(echo main.foreign/*/project/recurring.py)
mv "$module" original.py
rm -rf "$(dirname "$module")/__pycache__"

cat > in <<END
id,first_month,every_months,day,frozen,switch_at
ann,2026-10,1,31,no,4
END

{ echo 'import a_missing_package'; cat original.py; } > "$module"

./main --help > out
./main due in --first 2027-03-31 | grep -qx 2027-03-31,ann,6,schedule,2027-04-30

code=0
./main date in ann 3 2> err || code=$?
test $code = 3
grep -q 'ann: the old module failed: .*a_missing_package' err
