#!/bin/sh
# Runs the built program, $PROGRAM, on many schedules and on the longest one that the calendar holds.
set -eu

header=id,first_month,every_months,day,frozen

# Checks that each id's numbers run 1, 2, 3 and so on, with rising dates, and prints how many ids
# there are.
count_unbroken() {
  awk -F, 'NR > 1 {
    if ($1 != id) { id = $1; number = 0; date = ""; ids++ }
    if ($2 != ++number || $3 <= date) { print "broken at " $0; exit }
    date = $3
  } END { print ids }' "$1"
}

awk -v header=$header 'BEGIN {
  print header
  for (i = 0; i < 5000; i++) {
    day = i % 33 == 0 ? "last-weekday" : i % 33 == 32 ? "last-friday" : i % 33
    printf "c%d,%d-%02d,%d,%s,%s\n", i, 2000 + i % 29, 1 + i % 12, 1 + i % 7, day, i % 10 ? "no" : "yes"
  }
}' > many

"$PROGRAM" plan many --from 2027-01-06 > plan
test "$(grep -c ,switch, plan)" = 4500
test "$(grep -c ,frozen, plan)" = 500
"$PROGRAM" dates many --from 2027-01-06 > dates
test "$(count_unbroken dates)" = 5000

printf '%s\nann,0001-01,1,31,no\ncy,0001-01,1,31,yes\n' $header > longest
"$PROGRAM" dates longest --from 5000-12-01 --years 4999 > dates
test "$(count_unbroken dates)" = 2
grep -qx ann,119988,9999-12-31,schedule dates
test "$("$PROGRAM" compare longest --from 5000-12-01 --years 4999 | tail -n 1)" = cy,119988,9999-12-28,9999-12-31,3
test "$("$PROGRAM" date longest cy 119988)" = 9999-12-28
