#!/bin/sh
# Runs the built program, $PROGRAM, on many schedules and on the longest one that the calendar holds.
set -eu

header=id,first_month,every_months,day,frozen

# Checks that each id's numbers run 1, 2, 3 and so on, with rising dates, and prints how many ids
# there are.
count_unbroken() {
  awk -F, 'NR > 1 {
    if ($1 != id) { id = $1; number = 0; date = ""; ids++ }
    if ($2 != ++number || $3 <= date) { print "broken at " $0; exit }
    date = $3
  } END { print ids }' "$1"
}

awk -v header=$header 'BEGIN {
  print header
  for (i = 0; i < 5000; i++) {
    day = i % 33 == 0 ? "last-weekday" : i % 33 == 32 ? "last-friday" : i % 33
    printf "c%d,%d-%02d,%d,%s,%s\n", i, 2000 + i % 29, 1 + i % 12, 1 + i % 7, day, i % 10 ? "no" : "yes"
  }
}' > many

"$PROGRAM" plan many --from 2027-01-06 > plan
test "$(grep -c ,switch, plan)" = 4500
test "$(grep -c ,frozen, plan)" = 500
"$PROGRAM" dates many --from 2027-01-06 > dates
test "$(count_unbroken dates)" = 5000

# Once the plan is recorded, a run two years later that ends in the same month lists the same dates.
cut -d, -f6 plan | paste -d, many - > agreed
test "$("$PROGRAM" plan agreed --from 2029-01-30 | grep -c ,recorded,)" = 4500
"$PROGRAM" dates agreed --from 2029-01-30 --years 3 | cmp - dates

# record makes that same file, and has nothing to add to it later.
"$PROGRAM" record many --from 2027-01-06 | cmp - agreed
"$PROGRAM" record agreed --from 2029-01-30 | cmp - agreed

# Three runs of due list the rows of dates, by date and then by place in the file.
for days in '0001-01-01 2027-01-05' '2027-01-06 2027-03-29' '2027-03-30 2031-12-31'; do
  "$PROGRAM" due agreed --first "${days% *}" --last "${days#* }" | tail -n +2
done | cut -d, -f1-4 > due
awk -F, -v OFS=, 'NR > 1 && $3 <= "2031-12-31" { print $3, $1, $2, $4 }' dates |
  LC_ALL=C sort -s -t, -k1,1 | cmp - due

# With an end for most customers, plan is the same, and the lists lose just the later dates.
awk 'NR == 1 { print $0 ",ends_on"; next } NR % 4 == 0 { print $0 ","; next }
  { printf "%s,%d-%02d-%02d\n", $0, 2020 + NR % 13, 1 + NR % 11, 1 + NR % 28 }' agreed > ended
"$PROGRAM" plan agreed --from 2027-01-06 > plan
"$PROGRAM" plan ended --from 2027-01-06 | cmp - plan
"$PROGRAM" record ended --from 2027-01-06 | cmp - ended

# Prints the rows of a file that aren't after their customer's end, given the id's and date's columns.
until_end() {
  awk -F, -v id="$2" -v date="$3" 'NR == FNR { end[$1] = $7; next } end[$id] == "" || $date <= end[$id]' ended "$1"
}

until_end dates 1 3 > expected
"$PROGRAM" dates ended --from 2027-01-06 | cmp - expected
until_end due 2 1 > expected
"$PROGRAM" due ended --first 0001-01-01 --last 2031-12-31 | tail -n +2 | cut -d, -f1-4 | cmp - expected

# With no switches recorded, those ends leave the same occurrences as if everyone were frozen.
cut -d, -f1-5,7 ended > leaving
sed s/,no,/,yes,/ leaving > frozen
"$PROGRAM" dates frozen --from 2027-01-06 | cut -d, -f1,2 > expected
"$PROGRAM" dates leaving --from 2027-01-06 | cut -d, -f1,2 | cmp - expected

# Asking the old module for each of these customers' dates until 9999 would take several minutes.
sed '1s/$/,ends_on/; 2,$s/$/,9999-12-31/' many > endless
"$PROGRAM" dates endless --from 2027-01-06 | cmp - dates

# Stepping through each of these from its first occurrence would take about an hour.
awk -v header=$header 'BEGIN {
  print header ",switch_at"
  for (i = 0; i < 20000; i++) printf "c%d,0001-01,1,31,no,119988\n", i
}' > ancient
test "$("$PROGRAM" due ancient --first 9999-12-31 | grep -c ,119988,schedule,)" = 20000

printf '%s\nann,0001-01,1,31,no\ncy,0001-01,1,31,yes\n' $header > longest
"$PROGRAM" dates longest --from 5000-12-01 --years 4999 > dates
test "$(count_unbroken dates)" = 2
grep -qx ann,119988,9999-12-31,schedule dates
test "$("$PROGRAM" compare longest --from 5000-12-01 --years 4999 | tail -n 1)" = cy,119988,9999-12-28,9999-12-31,3
test "$("$PROGRAM" date longest cy 119988)" = 9999-12-28
"$PROGRAM" record longest --from 5000-12-01 > agreed
"$PROGRAM" due agreed --first 0001-01-01 --last 9999-12-31 > due
test "$(grep -c ,ann, due)" = 119988
test "$(grep -c ,cy, due)" = 119988

printf '%s,switch_at\nann,0001-01,1,31,no,119988\n' $header > latest
"$PROGRAM" plan latest --from 0001-01-01 | grep -q '^ann,recorded,61,.*,119988,9999-11-29,9999-12-31$'
test "$("$PROGRAM" date latest ann 119987)" = 9999-11-29
test "$("$PROGRAM" date latest ann 119988)" = 9999-12-31

printf '%s,ends_on\nann,0001-01,1,31,no,9999-11-29\n' $header > split
"$PROGRAM" plan split --from 0001-01-01 | grep -q '^ann,switch,61,.*,119988,9999-11-29,9999-12-31$'
test "$("$PROGRAM" date split ann 119987)" = 9999-11-29
