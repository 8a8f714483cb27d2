# Notes

## Open questions
None.

## Rules that must always hold
1. My date comes from my original schedule. A short month or a weekend never shifts a later one.
2. I'm never due on a weekend, and I'm moved off it just as the old module moves me.
3. Across the changeover, each of my occurrence numbers appears exactly once, until any end, and the dates stay in order.
4. A proposed switch never gives a second date to an occurrence that I've already had, and never moves one that I'm waiting for into the past. A recorded switch is the owner's word, and is taken as given.
5. If my schedule is frozen, I keep my old dates.
6. Every customer's line in the file is read as a schedule, or the file is refused. A row is skipped only if all of its cells are empty.
7. Once my switch is recorded, each of my occurrences has one date, the same in `date`, `dates` and `due`, whatever days they're asked about.
8. However a stretch of days is cut into runs of `due` on one file, each of my occurrences in it is listed exactly once, on the day that `date` gives.
9. `record` loses no customer, and changes nothing but empty or missing `switch_at` cells. Its output gives the same `dates` for that `--from`, and running it on that output, with that `--from` or a later one, changes nothing.
10. If `record` or `due` refuses, or the old module fails, it prints nothing on standard output.
11. `date`, `dates` and `due` never give me a date after my `ends_on`, even as a `next_date`. If my schedule is frozen or has a recorded switch, entering an end neither changes nor removes any date on or before that day.
12. With no switch recorded, `date` and the proposed switch both leave me exactly the occurrence numbers that my old dates would have given me by my end.

## Other rules
### The old module
- It starts from the schedule's first due day, and steps from the previous date as it was before its weekend move. So a 31st that begins in April has already slipped to the 30th, and a last weekday of any kind just repeats the first date's day of the month.
- `compare`, `plan` and `dates` ask it about every schedule, and `record` only about one that isn't frozen and has no recorded switch. `due` asks only about one that has an old date in a month that it lists, up to the month of that schedule's end. `date` asks only for an old date that it would give, even one that's then refused as after the end, or to find whether the occurrence is split. Only an occurrence in the end's own month can be.
- A command stops with 3 if one of README.md's checks on the old dates fails, to keep rules 3, 8 and 12. `date` doesn't check that an old date is in its own month. Today's module passes every check.

### The commands
- The year that's searched for a switch runs to the end of its last month, and always reaches the first occurrence after `--from`'s month, however far off that is.
- `date` names `ends_on` for any occurrence after the end, even one that's after the year 9999.
- `record` adds a missing `switch_at` column even if nobody gets a switch. It adds that cell to an empty row too, but not to a blank line.
- Dates run from the year 1 to the year 9999. A `--from` before the year 1 is refused, and so is one that `--years` takes past 9999. For `record`, that's any day in 9999.
- If an option is given twice, the last one counts.
- Two exit codes are the runtime's: 2 if the folder main.foreign is missing, and 101 if the text of `--help` can't be written.

### The schedule file
- Ids that differ in case, in how an accent is encoded or in a blank inside them are different customers.
- `frozen` also takes y/n, true/false, t/f, on/off and 1/0, in any case.
- `every_months` and `switch_at` may be written as a spreadsheet writes a whole number, such as 4.0. But `ends_on` is refused with a time after it, even midnight.
- No heading but an empty one may appear twice. Ignored headings that differ in the spaces or tabs around them, such as `note` and ` note`, are accepted together, but no customer's row is read with two of a column that's used.
- A heading that's nearly `switch_at` or `ends_on` is refused even if the real column is there too.
- A cell of only spaces or tabs, in quotes or not, is empty. A row of those is refused unless it has one for each heading. A line of only spaces and tabs is a blank line, and is skipped even before the headings.
- Spaces and tabs outside a quoted cell's quotes are refused.
- A CR with no LF after it counts as a line break in its cell, and so does a line that ends inside a quote that's never closed.
- Of several mistakes, the first line break is reported first, then a heading row that isn't CSV, and then a heading that's nearly `switch_at` or `ends_on`. But a quote that's left open isn't seen as a line break if a misplaced quote comes before it on its line. The file is refused all the same.
