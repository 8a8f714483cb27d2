# Notes

## Open questions
None.

## Rules that must always hold
1. My date comes from my original schedule. A short month or a weekend never shifts a later one.
2. I'm never due on a weekend, and I'm moved off it just as I was before.
3. Across the changeover, each of my occurrence numbers appears exactly once, until any end, and the dates stay in order.
4. A proposed switch never gives a second date to an occurrence that I've already had, and never moves one that I'm waiting for into the past. A recorded switch is the owner's word, and is taken as given.
5. If my schedule is frozen, I keep my old dates.
6. Every customer's line in the file is read as a schedule, or the file is refused.
7. Once my switch is recorded, each of my occurrences has one date, the same in `date`, `dates` and `due`, whatever days they're asked about.
8. Recording the switch that `plan` proposes changes nothing that `dates` prints for that `--from`.
9. However a stretch of days is cut into runs of `due` on one file, each of my occurrences in it is listed exactly once, on the day that `date` gives.
10. `record` loses no customer, and changes nothing but empty or missing `switch_at` cells.
11. Running `record` on its own output, with that `--from` or a later one, changes nothing.
12. If `record` or `due` refuses, or the old module fails, it prints nothing on standard output.
13. `date`, `dates` and `due` never give me a date after my `ends_on`, even as a `next_date`.
14. If my schedule is frozen or has a recorded switch, entering an end neither changes nor removes any date on or before that day.
15. If my schedule has no end, my answers are the same as in a file with no `ends_on` column.
16. A proposed switch leaves me exactly the occurrence numbers that my old dates would have given me by my end.
17. With no switch recorded, `date` and `dates` agree on which of my occurrences come after my end.
18. A row is skipped only if all of its cells are empty.

## Other rules
- With no recorded switch, `date` gives the new date unless the schedule is frozen or the occurrence is split.
- An end is compared with the date that the command would give, after any weekend move.
- To find a split occurrence, the old module is asked only about one in the end's own month, and not if the end is that month's last day. If that old date were ever outside its month, `plan`, `record` and `dates` would stop with 3, to keep rule 16. Today's module never gives one.
- `date` names `ends_on` for any occurrence after the end, even one that's after the year 9999.
- A proposed switch is the one that moves least, even if the schedule drifts for another year meanwhile. Only a split occurrence puts it off further.
- Ids are compared exactly and printed unchanged. Those that differ in case, in how an accent is encoded or in a blank inside them are different customers.
- The old module steps from the previous date as it was before its weekend move.
- A weekend goes to the Monday after, or to the Friday before at a month's end.
- A last weekday is either the last day from Monday to Friday or the last named day. The old module knows neither, and repeats the first date's day of the month.
- An occurrence on the `--from` day itself hasn't happened yet.
- A report, and the year that's searched for a switch, run to the end of their last month. Both always reach the first occurrence after `--from`'s month, however far off that is.
- `--years` never changes the proposed switch.
- A schedule with no safe switch has the action `no_safe_switch` and keeps its old dates. That isn't an error.
- `due` refuses any schedule that's neither frozen nor has a recorded switch, even one that has ended or has no safe switch.
- If the old module ever gives an occurrence before a recorded switch a date on or after the switch's new one, the command stops with 3, to keep rule 3. Today's module never does.
- `due` asks the old module only about a schedule that has an old date in one of the months that it lists, up to the month of that schedule's end. If an old date were ever outside its own month, `due` would stop with 3, to keep rule 9. Today's module never gives one.
- `compare`, `plan` and `dates` ask the old module about every schedule. `date` asks it only for an old date that it would give, even one that's then refused as after the end, or to find whether the occurrence is split.
- `record` asks the old module only about a schedule that isn't frozen and has no recorded switch.
- `record` adds a missing `switch_at` column even if nobody gets a switch. It adds that cell to an empty row too, but not to a blank line.
- `compare` and `plan` show a frozen schedule's differences too, to say what unfreezing would change.
- The old module starts from the schedule's first due day, so a 31st that begins in April has already slipped to the 30th.
- `last-saturday` and `last-sunday` move off the weekend like any other date.
- Every column and cell of the schedule file is required, apart from `switch_at` and `ends_on`. Other columns are ignored. One bad row refuses the whole file.
- No heading but an empty one may appear twice. Ignored headings that differ in the spaces or tabs around them, such as `note` and ` note`, are accepted together, but no customer's row is read with two of a column that's used.
- A cell of only spaces or tabs, in quotes or not, is empty. A row of those is skipped if it has one for each heading, and is otherwise refused. A line of only spaces and tabs is a blank line, and is skipped even before the headings.
- A heading that's nearly `switch_at` or `ends_on` refuses the file, even if the real column is there too. Only a line break, or a heading row that isn't CSV, is reported ahead of it.
- Spaces and tabs around a cell are ignored, except outside a quoted cell's quotes, where they're refused.
- An id that begins or ends with any other blank character, such as a no-break space or a zero-width space, is refused.
- A CR with no LF after it counts as a line break in its cell, and so does a line that ends inside a quote that's never closed. The first one that's found is reported ahead of any other mistake in the file. A quote that's left open isn't found if a misplaced quote comes before it on its line, and the file is refused all the same.
- `frozen` is yes or no, and also takes y/n, true/false, t/f, on/off and 1/0, in any case.
- `every_months` and `switch_at` may be written as a spreadsheet writes a whole number, such as 4.0. But `ends_on` is only YYYY-MM-DD, and is refused with a time after it, even midnight.
- Dates run from the year 1 to the year 9999. A `--from` before the year 1 is refused, and so is one that `--years` takes past 9999. For `record`, that's any day in 9999.
- If an option is given twice, the last one counts.
- Two exit codes are the runtime's: 2 if the folder main.foreign is missing, and 101 if the text of `--help` can't be written.
