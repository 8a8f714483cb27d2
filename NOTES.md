# Notes

## Open questions
- **Does a weekend make the old module drift too?** SPEC.md says that the 31st slips to the 28th "and stays there". That's only true if the old module steps from the previous date as it was before the weekend move, so it does. The changeover doesn't depend on this, and takes any old dates that are in order.
- **Which way does a date move off a weekend?** SPEC.md doesn't say. It goes to the Monday after, unless that's in the next month, and then to the Friday before. So no month loses its occurrence to the next.
- **What is a "last weekday"?** It may be the last day from Monday to Friday, or the last Friday (or other named day) of the month. Both are offered. The old module knows neither, and repeats the first date's day of the month.

## Rules that must always hold
1. My date comes from my original schedule. A short month or a weekend never shifts a later one.
2. I'm never due on a weekend, and I'm moved off it just as I was before.
3. Across the changeover, each of my occurrence numbers appears exactly once, and the dates stay in order.
4. The changeover never gives a second date to an occurrence that I've already had, and never moves one that I'm waiting for into the past.
5. If my schedule is frozen, I keep my old dates.

## Other rules
- `date` knows nothing of the changeover. Unless the schedule is frozen it gives the new date, even for an occurrence that was served on its old one. `dates` has what was served.
- An occurrence on the `--from` day itself hasn't happened yet.
- A report, and the year that's searched for a switch, run to the end of their last month. Both always reach the first occurrence after `--from`'s month, however far off that is.
- `--years` never changes the proposed switch.
- A schedule with no safe switch has the action `no_safe_switch` and keeps its old dates. That isn't an error.
- `compare` and `plan` show a frozen schedule's differences too, to say what unfreezing would change.
- The old module starts from the schedule's first due day, so a 31st that begins in April has already slipped to the 30th.
- `last-saturday` and `last-sunday` move off the weekend like any other date.
- Every column and cell of the schedule file is required. Other columns are ignored, but no heading may appear twice. One bad row refuses the whole file, and an empty row is skipped.
- Spaces and tabs around a cell are ignored, except outside a quoted cell's quotes, where they're refused.
- `frozen` is yes or no, and also takes y/n, true/false, t/f, on/off and 1/0, in any case.
- Ids are case-sensitive, and are printed unchanged, with no guard against a spreadsheet reading one as a formula.
- An id that begins or ends with any other blank character, such as a no-break space, a zero-width space or a line break, is refused.
- Dates run from the year 1 to the year 9999. A `--from` before the year 1 is refused, and so is one that `--years` takes past 9999.
