# Monthly Dates Without Drift

The old calculator, [legacy/recurring.py](legacy/recurring.py), finds each date from the previous one, so a service that's due on the 31st slips to the 28th after February and stays there. This command calculates each date directly from the original schedule. It also calls the old module, compares years of dates, and proposes where each schedule can switch over without skipping or doubling an occurrence.

## Running it
Build it with `stet build`, which needs Python 3.11 or later and a C compiler. That writes tmp/main, and the folder tmp/main.foreign that has to stay beside it.

Put the schedules in a CSV file, such as schedules.csv:

    id,first_month,every_months,day,frozen
    ann,2026-10,1,31,no
    bo,2026-04,3,last-friday,no
    cy,2026-10,1,31,yes

`day` is 1 to 31, `last-weekday` (the last day from Monday to Friday), or `last-monday` to `last-sunday`. A month that's too short uses its last day. A date on a weekend moves to Monday, or back to Friday if Monday is in the next month. A `frozen` schedule keeps its old dates.

**One occurrence,** counting from 1:

    $ tmp/main date schedules.csv ann 6
    2027-03-31

**Old dates beside new ones.** `--from` is the first day that the changeover may affect. Reports run from each schedule's first occurrence until five years after that day, or `--years N`.

    $ tmp/main compare schedules.csv --from 2027-01-06 | head -4
    id,number,old_date,new_date,shift_days
    ann,1,2026-10-30,2026-10-30,0
    ann,2,2026-11-30,2026-11-30,0
    ann,3,2026-12-30,2026-12-31,1

**Where to switch.** Occurrence `switch_at` is the first to have its new date. Neither of its dates is before `--from`, and its new date follows the previous old one. Of those in the first year, it's the one that moves least, and then the earliest.

    $ tmp/main plan schedules.csv --from 2027-01-06
    id,action,compared,differing,max_shift_days,switch_at,last_old_date,first_new_date
    ann,switch,64,50,3,4,2026-12-30,2027-01-29
    bo,switch,24,23,7,4,2026-10-26,2027-01-29
    cy,frozen,64,50,3,,,

**The dates that customers get** under that plan. Nothing is saved, so once you've chosen a `--from`, keep using it.

    $ tmp/main dates schedules.csv --from 2027-01-06 | head -7
    id,number,date,source
    ann,1,2026-10-30,old_module
    ann,2,2026-11-30,old_module
    ann,3,2026-12-30,old_module
    ann,4,2027-01-29,schedule
    ann,5,2027-02-26,schedule
    ann,6,2027-03-31,schedule

It exits with 2 for a mistake in the command line or the file, before it prints any report. It exits with 3 if the old module fails or output is lost, and the report is then incomplete.

## How sure it is
**Proved,** for every schedule and any old dates that pass the check below:
- A new date is the schedule's due day in that occurrence's own month, moved off a weekend as described above. No earlier occurrence affects it.
- In the list that `dates` prints from, each number from 1 on appears exactly once, and the dates rise. Those before the switch are the old ones, and the rest are the new ones.
- In that list, an occurrence whose old date is before `--from` keeps it, and no other is moved to before `--from`.
- In that list, a frozen schedule has only its old dates.
- A schedule that isn't frozen switches if any of the occurrences that are searched is safe.

**Checked on every call:** the old module gives as many dates as it was asked for, in rising order, and no two schedules share an id.

**Only tested:** the Python and what it's asked for, that both sides move a weekend alike, how far a report or the search for a switch runs, the measure of which date moves least, a frozen schedule's answer from `date`, the figures in `compare` and `plan`, and reading and printing CSV.
