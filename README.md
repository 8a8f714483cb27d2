# Monthly Dates Without Drift

This command tells you which customers are due on which day, for a service that repeats every month or every few months.

It replaces an old calculator, [legacy/recurring.py](legacy/recurring.py), which is called the *old module* here. That finds each date from the previous one, so a service that's due on the 31st slips to the 28th after February and stays there. This command calculates each date directly from the original schedule. So every occurrence has an *old date* and a *new date*, and the command finds where each customer can *switch* from one to the other without skipping or doubling an occurrence.

The rules for new dates, switches and ends are proved, though some assume that the old module keeps each date in its own month. Reading the file, printing the answers and the old module itself are only tested. [How sure it is](#how-sure-it-is) gives the details.

## The routine
Build the command with `stet build`, which needs Python 3.11 or later and a C compiler. That writes tmp/main, and the folder tmp/main.foreign that has to stay beside it.

Put the schedules in a [CSV file](#the-schedule-file). Here ann is due on the 31st of every month, and bo on the last Friday of every third month. cy is *frozen*, and so keeps the old dates.

    $ cat > schedules.csv <<END
    id,first_month,every_months,day,frozen
    ann,2026-10,1,31,no
    bo,2026-04,3,last-friday,no
    cy,2026-10,1,31,yes
    END

**First, run `plan` to see where each customer would switch.** `--from` is the first day that hasn't been served, so if today's customers have been, give tomorrow.

    $ tmp/main plan schedules.csv --from 2027-01-06
    id,action,compared,differing,max_shift_days,switch_at,last_old_date,first_new_date
    ann,switch,64,50,3,4,2026-12-30,2027-01-29
    bo,switch,24,23,7,4,2026-10-26,2027-01-29
    cy,frozen,64,50,3,,,

This says that ann's 4th occurrence, on January 29, would be her first with a new date. Her last with an old date is on December 30.

**Then run `record` with the same `--from`.** It makes a wrong `--from` permanent, so read `plan` first. It prints your file with those switches filled in. Save that under another name, and let it replace your file if the command succeeded.

    $ tmp/main record schedules.csv --from 2027-01-06 > new.csv && mv new.csv schedules.csv
    $ cat schedules.csv
    id,first_month,every_months,day,frozen,switch_at
    ann,2026-10,1,31,no,4
    bo,2026-04,3,last-friday,no,4
    cy,2026-10,1,31,yes,

**Never send the output straight onto its own file.** `record schedules.csv … > schedules.csv` empties that file, because the shell does so before the program can read it. The program itself never writes the file.

**From then on, run `due` each day to see who is due.** Give it that day as `--first`, or add `--last` for a stretch of days with both ends included.

    $ tmp/main due schedules.csv --first 2027-01-25 --last 2027-01-31
    date,id,number,source,next_date
    2027-01-29,ann,4,schedule,2027-02-26
    2027-01-29,bo,4,schedule,2027-04-30
    2027-01-29,cy,4,old_module,2027-02-26

## Keeping the file up to date
- **Give a new customer a `switch_at` of 1,** or they may get old dates. If you add someone whom the old module has been serving, leave that cell empty and run `plan` and `record` again.
- **When a customer cancels, keep their row** and [give it an end](#ending-a-schedule).
- **Editing a row's day or interval rewrites its history.** End the row, and add one under a new id.
- **Entering or changing a switch that has already passed rewrites history too.** The program can't know when a number was written, so it takes it as given. It may then show past occurrences on days when they weren't served, and skip or double one that's near. Removing a switch can do the same. So record each switch before it comes, and leave it alone afterward.
- **An edit that's made while `record … && mv` runs can be lost.**
- **Some damage can pass unnoticed.** A file that's cut short may be read as a whole one, and a row that's added to a line with no ending may be read as part of that line.

## The schedule file
The file has a row of headings, and then a row for each schedule. The columns may be in any order.

| Column | What it holds |
|-|-|
| `id` | This names the customer. No two rows may have the same one. |
| `first_month` | This is the month of the first occurrence, as YYYY-MM. |
| `every_months` | This is how many months apart the occurrences are, and is at least 1. |
| `day` | This is 1 to 31, `last-weekday` (the last day from Monday to Friday), or `last-monday` to `last-sunday`. |
| `frozen` | This is yes or no. A frozen schedule keeps its old dates. |
| `switch_at` | This is the number of the first occurrence that has its new date, counting from 1. An empty cell records no switch. |
| `ends_on` | This is the customer's last day, as YYYY-MM-DD. An empty cell means no end. |

The last two columns are optional. The others are required, and can't have an empty cell. Any further column is ignored.

A month that's too short for the day uses its last day. Any date on a weekend, even a last Saturday or Sunday, moves to Monday, or back to Friday if Monday is in the next month.

Spaces and tabs around a heading or a cell are ignored. Blank lines and rows of empty cells are skipped, even if they have spaces or tabs in them.

One mistake refuses the whole file. Besides a cell that doesn't fit the table above, these are mistakes:
- A `switch_at` names an occurrence after the year 9999, or belongs to a frozen schedule, since freezing it would undo its switch.
- An `ends_on` is anything but a day in the years 1 to 9999.
- An id begins or ends with a blank character other than a space or a tab, such as a no-break space or a zero-width space.
- A cell has a line break in it, even if it's a heading or a real note of several lines in a column that's otherwise ignored. Such a cell can't be told from two stray quotes, such as ditto marks, with customers between them.
- A heading is nearly `switch_at` or `ends_on`, as `Switch At` and `Ends On` are. That's any other heading that reads `switchat` or `endson` once A to Z are lowered and everything but a to z and 0 to 9 is dropped. The message shows an unseen character by its code, as in `ends_on<U+00A0>`.

**A typo such as `end_on` isn't caught,** so that column is ignored, and the ends or switches in it too.

Ids are compared exactly, so **an id that ends in a direction mark or a soft hyphen is another customer,** though it looks the same. They're printed unchanged, so a spreadsheet that opens a report may take one, such as `=1+1`, for a formula.

## The commands
The examples in this section use schedules.csv as [the routine](#the-routine) left it, with its switches recorded.

In `due`, `dates` and `date`, the occurrences before a recorded switch have their old dates and the rest have their new ones, whatever days you ask about.

`plan`, `compare` and `dates` are the *reports*. They run from each schedule's first occurrence until five years after `--from`, or as many as you give by `--years`.

### plan
`plan` proposes a switch for each schedule that isn't frozen and has none recorded. It has to be a *safe* one: neither of that occurrence's dates is before `--from`, and its new date follows the previous old one. Of those in the first year, `plan` takes the one that moves least, and then the earliest. An [end](#ending-a-schedule) can make it later.

The action is `switch` for a proposed switch, `recorded` for one that's in the file, and `frozen` for a frozen schedule. A schedule with no safe switch has the action `no_safe_switch` and keeps its old dates, which isn't an error. The dates on either side of a switch are shown even if they're past the report's end.

    $ tmp/main plan schedules.csv --from 2027-03-30
    id,action,compared,differing,max_shift_days,switch_at,last_old_date,first_new_date
    ann,recorded,66,51,3,4,2026-12-30,2027-01-29
    bo,recorded,24,23,7,4,2026-10-26,2027-01-29
    cy,frozen,66,51,3,,,

The three figures sum up the rows of `compare`. They say how many occurrences were compared, how many of those have two different dates, and the most days by which one moves.

### record
`record` fills in only empty `switch_at` cells, and adds that column last if it's missing. All else comes out byte for byte. Frozen schedules get no switch, and nor do those with no safe one. You can also enter a number by hand, such as an earlier one.

### due
`due` lists by date, and then by place in the file. `source` is `old_module` for an old date and `schedule` for a new one. `next_date` is that customer's following date, and is empty if that's after their end or the year 9999.

It never proposes a switch, so it refuses a file in which any schedule is neither frozen nor has one recorded, even one that has ended or has no safe switch. It doesn't consult the old module for a schedule whose switch has its new date on or before `--first`. It holds the whole list in memory, which takes about 150 MB for a million rows.

### compare
`compare` sets the old dates beside the new ones. It does so for a frozen schedule too, to show what unfreezing would change. Recording a switch changes neither its rows nor the three figures in `plan`.

    $ tmp/main compare schedules.csv --from 2027-01-06 | head -4
    id,number,old_date,new_date,shift_days
    ann,1,2026-10-30,2026-10-30,0
    ann,2,2026-11-30,2026-11-30,0
    ann,3,2026-12-30,2026-12-31,1

### dates
`dates` lists the dates that customers get under the plan. Until a switch is recorded, each run proposes it afresh, and a different `--from` can skip or double an occurrence.

    $ tmp/main dates schedules.csv --from 2027-03-30 | head -7
    id,number,date,source
    ann,1,2026-10-30,old_module
    ann,2,2026-11-30,old_module
    ann,3,2026-12-30,old_module
    ann,4,2027-01-29,schedule
    ann,5,2027-02-26,schedule
    ann,6,2027-03-31,schedule

### date
`date` prints the date of one occurrence, counting from 1. That's its old date if the schedule is frozen or it comes before a recorded switch, and otherwise its new date. A switch that's only proposed doesn't count, but until one is recorded, an occurrence that's [split by an end](#ending-a-schedule) has its old date.

    $ tmp/main date schedules.csv ann 3
    2026-12-30
    $ tmp/main date schedules.csv ann 6
    2027-03-31

## Ending a schedule
Put the customer's last day in the column `ends_on`. The examples in this section use a second file, ending.csv, in which ann and cy are leaving.

    $ cat > ending.csv <<END
    id,first_month,every_months,day,frozen,switch_at,ends_on
    ann,2026-10,1,31,no,4,2027-03-31
    bo,2026-04,3,last-friday,no,4,
    cy,2026-10,1,31,yes,,2027-02-28
    END

They have no occurrence after that day, and one on the day itself still counts. What matters is the date that they get, after any weekend move. An end before the first occurrence leaves none. `dates` and `due` leave out the later occurrences, and `date` refuses them.

    $ tmp/main due ending.csv --first 2027-02-01 --last 2027-04-30
    date,id,number,source,next_date
    2027-02-26,ann,5,schedule,2027-03-31
    2027-02-26,cy,5,old_module,
    2027-03-31,ann,6,schedule,
    2027-04-30,bo,5,schedule,2027-07-30
    $ tmp/main date ending.csv ann 7
    monthly-dates: ann: occurrence 7 is after ends_on, which is 2027-03-31

If the schedule is frozen or has a recorded switch, its dates up to the end stay as they were. `compare` and the three figures in `plan` ignore the end, and a schedule still gets a switch, even one that falls after its end. `record` leaves the `ends_on` cells as they're written, and never adds that column.

An occurrence is *split* if just one of its two dates is after the end. It has to keep its old date, or the changeover would skip or add it. So where the switch would come at or before a split occurrence, `plan`, `record` and `dates` put it right after that one, even beyond the first year or the report. If that's after 9999, there's no safe switch. For example, ann's 6th has the old date March 29 and the new date March 31. If she had the end 2027-03-30 and no switch yet, `plan --from 2027-01-06` would propose 7 in place of 4. Until a switch is recorded, `date` also gives a split occurrence its old date, or refuses it if that's after the end.

**An end that's entered later doesn't move a recorded switch,** so that customer can still lose or gain a last occurrence. With the switch 4 recorded and then the end 2027-03-30, ann gets nothing in March.

To find a split occurrence, the old module has to step through every date until the end. That's never needed for an end on a month's last day, so 9999-12-31 costs nothing. But 9999-12-30 takes about a fifth of a second for each monthly customer who has no switch yet.

## Exit codes
The command exits with 2 for a mistake in the command line or the file, before it prints any report. It exits with 3 if the old module fails or a result can't be written, and the output is then incomplete. `record` and `due` work out their whole answer first, so they print nothing if the old module fails. An old module that's gone or can't be loaded fails in that way too, but only for a command that needs an old date. If the reader of its output goes away, as with `| head`, it ends quietly with 141.

## How sure it is
### Proved
These rules are proved for every schedule, with two gaps that are [only tested](#only-tested):
- The proofs begin once the command line and the file's rows have been read. For `compare`, `plan`, `dates` and `due`, they end with the rows that are worked out. That the command then prints just those rows isn't proved.
- The proofs don't see into the old module. A rule marked † assumes that it keeps each date in its own month, and gives the same dates each time, even when it's asked for more.

**Old and new dates**
- A new date is the schedule's due day in that occurrence's own month, moved off a weekend as described above. No earlier occurrence affects it.
- The old dates are the old module's own answer for that schedule, unchanged.
- `date` gives the old date if the schedule is frozen or the occurrence comes before a recorded switch, or if it's split and no switch is recorded. Otherwise it gives the new one. † It answers for the id and the number that were asked for.
- Once a switch is recorded, an occurrence has the same date in `date`, `dates` and `due`, whatever days you ask about. †

**`compare`, `plan` and `dates`**
- No row that was read from the file is dropped. A report that finishes has covered each schedule once, in the file's order.
- A report runs from the first occurrence to the last month of your `--from` and `--years`. It always reaches the first occurrence after `--from`'s month, if there's one by 9999.
- In `dates`, each number from 1 on appears exactly once, until any end, and the dates rise. They're the old ones before the switch, and the new ones from it on. A frozen schedule has only old ones.
- A row of `compare` has that occurrence's two dates and the days between them, and `plan`'s figures sum up those rows. †
- `plan` shows the same switch as `dates`, with the dates that the customer would get on either side of it if they had no end. That's so even for a switch that's beyond the report. †

**Proposed switches**
- For a schedule that isn't frozen and has no switch recorded, a proposed switch is safe: it moves no date that's before `--from`, moves none to before `--from`, and keeps the dates in order. For one that's beyond the report, that assumes †.
- It's the safe one in the first year that moves by the fewest days, and the earliest of those, or else the one right after a split occurrence, if that's later. If that year has a safe one, a switch is proposed, unless the last occurrence by 9999 is split. That the split occurrence is found assumes †.
- It leaves the customer just the occurrences that their old dates would have given them by their end. †
- Such a schedule has a safe switch if any occurrence is left after both `--from`'s month and any split occurrence. A schedule that has none doesn't get one from a later `--from`. †
- `--years` doesn't change the switch, and recording it doesn't change `dates` for that `--from`. †

**`record` and `due`**
- `record` keeps every schedule, in order and unchanged, except that one that isn't frozen and has no switch may gain one.
- `due` lists an occurrence once if its date is within your days and isn't after the end, and otherwise not at all. So it doesn't matter how you cut the days into runs. †
- `next_date` is the date of the following occurrence, and is empty only if that's after the end or the year 9999. †
- `due` covers every schedule, and lists by date and then by place in the file.
- `due` refuses a file with a schedule that's neither frozen nor has a recorded switch. It doesn't call the old module for one whose switch has come by `--first`.
- If `record` or `due` fails, it has printed nothing, unless the printing itself failed.

**Ends**
- `date`, `dates` and `due` give no date after a schedule's end, even as a `next_date`.
- For a schedule that's frozen or has a recorded switch, an end neither changes nor removes a date on or before that day. One part of this is only tested: that `date` never refuses such a date. †
- With no switch recorded, the date that `date` finds is after the end just when the old one is, as it is in `dates`. †

It's also proved that the program's own Stet code never reads outside a list, and that its arithmetic doesn't overflow.

### Checked on every call
The program checks these as it runs, and stops if one doesn't hold.
- No two schedules share an id, and no id begins or ends with a blank character.
- A `switch_at` is an occurrence by 9999, of a schedule that isn't frozen.
- The old module gives as many dates as it was asked for, in rising order. Any that's used before a recorded switch is earlier than the switch's new date. In `due`, each is in its own month, and so is the one that's looked at for a split occurrence before a switch is proposed.
- What `record` is about to print is read back, and has to hold just the schedules and switches that it meant to write.

### Only tested
Tests check these, but no proof covers them.
- The old module drifts as it always has, does what † assumes, and moves a weekend as the new dates do. So it's only tested that an *old* date is never on a weekend.
- A command that needs no old date works when the old module can't be loaded, and any other exits with 3.
- The command line and the file are read correctly, and what was read is passed on. That includes which day `last-friday` stands for, and which day an `ends_on` cell names.
- A line break in a cell is found, so that every customer's line is read as a schedule or the file is refused.
- A row is skipped only if all of its cells are empty.
- A heading that's nearly `switch_at` or `ends_on` is found.
- Entering an end changes nothing that `compare` prints, nor anything in `plan` but a proposed switch.
- `record` fills in each of `plan`'s switches and keeps every other byte. So it's only tested that `dates` prints the same from its output, and that a second `record` changes nothing.
- `due` takes no longer for a schedule that began long ago, once its switch has come.
- Each command prints all of its own rows and no others, as CSV, and gives the right exit code. So it's only tested that `dates` prints the rows that stop at the end.

The tests compare the real Python, and the rows that `compare`, `plan`, `dates`, `record` and `due` print, with a slow, plain model in [src/model.tests](src/model.tests). The tests of each command are in [src/commands](src/commands), and the scripts in [test](test) run the built program.
