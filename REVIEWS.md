# Reviews

## 2027-01-07, after "Let a schedule end"
**No bug found.**

### What I tried
- All six commands against a model of my own, on 20,000 random schedules: ends within two days of an old or a new date, recorded and proposed switches, huge intervals, and both ends of the calendar. They agreed on every row. The 24 given cases pass too.
- About 100 odd cells, headings and rows, such as other ways to write a day, unseen characters, byte-order marks, CRLF, empty rows and a heading row pasted twice. Odd ids and options too.
- A file cut short, replaced during a run, reached through a link, and piped from `record` to `record` to `due`. A full disk, and Python killed midway: both exit with 3, and after the kill `record` and `due` had printed nothing.
- 16,000 columns, a 25 MB note, a million empty rows, and 100,000 customers. Time grows in step with the customers: `plan` took 11 s for 20,000, and 57 s for 100,000.

### For the owner to decide
Each of these follows the rules as they're written, but could hurt a customer. The worst is first.

1. **A heading that looks exactly like `ends_on` can be ignored without a word.** Put a no-break space after it, as pasted text may have, over the row `cy,2026-10,1,31,yes,2027-02-28`. `due --first 2027-03-29` lists cy, who has left, and exits with 0. So it does with a zero-width space, and with the typo `end_on`. With such a `switch_at` heading, `record --from 2027-03-30` adds a second column and gives `ann,2026-10,1,31,no,4` the switch 11, which moves her 6th from March 31 back to March 29. Should such headings be refused too, as ids with those blanks are?
2. **A switch can take away a leaving customer's last occurrence, or add one.** `ann,2026-10,1,31,no` ends on 2027-03-30. After `record --from 2027-01-06`, she has nothing in March, since her old date is the 29th and her new one the 31st. A `last-friday` from 2026-10 that ends on 2027-03-27 gains March 26 in the same way. Should `plan` point these out?
3. **Until a switch is recorded, `date` can deny an occurrence that was served.** For ann with the end 2026-12-30, `dates --from 2027-01-06` lists her 3rd on that day, but `date` refuses it as after `ends_on`. Should `date` wait for a recorded switch, as `due` does?
4. **A file that's cut short can pass for a whole one.** Cut at a line's end, it loses the later customers. Cut just before a last `ends_on` cell, that customer is due again. Cut inside a last `switch_at` of 12, they switch at 1. All exit with 0. Refusing a last line with no line ending would catch the last two, but some editors save files that way. Should it be refused?
5. **README.md's routine can lose an edit.** A customer added while `record … > new.csv && mv …` is running is gone afterward, and that run takes 7 s for 20,000 customers. Is a warning wanted?

I also saw these, which you have already settled: `ann` and `Ann` are both listed as due, `record` sent onto its own file empties it, and a later `--from` moves a date whose switch isn't recorded.

### What's called proved
README.md said it was proved that an end never stops `date` from printing a date on or before it. In a scratch copy, a `date` that refused every schedule with an end still met all of `print_date`'s claims, so that is only tested. A `dates` that ignored the end still met those of `run`: the cut-off is proved, and that the command uses it is only tested. The program does both correctly.

## 2027-01-07, a second review, of what the first left out
**One small bug, and no wrong date.**

### The bug
**A row of empty cells refuses the whole file if one of them holds a space.** That happens when a cell is cleared with the space bar, or the file has a space after each comma.

    id,first_month,every_months,day,frozen
    cy,2026-10,1,31,yes
    , , , ,

`due FILE --first 2027-01-29` should list cy and exit with 0, as it does when the last row is `,,,,`. NOTES.md says that spaces and tabs around a cell are ignored, that a cell of only those is empty, and that an empty row is skipped. Instead, all six commands exit with 2 and say `id: can't be blank, on line 3`. So they do for `,,,, `. Nothing is lost, and the message names the line.

### What I tried
- 12,000 random files, with shuffled columns, quotes, padding, mixed line endings and, in most, a few damaged characters. None caused a panic, and `plan` and `record` refused the same ones. For the 5,176 that were accepted, a reader of my own found no customer lost, `record` right to the byte, and a second `record` changing nothing.
- About 45 more files by hand, 40 ways to write a number, and 45 command lines.
- An empty environment, another time zone, a stray recurring.py in the current folder, the program moved or reached through a link, closed input, a slow or nonblocking pipe, 12 runs at once, five signals, and too few open files. Each run gave the whole answer or a failing exit code.
- A build with the old module emptied, as if retired, and a file in use over time: customers added, edited and coming back.
- A million rows of `due` took 1 s and 171 MB. One day for 20,000 frozen customers, who began in 1990 or later, took 8 s.

### For the owner to decide
These follow the rules as they're written, and exit with 0 unless I say otherwise. The worst is first.

1. **`record` makes a mistyped `--from` permanent.** `ann,2026-10,1,31,no` was served on 2027-03-29. The next day, `record --from 2026-03-30` gives her the switch 1, and `due` lists her 6th again on March 31. `--from 2072-01-07` gives her 545, so she drifts for 45 more years. Running it again with the right day mends neither. Should `record` warn of a `--from` that's far from today?
2. **So does today's date, once today's customers have been served.** `bo,2026-04,3,last-friday,no` is served on 2027-01-25. That evening, `record --from 2027-01-25` switches at that same occurrence, and he's due again on the 29th. Should README.md's routine say to use the first day that hasn't been served?
3. **Editing a schedule rewrites its history, and README.md warns only about editing a switch.** On 2027-03-21, change the day in `ann,2026-10,1,31,no,4` to 15, and no run of `due` lists her in March. The opposite change lists her 6th twice. Changing `every_months` to 3 moves her 6th from 2027-03-31 to 2028-01-31. Ending the row and adding another under the same id is refused, for a customer who comes back too. Should README.md say to end the row and use a new id?
4. **A new customer can be put on the old calculator.** Add `di,2027-04,1,last-monday,no` just after her first date, and run `record --from 2027-05-01`. She gets the switch 3, and is due on Wednesday, May 26, and not on Monday the 31st. Once the old module is retired, `record` exits with 3 for any new customer, even one who starts next year. Should README.md say to give new customers a `switch_at` of 1?
5. **An id with an unseen mark at its end is a second customer.** `ann`, and `ann` followed by a text direction mark (U+200E or U+202C) or a soft hyphen, look the same and are both listed as due. A zero-width space there is refused. Should these be too?
6. **A row that's added to a heading row with no line ending is lost.** If the last heading is `ends_on`, `echo ann,2026-10,1,31,no,4, >> FILE` turns her cells into ignored headings, and `due` lists nobody. Refusing a last line with no ending, as the first review asked, wouldn't catch it. Should a file with no customers get a warning?

NOTES.md also says a little more than the program does in two places, where no harm comes of it. The ignored headings `note` and ` note` are accepted together, though no heading may appear twice. And a line break isn't always reported first: for a row that ends `, "post","two` and goes on to the next line, the refusal names the first quote.
