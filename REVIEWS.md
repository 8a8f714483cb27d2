# Reviews

## 2027-01-07, after "Let a schedule end"
**No bug found.**

### What I tried
- All six commands against a model of my own, on 20,000 random schedules: ends within two days of an old or a new date, recorded and proposed switches, huge intervals, and both ends of the calendar. They agreed on every row. The 24 given cases pass too.
- About 100 odd cells, headings and rows, such as other ways to write a day, unseen characters, byte-order marks, CRLF, empty rows and a heading row pasted twice. Odd ids and options too.
- A file cut short, replaced during a run, reached through a link, and piped from `record` to `record` to `due`. A full disk, and Python killed midway: both exit with 3, and after the kill `record` and `due` had printed nothing.
- 16,000 columns, a 25 MB note, a million empty rows, and 100,000 customers. Time grows in step with the customers: `plan` took 11 s for 20,000, and 57 s for 100,000.

### For the owner to decide
Each of these follows the rules as they're written, but could hurt a customer. The worst is first.

1. **A heading that looks exactly like `ends_on` can be ignored without a word.** Put a no-break space after it, as pasted text may have, over the row `cy,2026-10,1,31,yes,2027-02-28`. `due --first 2027-03-29` lists cy, who has left, and exits with 0. So it does with a zero-width space, and with the typo `end_on`. With such a `switch_at` heading, `record --from 2027-03-30` adds a second column and gives `ann,2026-10,1,31,no,4` the switch 11, which moves her 6th from March 31 back to March 29. Should such headings be refused too, as ids with those blanks are?
2. **A switch can take away a leaving customer's last occurrence, or add one.** `ann,2026-10,1,31,no` ends on 2027-03-30. After `record --from 2027-01-06`, she has nothing in March, since her old date is the 29th and her new one the 31st. A `last-friday` from 2026-10 that ends on 2027-03-27 gains March 26 in the same way. Should `plan` point these out?
3. **Until a switch is recorded, `date` can deny an occurrence that was served.** For ann with the end 2026-12-30, `dates --from 2027-01-06` lists her 3rd on that day, but `date` refuses it as after `ends_on`. Should `date` wait for a recorded switch, as `due` does?
4. **A file that's cut short can pass for a whole one.** Cut at a line's end, it loses the later customers. Cut just before a last `ends_on` cell, that customer is due again. Cut inside a last `switch_at` of 12, they switch at 1. All exit with 0. Refusing a last line with no line ending would catch the last two, but some editors save files that way. Should it be refused?
5. **README.md's routine can lose an edit.** A customer added while `record … > new.csv && mv …` is running is gone afterward, and that run takes 7 s for 20,000 customers. Is a warning wanted?

I also saw these, which you have already settled: `ann` and `Ann` are both listed as due, `record` sent onto its own file empties it, and a later `--from` moves a date whose switch isn't recorded.

### What's called proved
README.md said it was proved that an end never stops `date` from printing a date on or before it. In a scratch copy, a `date` that refused every schedule with an end still met all of `print_date`'s claims, so that is only tested. A `dates` that ignored the end still met those of `run`: the cut-off is proved, and that the command uses it is only tested. The program does both correctly.
