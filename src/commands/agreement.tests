// Holds the commands' answers against each other: under a recorded switch, and then with an end.
import server/scenarios { CommandResult, run_command, write_file }
import ../helpers { schedule_of, with_end }
import ../main { printed, refused, with_file }
import ../model
import ../schedule { Schedule }
import ./samples {
  Customer, DayOffset, FewYears, Months, day_at, decided, file_of, schedules_of, whole_month_of,
  with_each_end,
}

type FewOccurrences = Int where 1 <= it <= 12

// Drops this customer's rows that are after the end, and empties any next date that is.
fn cut_off(report: CommandResult, id: Str, end: Str, date_column: Size) -> CommandResult {
  var stdout = ""
  for line in report.stdout.lines() {
    var cells = line.split(',').list()
    if cells.has(id) {
      if cells[date_column] > end { continue }
      if cells.size == 5 and cells[4] > end { cells[4] = "" }
    }

    stdout.add(cells.join(",") + "\n")
  }

  CommandResult { stdout }
}

// The id and the number of each row that `dates` lists.
fn listed_numbers(arguments: Str) -> List<Text> {
  listed = run_command("dates in {arguments}")
  expect listed.exit_code == 0
  listed.stdout.lines()[1..].map(line => line.split(',').list()[..2].join(" "))
}

test "under a recorded switch, date and dates agree, whatever the period" (
  customer: Customer,
  switch_at: Months,
  offset: DayOffset,
  years: FewYears,
) with scenarios {
  from = day_at(offset)
  with_file(file_of([Schedule { ..customer.undecided(), switch_at }]), () => {
    listed = run_command("dates in --from {from} --years {years}")
    expect listed.exit_code == 0
    for line in listed.stdout.lines()[1..] {
      cells = line.split(',').list()
      expect run_command("date in ann {cells[1]}") == printed(cells[2])
    }
  })
}

test "recording the proposed switch changes nothing that dates or compare prints" (
  customer: Customer,
  offset: DayOffset,
  years: FewYears,
) with scenarios {
  (schedule, from) = (customer.undecided(), day_at(offset))
  arguments = "in --from {from} --years {years}"
  with_file(file_of([schedule]), () => {
    (plan, dates) = (run_command("plan {arguments}").stdout, run_command("dates {arguments}"))
    compared = run_command("compare {arguments}")
    switch_at = plan.lines()[1].split(',').list()[5].to_int() else panic("a switch is proposed")
    write_file("in", file_of([Schedule { ..schedule, switch_at }]))
    expect run_command("plan {arguments}").stdout == plan.replace(",switch,", ",recorded,")
    expect run_command("dates {arguments}") == dates
    expect run_command("compare {arguments}") == compared
  })
}

test "record's output gives the same dates, and recording it again changes nothing" (
  drawn: [Customer; 4],
  offset: DayOffset,
  other_offset: DayOffset,
  years: FewYears,
) with scenarios {
  (from, later) = (day_at(min(offset, other_offset)), day_at(max(offset, other_offset)))
  only_once = Schedule { ..schedule_of("2026-01", 100_000, "15"), id: "once" }
  with_file(file_of(schedules_of(drawn) + [only_once]), () => {
    dates = run_command("dates in --from {from} --years {years}")
    recorded = run_command("record in --from {from}")
    expect dates.exit_code == 0 and recorded.exit_code == 0
    write_file("in", recorded.stdout)
    expect run_command("dates in --from {from} --years {years}") == dates
    for again in [from, later] { expect run_command("record in --from {again}") == recorded }
  })
}

// This needs no model: the answers with an end are held against the answers without one.
test "entering an end takes away just the later dates, and changes nobody else's" (
  drawn: [Customer; 2],
  end_offset: DayOffset,
  offset: DayOffset,
  number: Months,
) with scenarios {
  (schedules, from, end) = (decided(drawn), day_at(offset), "{day_at(end_offset)}")
  id = schedules[0].id
  period = "in --from {from} --years 3"
  (dates, due) = ("dates {period}", "due in --first {from} --last 2031-12-31")
  unchanged: List<Text> = [
    "compare {period}",
    "plan {period}",
    "date in {schedules[1].id} {number}",
  ]
  with_file(file_of(schedules), () => {
    var expected = Map<Text, CommandResult>()
    for command in unchanged { expected[command] = run_command(command) }
    expected[dates] = cut_off(run_command(dates), id, end, date_column: 2)
    expected[due] = cut_off(run_command(due), id, end, date_column: 0)

    date = "date in {id} {number}"
    answer = run_command(date)
    expected[date] = if answer.stdout.trim() <= end {
      answer
    } else {
      refused("{id}: occurrence {number} is after ends_on, which is {end}")
    }

    write_file("in", file_of([with_end(schedules[0], end), schedules[1]]))
    for command, result in expected { expect run_command(command) == result }
  })
}

// This needs no model: a frozen copy of each schedule says what the old dates would have given.
test "a proposed switch leaves each customer just the occurrences that the old dates would" (
  customer: Customer,
  last_number: Months,
  offset: DayOffset,
) with scenarios {
  (schedule, from) = (customer.undecided(), day_at(offset))
  end = model.new_date(schedule, last_number) else panic("it's within the calendar")
  arguments = "--from {from} --years {max(end.year - from.year, 0) + 1}"
  leaving_copies = with_each_end([schedule], whole_month_of(end))
  with_file(file_of(leaving_copies.map(one => Schedule { ..one, is_frozen: true })), () => {
    expected = listed_numbers(arguments)
    write_file("in", file_of(leaving_copies))
    expect listed_numbers(arguments) == expected
    write_file("in", run_command("record in --from {from}").stdout)
    expect listed_numbers(arguments) == expected
  })
}

test "with no switch recorded, date and dates agree on what comes after the end" (
  customer: Customer,
  number: FewOccurrences,
  offset: DayOffset,
) with scenarios {
  (schedule, from) = (customer.undecided(), day_at(offset))
  new_date = model.new_date(schedule, number) else panic("it's within the calendar")
  old_date = model.old_date(schedule, number) else panic("it's within the calendar")

  // The answer can only change on either date, so these ends cover the whole month.
  ends = whole_month_of(new_date)
    .filter(end => [old_date, new_date].any(date => date.day - end.day is 0 | 1))
  schedules = with_each_end([schedule], ends)
  with_file(file_of(schedules), () => {
    listed = listed_numbers("--from {from} --years {max(new_date.year - from.year, 0) + 1}")
    for ending in schedules {
      end = ending.ends_on else panic("each has an end")
      expect run_command("date in {ending.id} {number}")
        == if listed.has("{ending.id} {number}") {
          printed("{if new_date <= end.day { new_date } else { old_date }}")
        } else {
          refused("{ending.id}: occurrence {number} is after ends_on, which is {end}")
        }
    }
  })
}
