// Holds what the commands print against the slow model: the reports and `record`, and then `due`.
import time { Date }
import server/scenarios { CommandResult, run_command }
import ../helpers { day, schedule_of }
import ../main { printed, with_file }
import ../model
import ../schedule { Schedule }
import ./samples {
  Customer, DayOffset, FewYears, day_at, decided, due_header, file_of, schedules_of, whole_month_of,
  with_each_end,
}

// Expects all that the three reports and `record` print to be what the model says.
fn expect_model_reports(schedules: [Schedule], from: Date, years: Int) {
  var expected = model.Reports {}
  for schedule in schedules { expected.add(schedule, from, years) }

  with_file(file_of(schedules), () => {
    recorded = file_of(schedules.map(schedule => model.recorded(schedule, from)))
    expect run_command("record in --from {from}") == CommandResult { stdout: recorded }

    for (command, lines) in [
      ("compare", expected.compare),
      ("plan", expected.plan),
      ("dates", expected.dates),
    ] {
      result = run_command("{command} in --from {from} --years {years}")
      expect result.exit_code == 0 and result.stderr == ""
      (_heading, rest) = result.stdout.cut('\n')
      expect rest == lines[..]
    }
  })
}

// The schedule frozen, undecided, and with a switch at its first occurrence and at a later one.
fn in_each_standing(schedule: Schedule) -> List<Schedule> {
  standings: List<(Bool, Int?)> = [(true, none), (false, none), (false, 1), (false, 4)]
  standings.map(((is_frozen, switch_at)) => Schedule { ..schedule, is_frozen, switch_at })
}

// The 122 days from this month's start, which fall just before, on and after four monthly dates.
fn four_months_from(month: Str) -> List<Date> {
  first = day("{month}-01")
  first.through(Date.from_day_number(first.day_number() + 121))
}

test "the reports match a plain model" (
  customers_in_file: [Customer; 4],
  offset: DayOffset,
  years: FewYears,
) with scenarios {
  expect_model_reports(schedules_of(customers_in_file), day_at(offset), years)
}

// A --from between an occurrence's two dates is where one could be skipped or doubled.
test "the reports match the model around a month's end, and at the calendar's ends" with scenarios {
  (first_month, from) = each(
    ("2027-01", "2028-01-27"),
    ("2027-01", "2028-01-28"),
    ("2027-01", "2028-01-29"),
    ("2027-01", "2028-01-31"),
    ("2027-01", "2028-02-01"),
    ("0001-01", "0001-01-01"),
    ("9997-12", "9998-12-31"),
  )
  var schedules = List<Schedule>()
  for every_months in [1, 3, 12, 13, 25, Int.max_value()] {
    for due_day in ["1", "29", "31", "last-weekday", "last-monday", "last-sunday"] {
      for is_frozen in [false, true] {
        schedule = schedule_of(first_month, every_months, due_day)
        schedules.push(Schedule { ..schedule, id: "c{schedules.size}", is_frozen })
      }
    }
  }

  expect_model_reports(schedules, day(from), 1)
}

// The shortest of these reports has 1 occurrence, and the longest has 42.
test "the reports match the model wherever the recorded switch is" with scenarios {
  ann = schedule_of("2026-10", 1, "31")
  schedules = List.filled_by(45, i => Schedule { ..ann, id: "c{i}", switch_at: i + 1 })
  expect_model_reports(schedules, day(each("2020-01-01", "2027-01-06", "2027-03-30")), each(1, 3))
}

test "the reports match the model, whichever day the end is on" with scenarios {
  (first_month, from) =
    each(("0001-01", "0001-02-10"), ("2027-01", "2027-02-10"), ("9999-09", "9998-12-31"))
  originals = in_each_standing(schedule_of(first_month, 1, each("1", "31", "last-monday")))
  expect_model_reports(with_each_end(originals, four_months_from(first_month)), day(from), 1)
}

test "the reports match the model, however far off the end is" with scenarios {
  ends = whole_month_of(day("{each("2028-01", "2028-02", "2029-03", "2031-11")}-01"))
  schedule = schedule_of("2026-10", 1, each("31", "last-monday"))
  expect_model_reports(with_each_end([schedule], ends), day("2027-01-06"), each(1, 3))
}

test "however the days are cut into runs, due lists what the model does, on date's days" (
  drawn: [Customer; 4],
  cuts: [DayOffset; 4],
) with scenarios {
  (schedules, offsets) = (decided(drawn), cuts.sorted())
  with_file(file_of(schedules), () => {
    var lines = ""
    for i in 1..offsets.size {
      if offsets[i - 1] == offsets[i] { continue }
      result =
        run_command("due in --first {day_at(offsets[i - 1] + 1)} --last {day_at(offsets[i])}")
      expect result.exit_code == 0 and result.stdout.starts_with(due_header)
      lines.add(result.stdout.trim_prefix(due_header))
    }

    first = Date.from_day_number(day_at(offsets[0]).day_number() + 1)
    expect lines == model.due_lines(schedules, first, day_at(offsets[3]))
    for line in lines.lines() {
      cells = line.split(',').list()
      expect run_command("date in {cells[1]} {cells[2]}") == printed(cells[0])
    }
  })
}

// Each switch has a day when it's still to come and one when it has passed.
test "a run of due on each day lists what the model does, wherever the switch is" with scenarios {
  first_month = each("0001-01", "2027-01", "9999-08")
  var schedules = List<Schedule>()
  for due_day in ["1", "29", "31", "last-monday", "last-sunday"] {
    for (every_months, switch_at) in [(1, 1), (1, 2), (1, 3), (1, 4), (1, 5), (2, 2), (2, 3)] {
      schedule = schedule_of(first_month, every_months, due_day)
      schedules.push(Schedule { ..schedule, id: "c{schedules.size}", switch_at })
    }

    schedules.push(Schedule {
      ..schedule_of(first_month, 1, due_day),
      id: due_day,
      is_frozen: true,
    })
  }

  first = day("{first_month}-01")
  last = Date.from_day_number(first.day_number() + 152)
  with_file(file_of(schedules), () => {
    var lines = ""
    for date in first.through(last) {
      lines.add(run_command("due in --first {date}").stdout.trim_prefix(due_header))
    }

    expect lines == model.due_lines(schedules, first, last)
    expect run_command("due in --first {first} --last {last}").stdout == due_header + lines
  })
}

test "due matches the model, whichever day the end is on" with scenarios {
  first_month = each("0001-01", "2027-01", "9999-09")
  originals = in_each_standing(schedule_of(first_month, 1, each("1", "31", "last-monday")))
    .filter(schedule => not schedule.needs_switch())
  schedules = with_each_end(originals, four_months_from(first_month))
  start = day("{first_month}-01").day_number()
  with_file(file_of(schedules), () => {
    for (from, to) in [(0, 121), (0, 58), (59, 87), (88, 121)] {
      (first, last) = (Date.from_day_number(start + from), Date.from_day_number(start + to))
      expect run_command("due in --first {first} --last {last}")
        == CommandResult { stdout: due_header + model.due_lines(schedules, first, last) }
    }
  })
}
