// These tests run the real main on a simulated machine, with the real Python.
import glue
import sim
import time { Date, YearMonth }
import server/scenarios { CommandResult, read_file, run_command, start_command, write_file }
import ./days { DueDay }
import ./helpers { day, day_list, full_header, header, schedule_of, switch_header, with_end }
import ./legacy { Interval, Legacy }
import ./model

const plan_header =
  "id,action,compared,differing,max_shift_days,switch_at,last_old_date,first_new_date\n"

const dates_header = "id,number,date,source\n"
const due_header = "date,id,number,source,next_date\n"

const customers = """
  ann,2026-10,1,31,no
  bo,2026-04,3,last-friday,no
  cy,2026-10,1,31,yes
  """

const every_command: List<Text> = [
  "date in ann 1",
  "compare in --from 2027-01-06",
  "plan in --from 2027-01-06",
  "dates in --from 2027-01-06",
  "record in --from 2027-01-06",
  "due in --first 2027-01-06",
]

// Runs a test's commands on a machine that has this text in the file `in`.
fn with_file(text: Str, scene: fn()) {
  scenarios.run(main, autostart: false, files: [("in", text)], scene)
}

fn with_rows(rows: Str, scene: fn()) { with_file(header + rows, scene) }

fn printed(lines: Str) -> CommandResult { CommandResult { stdout: "{lines}\n" } }

fn printed_under(headings: Str, rows: Str) -> CommandResult { printed(headings + rows) }

fn refused(message: Str) -> CommandResult {
  CommandResult { exit_code: 2, stderr: "monthly-dates: {message}\n" }
}

// `stdout` is what had been printed by the time that the command stopped.
fn unfinished(message: Str, stdout: Str = "") -> CommandResult {
  CommandResult { exit_code: 3, stdout, stderr: "monthly-dates: {message}\n" }
}

test "date prints any occurrence, and a frozen schedule's is the old one" with scenarios {
  with_rows(customers, () => {
    expect run_command("date in ann 6") == CommandResult { stdout: "2027-03-31\n" }
    expect run_command("date in bo 4") == CommandResult { stdout: "2027-01-29\n" }
    expect run_command("date in cy 6") == CommandResult { stdout: "2027-03-29\n" }
  })
}

test "date refuses an occurrence that doesn't exist" with scenarios {
  with_rows(customers, () => {
    expect run_command("date in di 1") == refused("no schedule has the id di")
    expect run_command("date in ann 0").exit_code == 2
    for id in ["ann", "cy"] {
      expect run_command("date in {id} 9223372036854775807")
        == refused("{id}: occurrence 9223372036854775807 is after the year 9999")
    }
  })
}

const decided_with_ends = """
  ann,2026-10,1,31,no,4,2027-03-31
  bo,2026-10,1,15,no,4,2027-03-14
  cy,2026-10,1,31,yes,,2027-02-28
  di,2026-10,3,last-friday,no,2,
  """

test "date gives an occurrence on the last day, and refuses any later one" with scenarios {
  with_file(full_header + decided_with_ends, () => {
    expect run_command("date in ann 6") == printed("2027-03-31")
    expect run_command("date in bo 6")
      == refused("bo: occurrence 6 is after ends_on, which is 2027-03-14")
    for number in [6, Int.max_value()] {
      expect run_command("date in cy {number}")
        == refused("cy: occurrence {number} is after ends_on, which is 2027-02-28")
    }
  })
}

// A weekend moves the first two forward and back. The rest have the old date March 29, and the new
// date March 31.
test "an end is compared with the date that the customer gets" with scenarios {
  (cells, number, day_before, date) = each(
    ("6,no,1", 5, "2027-02-07", "2027-02-08"),
    ("31,no,1", 4, "2027-01-28", "2027-01-29"),
    ("31,yes,", 6, "2027-03-28", "2027-03-29"),
    ("31,no,7", 6, "2027-03-28", "2027-03-29"),
    ("31,no,6", 6, "2027-03-30", "2027-03-31"),
    ("31,no,", 6, "2027-03-28", "2027-03-29"),
  )
  rows = "ann,2026-10,1,{cells},{date}\nbo,2026-10,1,{cells},{day_before}"
  with_file(full_header + rows, () => {
    expect run_command("date in ann {number}") == printed(date)
    expect run_command("date in bo {number}")
      == refused("bo: occurrence {number} is after ends_on, which is {day_before}")
  })
}

// ann's 3rd has the old date December 30 and the new date December 31. di's 6th has the old date
// March 29 and the new date March 26.
test "with no switch recorded, date goes by a split occurrence's old date" with scenarios {
  rows = "ann,2026-10,1,31,no,,2026-12-30\ndi,2026-10,1,last-friday,no,,2027-03-27"
  with_file(full_header + rows, () => {
    expect run_command("date in ann 3") == printed("2026-12-30")
    expect run_command("date in di 6")
      == refused("di: occurrence 6 is after ends_on, which is 2027-03-27")
  })
}

test "with no switch recorded, date needs the old module only where the end could split"
    with scenarios {
  rows = "ann,2026-10,1,31,no,,2027-03-30\ned,2026-10,1,31,no,,2027-03-31"
  with_file(full_header + rows, () => {
    Legacy.occurrences.answer_next(:malformed)
    expect run_command("date in ed 6") == printed("2027-03-31")
    expect run_command("date in ann 3") == printed("2026-12-31")
    expect run_command("date in ann 7").exit_code == 2
    expect run_command("date in ann 6") == unfinished("ann: the old module didn't answer")
  })
}

test "if the old module fails, date has no answer for a frozen schedule" with scenarios {
  with_rows(customers, () => {
    Legacy.occurrences.answer_next(:malformed)
    expect run_command("date in ann 6") == printed("2027-03-31")
    expect run_command("date in cy 6") == unfinished("cy: the old module didn't answer")
  })
}

test "a file that's missing or has a mistake is refused" with scenarios {
  with_rows("ann,2026-10,1,31,no\nbo,2026-10,1,32,no", () => {
    expect run_command("date x ann 1") == refused(`"x": no such file or folder`)
    expect run_command("date in ann 1")
      == refused("in: day: must be 1 to 31, last-weekday, or a name such as last-friday, on line 3")
  })
}

test "a row that's pasted again with a no-break space after its id is refused" with scenarios {
  with_rows("ann,2026-10,12,31,no\nann\u{a0},2026-10,12,31,no", () => {
    expect run_command("dates in --from 2027-01-06 --years 1")
      == refused("in: id: can't begin or end with a blank character, on line 3")
  })
}

test "two ditto marks don't hide a customer" with scenarios {
  text = """
    id,first_month,every_months,day,frozen,note
    ann,2026-10,1,31,no,by post
    bo,2026-04,3,last-friday,no,"
    cy,2026-10,1,31,yes,"
    """
  with_file("{text}\n", () => {
    for command in every_command {
      expect run_command(command)
        == refused("in: a cell has a line break, on line 3 (perhaps a quote isn't closed)")
    }
  })
}

test "every command refuses a file with a switch_at that can't be kept" with scenarios {
  (row, message) = each(
    ("cy,2026-10,1,31,yes,4", "a frozen schedule can't have a switch_at"),
    ("bo,2026-10,1,31,no,0", "switch_at: must be at least 1"),
    ("zed,9999-11,1,15,no,3", "switch_at is an occurrence after the year 9999"),
  )
  with_file("{switch_header}ann,2026-10,1,31,no,4\n{row}\n", () => {
    for command in every_command {
      expect run_command(command) == refused("in: {message}, on line 3")
    }
  })
}

test "every command refuses a heading that's nearly switch_at" with scenarios {
  with_file("id,first_month,every_months,day,frozen,Switch At\nann,2026-10,1,31,no,4\n", () => {
    for command in every_command {
      expect run_command(command)
        == refused(`in: the heading "Switch At" has to be spelled switch_at`)
    }
  })
}

test "every command refuses a heading that's nearly ends_on" with scenarios {
  with_file("{switch_header.trim()},Ends On\nann,2026-10,1,31,no,4,2026-12-31\n", () => {
    for command in every_command {
      expect run_command(command) == refused(`in: the heading "Ends On" has to be spelled ends_on`)
    }
  })
}

test "every command refuses a heading with an unseen character, and shows it" with scenarios {
  (heading, row, message) = each(
    (
      "ends_on\u{a0}",
      "cy,2026-10,1,31,yes,2027-02-28",
      `the heading "ends_on<U+00A0>" has to be spelled ends_on`,
    ),
    (
      "switch_at\u{200b}",
      "ann,2026-10,1,31,no,4",
      `the heading "switch_at<U+200B>" has to be spelled switch_at`,
    ),
  )
  with_file("{header.trim()},{heading}\n{row}\n", () => {
    for command in every_command { expect run_command(command) == refused("in: {message}") }
  })
}

test "every command refuses a file with an ends_on that isn't a day" with scenarios {
  text = """
    id,first_month,every_months,day,frozen,ends_on
    ann,2026-10,1,31,no,
    bo,2026-10,1,15,no,2027-02-30
    """
  with_file(text, () => {
    for command in every_command {
      expect run_command(command)
        == refused("in: ends_on: must be a day as YYYY-MM-DD, in the years 1 to 9999, on line 3")
    }
  })
}

test "compare lists the old and the new date of each occurrence" with scenarios {
  with_rows("\"Lee, Bo\",2026-08,3,last-friday,no", () => {
    expect run_command("compare in --from 2026-10-01 --years 1") == printed("""
      id,number,old_date,new_date,shift_days
      "Lee, Bo",1,2026-08-28,2026-08-28,0
      "Lee, Bo",2,2026-11-30,2026-11-27,-3
      "Lee, Bo",3,2027-02-26,2027-02-26,0
      "Lee, Bo",4,2027-05-28,2027-05-28,0
      "Lee, Bo",5,2027-08-30,2027-08-27,-3
      """)
  })
}

test "a period has to be given, and has to fit the calendar" with scenarios {
  with_rows(customers, () => {
    for options in ["", "--from 2027-02-30", "--from 2027-01-06 --years 0", "--from 9995-01-01"] {
      result = run_command("compare in {options}")
      expect result.exit_code == 2 and result.stdout == ""
    }
  })
}

test "a period starts in the year 1 at the earliest" with scenarios {
  with_rows("ann,0001-01,12,1,no", () => {
    for command in ["compare", "plan", "dates"] {
      for from in ["0000-01-06", "0000-12-31"] {
        expect run_command("{command} in --from {from}")
          == refused("--from: can't be before 0001-01-01 (see --help)")
      }
    }

    expect run_command("dates in --from 0001-01-01 --years 1") == printed_under(dates_header, """
      ann,1,0001-01-01,schedule
      ann,2,0002-01-01,schedule
      """)
  })
}

test "plan proposes a switch for each schedule that can have one" with scenarios {
  with_rows("{customers}\ndi,2030-01,1,15,no\ned,2020-01,100000,15,no", () => {
    expect run_command("plan in --from 2027-01-06 --years 1") == printed_under(plan_header, """
      ann,switch,16,12,3,4,2026-12-30,2027-01-29
      bo,switch,8,7,7,4,2026-10-26,2027-01-29
      cy,frozen,16,12,3,,,
      di,switch,1,0,0,1,,2030-01-15
      ed,no_safe_switch,1,0,0,,,
      """)
  })
}

test "dates lists each occurrence once, and a frozen schedule keeps its old dates" with scenarios {
  with_rows("ann,2026-09,3,31,no\ncy,2026-09,3,31,yes", () => {
    expect run_command("dates in --from 2026-12-31 --years 1") == printed_under(dates_header, """
      ann,1,2026-09-30,old_module
      ann,2,2026-12-30,old_module
      ann,3,2027-03-30,old_module
      ann,4,2027-06-30,schedule
      ann,5,2027-09-30,schedule
      ann,6,2027-12-31,schedule
      cy,1,2026-09-30,old_module
      cy,2,2026-12-30,old_module
      cy,3,2027-03-30,old_module
      cy,4,2027-06-30,old_module
      cy,5,2027-09-30,old_module
      cy,6,2027-12-30,old_module
      """)
  })
}

test "a later --from skips no occurrence once the switch is recorded" with scenarios {
  with_file("{switch_header}ann,2026-10,1,31,no,4\n", () => {
    expect run_command("dates in --from 2027-03-30 --years 1") == printed_under(dates_header, """
      ann,1,2026-10-30,old_module
      ann,2,2026-11-30,old_module
      ann,3,2026-12-30,old_module
      ann,4,2027-01-29,schedule
      ann,5,2027-02-26,schedule
      ann,6,2027-03-31,schedule
      ann,7,2027-04-30,schedule
      ann,8,2027-05-31,schedule
      ann,9,2027-06-30,schedule
      ann,10,2027-07-30,schedule
      ann,11,2027-08-31,schedule
      ann,12,2027-09-30,schedule
      ann,13,2027-10-29,schedule
      ann,14,2027-11-30,schedule
      ann,15,2027-12-31,schedule
      ann,16,2028-01-31,schedule
      ann,17,2028-02-29,schedule
      ann,18,2028-03-31,schedule
      """)
  })
}

test "date gives the old date before a recorded switch, and the new one from it on" with scenarios {
  (text, number, date) = each(
    ("{switch_header}ann,2026-10,1,31,no,4\n", 3, "2026-12-30"),
    (
      "id,switch_at,first_month,every_months,day,frozen,note\r\n\r\n"
        + "ann,6,2026-10,1,31,no,\"by post, \"\"urgent\"\"\"\r\n",
      6,
      "2027-03-31",
    ),
  )
  with_file(text, () => { expect run_command("date in ann {number}") == printed(date) })
}

test "plan shows a recorded switch, even one that's past the report's end" with scenarios {
  rows = """
    ann,2026-10,1,31,no,4
    bo,2026-04,3,last-friday,no,
    cy,2026-10,1,31,yes,
    di,2026-10,1,31,no,1
    ed,2026-10,1,31,no,32
    """
  with_file(switch_header + rows, () => {
    expect run_command("plan in --from 2027-03-30 --years 1") == printed_under(plan_header, """
      ann,recorded,18,14,3,4,2026-12-30,2027-01-29
      bo,switch,8,7,7,5,2027-01-25,2027-04-30
      cy,frozen,18,14,3,,,
      di,recorded,18,14,3,1,,2026-10-30
      ed,recorded,18,14,3,32,2029-04-30,2029-05-31
      """)
  })
}

test "a reader that goes away ends the command with 141" with scenarios {
  with_rows(customers, () => {
    process = start_command("dates in --from 2027-01-06")
    process.close_output()
    expect process.wait_for_exit(1m) == 141
  })
}

test "a failure in the old module stops the report with 3" with scenarios {
  with_rows(customers, () => {
    Legacy.occurrences.answer_next(:ok([]))
    expect run_command("dates in --from 2027-01-06")
      == unfinished("ann: the old module gave the wrong number of dates", stdout: dates_header)
  })
}

test "a report stops at the schedule where the old module fails" with scenarios {
  with_rows("ann,2027-01,12,6,no\nbo,2027-01,12,7,no\ncy,2027-01,12,8,no", () => {
    Legacy.occurrences.answer_next(:ok(day_list("2027-01-06 2028-01-06")))
    Legacy.occurrences.answer_next(:ok(day_list("2027-01-07 2027-01-07")))
    expect run_command("dates in --from 2027-01-06 --years 1") == unfinished(
      "bo: the old module gave dates that repeat or go backward",
      stdout: "{dates_header}ann,1,2027-01-06,schedule\nann,2,2028-01-06,schedule\n",
    )
  })
}

test "old dates that overrun a recorded switch are never printed" with scenarios {
  (command, stdout) =
    each(("date in ann 2", ""), ("dates in --from 2027-01-06 --years 1", dates_header))
  with_file("{switch_header}ann,2027-01,12,8,no,3", () => {
    Legacy.occurrences.answer_next(:ok(day_list("2027-01-08 2029-01-08")))
    message = "ann: the old module gave a date that isn't before the new date of switch_at"
    expect run_command(command) == unfinished(message, stdout)
  })
}

test "plan stops with 3 if the old module fails for a switch past the report's end" with scenarios {
  with_file("{switch_header}ann,2027-01,12,6,no,9", () => {
    Legacy.occurrences.answer_next(:ok(day_list("2027-01-06 2028-01-06")))
    Legacy.occurrences.answer_next(:malformed)
    expect run_command("plan in --from 2027-01-06 --years 1")
      == unfinished("ann: the old module didn't answer", stdout: plan_header)
  })
}

test "an exception in the old module is shown, and ends with 3" with scenarios {
  with_rows(customers, () => {
    Legacy.occurrences.answer_next(:failed(glue.LibraryError {
      message: "ValueError: no such day",
    }))

    expect run_command("date in cy 6")
      == unfinished("cy: the old module failed: ValueError: no such day")
  })
}

// A call of the real Python panics like this if its process is killed.
shared type CrashingModule {}

CrashingModule is Legacy {
  fn occurrences(self, _first: Date, _every_months: Interval, _count: Size) -> Legacy.occurrences {
    panic("the library's process ended")
  }
}

test "a crash of the old module ends with 3" with Legacy = CrashingModule {}, scenarios {
  sim.allow_panics(1)
  with_rows(customers, () => {
    expect run_command("dates in --from 2027-01-06")
      == unfinished("ann: the old module didn't answer", stdout: dates_header)
  })
}

// The file has an ends_on column only if some schedule has an end.
fn file_of(schedules: [Schedule]) -> Text {
  has_ends = schedules.any(schedule => schedule.ends_on is not none)
  var rows = ""
  for schedule in schedules {
    frozen = if schedule.is_frozen { "yes" } else { "no" }
    switch_at = if schedule.switch_at is some(number) { "{number}" } else { "" }
    rows.add("{schedule.id},{schedule.first_month},{schedule.every_months},{schedule.day},")
    rows.add("{frozen},{switch_at}")
    if has_ends {
      rows.add(if schedule.ends_on is some(end) { ",{end}" } else { "," })
    }

    rows.add("\n")
  }

  (if has_ends { full_header } else { switch_header }) + rows
}

// Expects all that the three reports and `record` print to be what the model says.
fn expect_model_reports(schedules: [Schedule], from: Date, years: Int) {
  var expected = model.Reports {}
  for schedule in schedules { expected.add(schedule, from, years) }

  with_file(file_of(schedules), () => {
    recorded = file_of(schedules.map(schedule => model.recorded(schedule, from)))
    expect run_command("record in --from {from}") == CommandResult { stdout: recorded }

    for (command, lines) in [
      ("compare", expected.compare),
      ("plan", expected.plan),
      ("dates", expected.dates),
    ] {
      result = run_command("{command} in --from {from} --years {years}")
      expect result.exit_code == 0 and result.stderr == ""
      (_heading, rest) = result.stdout.cut('\n')
      expect rest == lines[..]
    }
  })
}

type Months = Int where 1 <= it <= 60
type FewYears = Int where 1 <= it <= 3
type DayOffset = Int where 0 <= it <= 2000

data Customer { start: Months, every_months: Months, due_day: DueDay, standing: Standing }

type Standing = undecided | frozen | recorded(Months)

fn Customer.schedule(self, id: Str) -> Schedule {
  Schedule {
    id,
    first_month: YearMonth { year: 2024 + @start / 12, month: @start % 12 + 1 },
    every_months: @every_months,
    day: @due_day,
    is_frozen: @standing is :frozen,
    switch_at: if @standing is :recorded(number) { number } else { none },
  }
}

// This customer's schedule, neither frozen nor with a switch.
fn Customer.undecided(self) -> Schedule {
  Customer { ..self, standing: :undecided }.schedule("ann")
}

fn schedules_of(drawn: [Customer]) -> List<Schedule> {
  List.filled_by(drawn.size, index => drawn[index].schedule("c{9 - index}"))
}

fn day_at(offset: DayOffset) -> Date {
  Date.from_day_number(day("2025-01-01").day_number() + offset)
}

test "the reports match a plain model" (
  customers_in_file: [Customer; 4],
  offset: DayOffset,
  years: FewYears,
) with scenarios {
  expect_model_reports(schedules_of(customers_in_file), day_at(offset), years)
}

// A --from between an occurrence's two dates is where one could be skipped or doubled.
test "the reports match the model around a month's end, and at the calendar's ends" with scenarios {
  (first_month, from) = each(
    ("2027-01", "2028-01-27"),
    ("2027-01", "2028-01-28"),
    ("2027-01", "2028-01-29"),
    ("2027-01", "2028-01-31"),
    ("2027-01", "2028-02-01"),
    ("0001-01", "0001-01-01"),
    ("9997-12", "9998-12-31"),
  )
  var schedules = List<Schedule>()
  for every_months in [1, 3, 12, 13, 25, Int.max_value()] {
    for due_day in ["1", "29", "31", "last-weekday", "last-monday", "last-sunday"] {
      for is_frozen in [false, true] {
        schedule = schedule_of(first_month, every_months, due_day)
        schedules.push(Schedule { ..schedule, id: "c{schedules.size}", is_frozen })
      }
    }
  }

  expect_model_reports(schedules, day(from), 1)
}

// The shortest of these reports has 1 occurrence, and the longest has 42.
test "the reports match the model wherever the recorded switch is" with scenarios {
  ann = schedule_of("2026-10", 1, "31")
  schedules = List.filled_by(45, i => Schedule { ..ann, id: "c{i}", switch_at: i + 1 })
  expect_model_reports(schedules, day(each("2020-01-01", "2027-01-06", "2027-03-30")), each(1, 3))
}

test "under a recorded switch, date and dates agree, whatever the period" (
  customer: Customer,
  switch_at: Months,
  offset: DayOffset,
  years: FewYears,
) with scenarios {
  from = day_at(offset)
  with_file(file_of([Schedule { ..customer.undecided(), switch_at }]), () => {
    listed = run_command("dates in --from {from} --years {years}")
    expect listed.exit_code == 0
    for line in listed.stdout.lines()[1..] {
      cells = line.split(',').list()
      expect run_command("date in ann {cells[1]}") == printed(cells[2])
    }
  })
}

test "recording the proposed switch changes nothing that dates or compare prints" (
  customer: Customer,
  offset: DayOffset,
  years: FewYears,
) with scenarios {
  (schedule, from) = (customer.undecided(), day_at(offset))
  arguments = "in --from {from} --years {years}"
  with_file(file_of([schedule]), () => {
    (plan, dates) = (run_command("plan {arguments}").stdout, run_command("dates {arguments}"))
    compared = run_command("compare {arguments}")
    switch_at = plan.lines()[1].split(',').list()[5].to_int() else panic("a switch is proposed")
    write_file("in", file_of([Schedule { ..schedule, switch_at }]))
    expect run_command("plan {arguments}").stdout == plan.replace(",switch,", ",recorded,")
    expect run_command("dates {arguments}") == dates
    expect run_command("compare {arguments}") == compared
  })
}

test "record adds a missing column to every row, and never writes the file" with scenarios {
  text = """
    id,first_month,every_months,day,frozen,note
    ann,2026-10,1,31,no,"by post, ""urgent\"\"\"

    "bo", 2026-04 ,3.0,last-friday,N,007
    ,,,,,
    cy,2026-10,1,31,yes,
    di,2027-05,1,30,no,new
    """
  stdout = """
    id,first_month,every_months,day,frozen,note,switch_at
    ann,2026-10,1,31,no,"by post, ""urgent\"\"\",4

    "bo", 2026-04 ,3.0,last-friday,N,007,4
    ,,,,,,
    cy,2026-10,1,31,yes,,
    di,2027-05,1,30,no,new,1
    """
  with_file(text, () => {
    expect run_command("record in --from 2027-01-06") == CommandResult { stdout }
    expect read_file("in") == text
  })
}

test "an empty row or line may have spaces and tabs, which record keeps" with scenarios {
  rows = ", , , ,\nann,2026-10,1,31,no\n \t\n\" \",,\t,, \nbo,2026-04,3,last-friday,no\n"
  filled = ", , , ,,\nann,2026-10,1,31,no,4\n \t\n\" \",,\t,, ,\nbo,2026-04,3,last-friday,no,4\n"
  with_rows(rows, () => {
    expect run_command("record in --from 2027-01-06")
      == CommandResult { stdout: switch_header + filled }
    write_file("in", switch_header + filled)
    for command in every_command { expect run_command(command).exit_code == 0 }
  })
}

test "record replaces a whole empty cell, and leaves the others as written" with scenarios {
  text = """
    note,switch_at,id,first_month,every_months,day,frozen
    "a,,b",4.0,ann,2026-10,1,31,no
    "c,,d","",bo,2026-04,3,last-friday,no
    , ,cy,2026-10,1,31,yes
    , ,ed,2026-10,1,31,no
    """
  with_file("{text}\n", () => {
    expect run_command("record in --from 2027-03-30") == printed("""
      note,switch_at,id,first_month,every_months,day,frozen
      "a,,b",4.0,ann,2026-10,1,31,no
      "c,,d",5,bo,2026-04,3,last-friday,no
      , ,cy,2026-10,1,31,yes
      ,11,ed,2026-10,1,31,no
      """)
  })
}

const undecided_with_ends = """
  ann,2026-10,1,31,no,,2027-04-30
  bo,2026-09,1,10,no,,2026-11-20
  cy,2027-03,1,1,no,,2027-02-01
  di,2026-11,6,30,no,,
  """

test "dates stops at each end, which may leave no occurrence at all" with scenarios {
  with_file(full_header + undecided_with_ends, () => {
    expect run_command("dates in --from 2027-01-06 --years 1") == printed_under(dates_header, """
      ann,1,2026-10-30,old_module
      ann,2,2026-11-30,old_module
      ann,3,2026-12-30,old_module
      ann,4,2027-01-29,schedule
      ann,5,2027-02-26,schedule
      ann,6,2027-03-31,schedule
      ann,7,2027-04-30,schedule
      bo,1,2026-09-10,old_module
      bo,2,2026-10-12,old_module
      bo,3,2026-11-10,old_module
      di,1,2026-11-30,old_module
      di,2,2027-05-31,schedule
      di,3,2027-11-30,schedule
      """)
  })
}

test "plan and record give a schedule a switch, even after its end" with scenarios {
  with_file("{full_header}{undecided_with_ends}\n", () => {
    expect run_command("plan in --from 2027-01-06 --years 1") == printed_under(plan_header, """
      ann,switch,16,12,3,4,2026-12-30,2027-01-29
      bo,switch,17,0,0,5,2026-12-10,2027-01-11
      cy,switch,11,0,0,1,,2027-03-01
      di,switch,3,0,0,2,2026-11-30,2027-05-31
      """)
    expect run_command("record in --from 2027-01-06") == printed("""
      id,first_month,every_months,day,frozen,switch_at,ends_on
      ann,2026-10,1,31,no,4,2027-04-30
      bo,2026-09,1,10,no,5,2026-11-20
      cy,2027-03,1,1,no,1,2027-02-01
      di,2026-11,6,30,no,2,
      """)
  })
}

test "plan shows the dates beside a switch that's past both the report and the end" with scenarios {
  with_file("{full_header}ed,2026-10,1,31,no,32,2026-12-31", () => {
    expect run_command("plan in --from 2027-03-30 --years 1").stdout.lines()[1]
      == "ed,recorded,18,14,3,32,2029-04-30,2029-05-31"
  })
}

// The end splits ann's 6th, di's 6th, flo's 30th, hal's 3rd, bo's 4th and zed's 3rd and last.
const leaving = """
  ann,2026-10,1,31,no,,2027-03-30
  di,2026-10,1,last-friday,no,,2027-03-27
  ed,2026-10,1,31,no,,2027-03-31
  flo,2026-10,1,31,no,,2029-03-28
  gus,2026-10,1,31,no,4,2027-03-30
  hal,2026-10,1,31,no,,2026-12-30
  bo,2026-04,3,last-friday,no,,2027-01-25
  ivy,2026-10,1,31,no,,9999-12-31
  zed,9999-10,1,31,no,,9999-12-30
  """

test "plan proposes a switch only after an occurrence that the end splits" with scenarios {
  with_file(full_header + leaving, () => {
    expect run_command("plan in --from 2027-01-06 --years 1") == printed_under(plan_header, """
      ann,switch,16,12,3,7,2027-03-29,2027-04-30
      di,switch,16,11,5,7,2027-03-29,2027-04-30
      ed,switch,16,12,3,4,2026-12-30,2027-01-29
      flo,switch,16,12,3,31,2029-03-28,2029-04-30
      gus,recorded,16,12,3,4,2026-12-30,2027-01-29
      hal,switch,16,12,3,4,2026-12-30,2027-01-29
      bo,switch,8,7,7,5,2027-01-25,2027-04-30
      ivy,switch,16,12,3,4,2026-12-30,2027-01-29
      zed,no_safe_switch,1,0,0,,,
      """)
  })
}

test "dates neither skips nor adds a last occurrence, unless a recorded switch does"
    with scenarios {
  rows = """
    ann,2026-10,1,31,no,,2027-03-30
    di,2026-10,1,last-friday,no,,2027-03-27
    gus,2026-10,1,31,no,4,2027-03-30
    bo,2026-04,3,last-friday,no,,2027-01-25
    """
  with_file(full_header + rows, () => {
    expect run_command("dates in --from 2027-01-06 --years 1") == printed_under(dates_header, """
      ann,1,2026-10-30,old_module
      ann,2,2026-11-30,old_module
      ann,3,2026-12-30,old_module
      ann,4,2027-01-29,old_module
      ann,5,2027-02-26,old_module
      ann,6,2027-03-29,old_module
      di,1,2026-10-30,old_module
      di,2,2026-11-30,old_module
      di,3,2026-12-30,old_module
      di,4,2027-01-29,old_module
      di,5,2027-02-26,old_module
      gus,1,2026-10-30,old_module
      gus,2,2026-11-30,old_module
      gus,3,2026-12-30,old_module
      gus,4,2027-01-29,schedule
      gus,5,2027-02-26,schedule
      bo,1,2026-04-24,old_module
      bo,2,2026-07-24,old_module
      bo,3,2026-10-26,old_module
      bo,4,2027-01-25,old_module
      """)
  })
}

test "record fills in the switch after a split occurrence, if there's one by 9999" with scenarios {
  text = """
    id,first_month,every_months,day,frozen,ends_on,ends_on_2
    ann,2026-10,1,31,no,2027-03-30,x
    flo,2026-10,1,31,no,2029-03-28,
    zed,9999-10,1,31,no,9999-12-30,
    """
  with_file("{text}\n", () => {
    expect run_command("record in --from 2027-01-06") == printed("""
      id,first_month,every_months,day,frozen,ends_on,ends_on_2,switch_at
      ann,2026-10,1,31,no,2027-03-30,x,7
      flo,2026-10,1,31,no,2029-03-28,,31
      zed,9999-10,1,31,no,9999-12-30,,
      """)
  })
}

test "record leaves an ends_on cell as it's written" with scenarios {
  row = "ann,2026-10,1,31,no,{each(" 2027-04-30\t", `"2027-04-30"`, `""`, " ")}"
  with_file("{header.trim()}, ends_on\n{row}\n", () => {
    expect run_command("record in --from 2027-01-06")
      == printed("{header.trim()}, ends_on,switch_at\n{row},4")
  })
}

test "record keeps a byte-order mark and CRLF, and fills in no unsafe switch" with scenarios {
  with_file("\u{feff}{header.trim()}\r\ned,2020-01,100000,15,no\r\n", () => {
    expect run_command("record in --from 2027-01-06")
      == printed("\u{feff}{switch_header.trim()}\r\ned,2020-01,100000,15,no,\r")
  })
}

test "record takes the days that plan --years 1 takes, and no --years" with scenarios {
  with_rows("ann,9998-12,1,31,no", () => {
    expect run_command("record in --from {each("0001-01-01", "9998-12-31")}")
      == CommandResult { stdout: "{switch_header}ann,9998-12,1,31,no,1" }
    expect run_command("record in --from 9999-01-01")
      == refused("--from has to be before the year 9999 (see --help)")
    for options in ["", "--from 0000-12-31", "--from 2027-01-06 --years 1"] {
      result = run_command("record in {options}")
      expect result.exit_code == 2 and result.stdout == ""
    }
  })
}

test "record prints nothing if the old module fails, even for the last schedule" with scenarios {
  with_rows("ann,2027-01,12,6,no\nbo,2027-01,12,7,no", () => {
    Legacy.occurrences.answer_next(:ok(day_list("2027-01-06 2028-01-06")))
    Legacy.occurrences.answer_next(:malformed)
    expect run_command("record in --from 2027-01-06")
      == unfinished("bo: the old module didn't answer")
  })
}

test "record's output gives the same dates, and recording it again changes nothing" (
  drawn: [Customer; 4],
  offset: DayOffset,
  other_offset: DayOffset,
  years: FewYears,
) with scenarios {
  (from, later) = (day_at(min(offset, other_offset)), day_at(max(offset, other_offset)))
  only_once = Schedule { ..schedule_of("2026-01", 100_000, "15"), id: "once" }
  with_file(file_of(schedules_of(drawn) + [only_once]), () => {
    dates = run_command("dates in --from {from} --years {years}")
    recorded = run_command("record in --from {from}")
    expect dates.exit_code == 0 and recorded.exit_code == 0
    write_file("in", recorded.stdout)
    expect run_command("dates in --from {from} --years {years}") == dates
    for again in [from, later] { expect run_command("record in --from {again}") == recorded }
  })
}

test "due lists by date and then by place in the file, with each next date" with scenarios {
  rows = """
    zoe,2026-10,1,31,no,6
    bo,2026-04,3,last-friday,no,4
    cy,2026-10,1,31,yes,
    ann,2026-10,1,31,no,4
    di,2027-05,1,30,no,1
    ed,2026-11,1,27,no,1
    """
  with_file(switch_header + rows, () => {
    expect run_command("due in --first 2027-02-26 --last 2027-03-31")
      == printed_under(due_header, """
        2027-02-26,zoe,5,old_module,2027-03-31
        2027-02-26,cy,5,old_module,2027-03-29
        2027-02-26,ann,5,schedule,2027-03-31
        2027-02-26,ed,4,schedule,2027-03-29
        2027-03-29,cy,6,old_module,2027-04-28
        2027-03-29,ed,5,schedule,2027-04-27
        2027-03-31,zoe,6,schedule,2027-04-30
        2027-03-31,ann,6,schedule,2027-04-30
        """)
  })
}

test "without --last, due lists one day, after any weekend move" with scenarios {
  rows = """
    sat,2027-01,1,6,no,1
    fri,2027-01,1,5,no,1
    mon,2026-02,12,8,yes,
    sun,2026-11,3,7,no,9
    tue,2027-01,1,9,no,1
    """
  with_file(switch_header + rows, () => {
    expect run_command("due in --first 2027-02-08") == printed_under(due_header, """
      2027-02-08,sat,2,schedule,2027-03-08
      2027-02-08,mon,2,old_module,2028-02-08
      2027-02-08,sun,2,old_module,2027-05-07
      """)
    expect run_command("due in --first 2027-02-06") == CommandResult { stdout: due_header }
  })
}

test "due reaches the calendar's end, where there's no next date" with scenarios {
  with_file("{switch_header}ann,0001-01,1,31,no,2\nzed,9999-11,1,15,yes,\n", () => {
    expect run_command("due in --first 9999-11-30 --last 9999-12-31")
      == printed_under(due_header, """
        9999-11-30,ann,119987,schedule,9999-12-31
        9999-12-15,zed,2,old_module,
        9999-12-31,ann,119988,schedule,
        """)
  })
}

test "due refuses the first schedule that has no switch, due or not" with scenarios {
  rows = "ann,2026-10,1,31,no,{each(4, 6)}\nnewcomer,2028-06,1,15,no,\nbo,2026-10,1,31,no,\n"
  with_file(switch_header + rows, () => {
    expect run_command("due in --first 2027-01-29") == refused(
      "newcomer has no switch_at: use record to fill it in, or if plan finds no safe switch, enter one or freeze the schedule"
    )
    expect Legacy.occurrences never called
  })
}

test "due stops at each end, where there's no next date" with scenarios {
  with_file(full_header + decided_with_ends, () => {
    expect run_command("due in --first 2027-02-01 --last 2027-04-30")
      == printed_under(due_header, """
        2027-02-15,bo,5,schedule,
        2027-02-26,ann,5,schedule,2027-03-31
        2027-02-26,cy,5,old_module,
        2027-03-31,ann,6,schedule,
        2027-04-30,di,3,schedule,2027-07-30
        """)
  })
}

test "due refuses a schedule with no switch, even if it has ended or has no safe one"
    with scenarios {
  row = each("ed,2020-01,1,15,no,,2020-06-30", "ed,2020-01,100000,15,no,,")
  with_file(full_header + row, () => {
    expect run_command("due in --first 2027-01-29") == refused(
      "ed has no switch_at: use record to fill it in, or if plan finds no safe switch, enter one or freeze the schedule"
    )
  })
}

test "due's days have to be in order, and within the calendar" with scenarios {
  with_file("{switch_header}ann,2026-10,1,31,no,4\n", () => {
    expect run_command("due in --first 2027-01-29 --last 2027-01-28")
      == refused("--last is before --first (see --help)")
    for options in ["", "--last 2027-01-29", "--first 0000-12-31", "--first 2027-02-30"] {
      result = run_command("due in {options}")
      expect result.exit_code == 2 and result.stdout == ""
    }
  })
}

test "due prints nothing if the old module fails, even for the last schedule" with scenarios {
  with_file("{switch_header}ann,2026-10,1,31,no,4\ncy,2026-10,1,31,yes,\n", () => {
    Legacy.occurrences.answer_next(:malformed)
    expect run_command("due in --first 2027-01-29")
      == unfinished("cy: the old module didn't answer")
  })
}

// Freezes each schedule that `due` would refuse.
fn decided(drawn: [Customer]) -> List<Schedule> {
  schedules_of(drawn)
    .map(schedule => Schedule { ..schedule, is_frozen: schedule.switch_at is none })
}

test "however the days are cut into runs, due lists what the model does, on date's days" (
  drawn: [Customer; 4],
  cuts: [DayOffset; 4],
) with scenarios {
  (schedules, offsets) = (decided(drawn), cuts.sorted())
  with_file(file_of(schedules), () => {
    var lines = ""
    for i in 1..offsets.size {
      if offsets[i - 1] == offsets[i] { continue }
      result =
        run_command("due in --first {day_at(offsets[i - 1] + 1)} --last {day_at(offsets[i])}")
      expect result.exit_code == 0 and result.stdout.starts_with(due_header)
      lines.add(result.stdout.trim_prefix(due_header))
    }

    first = Date.from_day_number(day_at(offsets[0]).day_number() + 1)
    expect lines == model.due_lines(schedules, first, day_at(offsets[3]))
    for line in lines.lines() {
      cells = line.split(',').list()
      expect run_command("date in {cells[1]} {cells[2]}") == printed(cells[0])
    }
  })
}

// Each switch has a day when it's still to come and one when it has passed.
test "a run of due on each day lists what the model does, wherever the switch is" with scenarios {
  first_month = each("0001-01", "2027-01", "9999-08")
  var schedules = List<Schedule>()
  for due_day in ["1", "29", "31", "last-monday", "last-sunday"] {
    for (every_months, switch_at) in [(1, 1), (1, 2), (1, 3), (1, 4), (1, 5), (2, 2), (2, 3)] {
      schedule = schedule_of(first_month, every_months, due_day)
      schedules.push(Schedule { ..schedule, id: "c{schedules.size}", switch_at })
    }

    schedules.push(Schedule {
      ..schedule_of(first_month, 1, due_day),
      id: due_day,
      is_frozen: true,
    })
  }

  first = day("{first_month}-01")
  last = Date.from_day_number(first.day_number() + 152)
  with_file(file_of(schedules), () => {
    var lines = ""
    for date in first.through(last) {
      lines.add(run_command("due in --first {date}").stdout.trim_prefix(due_header))
    }

    expect lines == model.due_lines(schedules, first, last)
    expect run_command("due in --first {first} --last {last}").stdout == due_header + lines
  })
}

// Copies each schedule once for each of these ends, and gives each copy its own id.
fn with_each_end(schedules: [Schedule], ends: [Date]) -> List<Schedule> {
  var copies = List<Schedule>()
  for end in ends {
    for schedule in schedules {
      copies.push(with_end(Schedule { ..schedule, id: "c{copies.size}" }, "{end}"))
    }
  }

  copies
}

// The schedule frozen, undecided, and with a switch at its first occurrence and at a later one.
fn in_each_standing(schedule: Schedule) -> List<Schedule> {
  standings: List<(Bool, Int?)> = [(true, none), (false, none), (false, 1), (false, 4)]
  standings.map(((is_frozen, switch_at)) => Schedule { ..schedule, is_frozen, switch_at })
}

// The 122 days from this month's start, which fall just before, on and after four monthly dates.
fn four_months_from(month: Str) -> List<Date> {
  first = day("{month}-01")
  first.through(Date.from_day_number(first.day_number() + 121))
}

fn whole_month_of(date: Date) -> List<Date> {
  date.year_month().first_day().through(date.year_month().last_day())
}

test "the reports match the model, whichever day the end is on" with scenarios {
  (first_month, from) =
    each(("0001-01", "0001-02-10"), ("2027-01", "2027-02-10"), ("9999-09", "9998-12-31"))
  originals = in_each_standing(schedule_of(first_month, 1, each("1", "31", "last-monday")))
  expect_model_reports(with_each_end(originals, four_months_from(first_month)), day(from), 1)
}

test "due matches the model, whichever day the end is on" with scenarios {
  first_month = each("0001-01", "2027-01", "9999-09")
  originals = in_each_standing(schedule_of(first_month, 1, each("1", "31", "last-monday")))
    .filter(schedule => not schedule.needs_switch())
  schedules = with_each_end(originals, four_months_from(first_month))
  start = day("{first_month}-01").day_number()
  with_file(file_of(schedules), () => {
    for (from, to) in [(0, 121), (0, 58), (59, 87), (88, 121)] {
      (first, last) = (Date.from_day_number(start + from), Date.from_day_number(start + to))
      expect run_command("due in --first {first} --last {last}")
        == CommandResult { stdout: due_header + model.due_lines(schedules, first, last) }
    }
  })
}

// Drops this customer's rows that are after the end, and empties any next date that is.
fn cut_off(report: CommandResult, id: Str, end: Str, date_column: Size) -> CommandResult {
  var stdout = ""
  for line in report.stdout.lines() {
    var cells = line.split(',').list()
    if cells.has(id) {
      if cells[date_column] > end { continue }
      if cells.size == 5 and cells[4] > end { cells[4] = "" }
    }

    stdout.add(cells.join(",") + "\n")
  }

  CommandResult { stdout }
}

// This needs no model: the answers with an end are held against the answers without one.
test "entering an end takes away just the later dates, and changes nobody else's" (
  drawn: [Customer; 2],
  end_offset: DayOffset,
  offset: DayOffset,
  number: Months,
) with scenarios {
  (schedules, from, end) = (decided(drawn), day_at(offset), "{day_at(end_offset)}")
  id = schedules[0].id
  period = "in --from {from} --years 3"
  (dates, due) = ("dates {period}", "due in --first {from} --last 2031-12-31")
  unchanged: List<Text> = [
    "compare {period}",
    "plan {period}",
    "date in {schedules[1].id} {number}",
  ]
  with_file(file_of(schedules), () => {
    var expected = Map<Text, CommandResult>()
    for command in unchanged { expected[command] = run_command(command) }
    expected[dates] = cut_off(run_command(dates), id, end, date_column: 2)
    expected[due] = cut_off(run_command(due), id, end, date_column: 0)

    date = "date in {id} {number}"
    answer = run_command(date)
    expected[date] = if answer.stdout.trim() <= end {
      answer
    } else {
      refused("{id}: occurrence {number} is after ends_on, which is {end}")
    }

    write_file("in", file_of([with_end(schedules[0], end), schedules[1]]))
    for command, result in expected { expect run_command(command) == result }
  })
}

// The id and the number of each row that `dates` lists.
fn listed_numbers(arguments: Str) -> List<Text> {
  listed = run_command("dates in {arguments}")
  expect listed.exit_code == 0
  listed.stdout.lines()[1..].map(line => line.split(',').list()[..2].join(" "))
}

// This needs no model: a frozen copy of each schedule says what the old dates would have given.
test "a proposed switch leaves each customer just the occurrences that the old dates would" (
  customer: Customer,
  last_number: Months,
  offset: DayOffset,
) with scenarios {
  (schedule, from) = (customer.undecided(), day_at(offset))
  end = model.new_date(schedule, last_number) else panic("it's within the calendar")
  arguments = "--from {from} --years {max(end.year - from.year, 0) + 1}"
  leaving_copies = with_each_end([schedule], whole_month_of(end))
  with_file(file_of(leaving_copies.map(one => Schedule { ..one, is_frozen: true })), () => {
    expected = listed_numbers(arguments)
    write_file("in", file_of(leaving_copies))
    expect listed_numbers(arguments) == expected
    write_file("in", run_command("record in --from {from}").stdout)
    expect listed_numbers(arguments) == expected
  })
}

test "the reports match the model, however far off the end is" with scenarios {
  ends = whole_month_of(day("{each("2028-01", "2028-02", "2029-03", "2031-11")}-01"))
  schedule = schedule_of("2026-10", 1, each("31", "last-monday"))
  expect_model_reports(with_each_end([schedule], ends), day("2027-01-06"), each(1, 3))
}

test "plan and record stop with 3 if the old module fails for an end past the report"
    with scenarios {
  (command, stdout) =
    each(("plan in --from 2027-01-06 --years 1", plan_header), ("record in --from 2027-01-06", ""))
  with_file("{full_header}ann,2027-01,12,6,no,,2035-01-20", () => {
    Legacy.occurrences.answer_next(:ok(day_list("2027-01-06 2028-01-06")))
    Legacy.occurrences.answer_next(:malformed)
    expect run_command(command) == unfinished("ann: the old module didn't answer", stdout)
  })
}

type FewOccurrences = Int where 1 <= it <= 12

test "with no switch recorded, date and dates agree on what comes after the end" (
  customer: Customer,
  number: FewOccurrences,
  offset: DayOffset,
) with scenarios {
  (schedule, from) = (customer.undecided(), day_at(offset))
  new_date = model.new_date(schedule, number) else panic("it's within the calendar")
  old_date = model.old_date(schedule, number) else panic("it's within the calendar")

  // The answer can only change on either date, so these ends cover the whole month.
  ends = whole_month_of(new_date)
    .filter(end => [old_date, new_date].any(date => date.day - end.day is 0 | 1))
  schedules = with_each_end([schedule], ends)
  with_file(file_of(schedules), () => {
    listed = listed_numbers("--from {from} --years {max(new_date.year - from.year, 0) + 1}")
    for ending in schedules {
      end = ending.ends_on else panic("each has an end")
      expect run_command("date in {ending.id} {number}")
        == if listed.has("{ending.id} {number}") {
          printed("{if new_date <= end.day { new_date } else { old_date }}")
        } else {
          refused("{ending.id}: occurrence {number} is after ends_on, which is {end}")
        }
    }
  })
}

test "compare goes past an end, and shows a frozen schedule's differences too" with scenarios {
  text = """
    id,first_month,every_months,day,frozen,ends_on
    amy,2027-11,1,30,no,2027-12-31
    "Lee, Bo",2027-10,2,last-weekday,yes,
    sam,2027-11,2,last-monday,no,
    """
  with_file("{text}\n", () => {
    expect run_command("compare in --from 2027-03-01 --years 1") == printed("""
      id,number,old_date,new_date,shift_days
      amy,1,2027-11-30,2027-11-30,0
      amy,2,2027-12-30,2027-12-30,0
      amy,3,2028-01-31,2028-01-31,0
      amy,4,2028-02-29,2028-02-29,0
      amy,5,2028-03-29,2028-03-30,1
      "Lee, Bo",1,2027-10-29,2027-10-29,0
      "Lee, Bo",2,2027-12-29,2027-12-31,2
      "Lee, Bo",3,2028-02-29,2028-02-29,0
      sam,1,2027-11-29,2027-11-29,0
      sam,2,2028-01-31,2028-01-31,0
      sam,3,2028-03-29,2028-03-27,-2
      """)
  })
}

test "plan looks five years ahead by default, and takes other words for frozen" with scenarios {
  rows = """
    leap,2024-02,12,29,off
    ice,2024-02,12,29,TRUE
    late,2040-01,1,last-sunday,0
    once,2020-01,100000,15,f
    """
  with_rows("{rows}\n", () => {
    expect run_command("plan in --from 2027-01-06") == printed_under(plan_header, """
      leap,switch,8,1,1,4,2026-02-27,2027-02-26
      ice,frozen,8,1,1,,,
      late,switch,1,0,0,1,,2040-01-30
      once,no_safe_switch,1,0,0,,,
      """)
  })
}

test "due lists February 29 in a leap year, unless the schedule is frozen" with scenarios {
  with_file("\u{feff} \t\n{switch_header}leap,2024-02,12,29,no,4\nice,2024-02,12,29,yes,", () => {
    expect run_command("due in --first 2028-02-28 --last 2028-02-29")
      == printed_under(due_header, """
        2028-02-28,ice,5,old_module,2029-02-28
        2028-02-29,leap,5,schedule,2029-02-28
        """)
  })
}

test "record ignores a column whose heading is a typo for ends_on" with scenarios {
  text = """
    id,first_month,every_months,day,frozen,end_on
    ann,2026-10,1,31,no,2027-03-30
    once,2020-01,100000,15,no,
    bo,2026-04,3,last-friday,no,soon
    """
  stdout = """
    id,first_month,every_months,day,frozen,end_on,switch_at
    ann,2026-10,1,31,no,2027-03-30,4
    once,2020-01,100000,15,no,,
    bo,2026-04,3,last-friday,no,soon,4
    """
  with_file(text, () => {
    expect run_command("record in --from 2027-01-06") == CommandResult { stdout }
  })
}

test "an id that's repeated with spaces around it is refused, but not in another case"
    with scenarios {
  with_rows("ann,2026-10,1,31,no\nAnn,2026-10,1,15,no\n ann ,2027-01,1,1,yes\n", () => {
    expect run_command("plan in --from 2027-01-06")
      == refused("in: more than one schedule has the id ann")
  })
}

test "date doesn't find an id in another case" with scenarios {
  with_rows("ann,2026-10,1,31,no\n", () => {
    expect run_command("date in Ann 1") == refused("no schedule has the id Ann")
  })
}

test "date refuses the first occurrence after the year 9999" with scenarios {
  with_rows("zed,9999-11,1,15,no\n", () => {
    expect run_command("date in zed 3") == refused("zed: occurrence 3 is after the year 9999")
  })
}

test "an empty row with too few cells is refused" with scenarios {
  with_rows("ann,2026-10,1,31,no\n, ,\n", () => {
    expect run_command("dates in --from 2027-01-06")
      == refused("in: a row has a different number of cells than the header, on line 3")
  })
}
