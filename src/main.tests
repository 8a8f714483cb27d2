// Runs the real main on a simulated machine, with the real Python, and tests what the commands have
// in common: how they refuse a file or a period, and then how they stop partway. The tests in
// commands/ use the helpers here. There's a file for each command, and two that span them.
import glue
import sim
import time { Date }
import server/scenarios { CommandResult, run_command, start_command }
import ./helpers { day_list, header, switch_header }
import ./legacy { Interval, Legacy }
import ./commands/samples { customers, dates_header }

pub const every_command: List<Text> = [
  "date in ann 1",
  "compare in --from 2027-01-06",
  "plan in --from 2027-01-06",
  "dates in --from 2027-01-06",
  "record in --from 2027-01-06",
  "due in --first 2027-01-06",
]

// Runs a test's commands on a machine that has this text in the file `in`.
pub fn with_file(text: Str, scene: fn()) {
  scenarios.run(main, autostart: false, files: [("in", text)], scene)
}

pub fn with_rows(rows: Str, scene: fn()) { with_file(header + rows, scene) }

pub fn printed(lines: Str) -> CommandResult { CommandResult { stdout: "{lines}\n" } }

pub fn printed_under(headings: Str, rows: Str) -> CommandResult { printed(headings + rows) }

pub fn refused(message: Str) -> CommandResult {
  CommandResult { exit_code: 2, stderr: "monthly-dates: {message}\n" }
}

// `stdout` is what had been printed by the time that the command stopped.
pub fn unfinished(message: Str, stdout: Str = "") -> CommandResult {
  CommandResult { exit_code: 3, stdout, stderr: "monthly-dates: {message}\n" }
}

// A call of the real Python panics like this if its process is killed.
shared type CrashingModule {}

CrashingModule is Legacy {
  fn occurrences(self, _first: Date, _every_months: Interval, _count: Size) -> Legacy.occurrences {
    panic("the library's process ended")
  }
}

test "a file that's missing or has a mistake is refused" with scenarios {
  with_rows("ann,2026-10,1,31,no\nbo,2026-10,1,32,no", () => {
    expect run_command("date x ann 1") == refused(`"x": no such file or folder`)
    expect run_command("date in ann 1")
      == refused("in: day: must be 1 to 31, last-weekday, or a name such as last-friday, on line 3")
  })
}

test "a row that's pasted again with a no-break space after its id is refused" with scenarios {
  with_rows("ann,2026-10,12,31,no\nann\u{a0},2026-10,12,31,no", () => {
    expect run_command("dates in --from 2027-01-06 --years 1")
      == refused("in: id: can't begin or end with a blank character, on line 3")
  })
}

test "an id that's repeated with spaces around it is refused, but not in another case"
    with scenarios {
  with_rows("ann,2026-10,1,31,no\nAnn,2026-10,1,15,no\n ann ,2027-01,1,1,yes\n", () => {
    expect run_command("plan in --from 2027-01-06")
      == refused("in: more than one schedule has the id ann")
  })
}

test "two ditto marks don't hide a customer" with scenarios {
  text = """
    id,first_month,every_months,day,frozen,note
    ann,2026-10,1,31,no,by post
    bo,2026-04,3,last-friday,no,"
    cy,2026-10,1,31,yes,"
    """
  with_file("{text}\n", () => {
    for command in every_command {
      expect run_command(command)
        == refused("in: a cell has a line break, on line 3 (perhaps a quote isn't closed)")
    }
  })
}

test "an empty row with too few cells is refused" with scenarios {
  with_rows("ann,2026-10,1,31,no\n, ,\n", () => {
    expect run_command("dates in --from 2027-01-06")
      == refused("in: a row has a different number of cells than the header, on line 3")
  })
}

test "every command refuses a file with a switch_at that can't be kept" with scenarios {
  (row, message) = each(
    ("cy,2026-10,1,31,yes,4", "a frozen schedule can't have a switch_at"),
    ("bo,2026-10,1,31,no,0", "switch_at: must be at least 1"),
    ("zed,9999-11,1,15,no,3", "switch_at is an occurrence after the year 9999"),
  )
  with_file("{switch_header}ann,2026-10,1,31,no,4\n{row}\n", () => {
    for command in every_command {
      expect run_command(command) == refused("in: {message}, on line 3")
    }
  })
}

test "every command refuses a file with an ends_on that isn't a day" with scenarios {
  text = """
    id,first_month,every_months,day,frozen,ends_on
    ann,2026-10,1,31,no,
    bo,2026-10,1,15,no,2027-02-30
    """
  with_file(text, () => {
    for command in every_command {
      expect run_command(command)
        == refused("in: ends_on: must be a day as YYYY-MM-DD, in the years 1 to 9999, on line 3")
    }
  })
}

test "every command refuses a heading that's nearly switch_at" with scenarios {
  with_file("id,first_month,every_months,day,frozen,Switch At\nann,2026-10,1,31,no,4\n", () => {
    for command in every_command {
      expect run_command(command)
        == refused(`in: the heading "Switch At" has to be spelled switch_at`)
    }
  })
}

test "every command refuses a heading that's nearly ends_on" with scenarios {
  with_file("{switch_header.trim()},Ends On\nann,2026-10,1,31,no,4,2026-12-31\n", () => {
    for command in every_command {
      expect run_command(command) == refused(`in: the heading "Ends On" has to be spelled ends_on`)
    }
  })
}

test "every command refuses a heading with an unseen character, and shows it" with scenarios {
  (heading, row, message) = each(
    (
      "ends_on\u{a0}",
      "cy,2026-10,1,31,yes,2027-02-28",
      `the heading "ends_on<U+00A0>" has to be spelled ends_on`,
    ),
    (
      "switch_at\u{200b}",
      "ann,2026-10,1,31,no,4",
      `the heading "switch_at<U+200B>" has to be spelled switch_at`,
    ),
  )
  with_file("{header.trim()},{heading}\n{row}\n", () => {
    for command in every_command { expect run_command(command) == refused("in: {message}") }
  })
}

test "a period has to be given, and has to fit the calendar" with scenarios {
  with_rows(customers, () => {
    for options in ["", "--from 2027-02-30", "--from 2027-01-06 --years 0", "--from 9995-01-01"] {
      result = run_command("compare in {options}")
      expect result.exit_code == 2 and result.stdout == ""
    }
  })
}

test "a period starts in the year 1 at the earliest" with scenarios {
  with_rows("ann,0001-01,12,1,no", () => {
    for command in ["compare", "plan", "dates"] {
      for from in ["0000-01-06", "0000-12-31"] {
        expect run_command("{command} in --from {from}")
          == refused("--from: can't be before 0001-01-01 (see --help)")
      }
    }

    expect run_command("dates in --from 0001-01-01 --years 1") == printed_under(dates_header, """
      ann,1,0001-01-01,schedule
      ann,2,0002-01-01,schedule
      """)
  })
}

test "a reader that goes away ends the command with 141" with scenarios {
  with_rows(customers, () => {
    process = start_command("dates in --from 2027-01-06")
    process.close_output()
    expect process.wait_for_exit(1m) == 141
  })
}

test "a failure in the old module stops the report with 3" with scenarios {
  with_rows(customers, () => {
    Legacy.occurrences.answer_next(:ok([]))
    expect run_command("dates in --from 2027-01-06")
      == unfinished("ann: the old module gave the wrong number of dates", stdout: dates_header)
  })
}

test "a report stops at the schedule where the old module fails" with scenarios {
  with_rows("ann,2027-01,12,6,no\nbo,2027-01,12,7,no\ncy,2027-01,12,8,no", () => {
    Legacy.occurrences.answer_next(:ok(day_list("2027-01-06 2028-01-06")))
    Legacy.occurrences.answer_next(:ok(day_list("2027-01-07 2027-01-07")))
    expect run_command("dates in --from 2027-01-06 --years 1") == unfinished(
      "bo: the old module gave dates that repeat or go backward",
      stdout: "{dates_header}ann,1,2027-01-06,schedule\nann,2,2028-01-06,schedule\n",
    )
  })
}

test "old dates that overrun a recorded switch are never printed" with scenarios {
  (command, stdout) =
    each(("date in ann 2", ""), ("dates in --from 2027-01-06 --years 1", dates_header))
  with_file("{switch_header}ann,2027-01,12,8,no,3", () => {
    Legacy.occurrences.answer_next(:ok(day_list("2027-01-08 2029-01-08")))
    message = "ann: the old module gave a date that isn't before the new date of switch_at"
    expect run_command(command) == unfinished(message, stdout)
  })
}

test "an exception in the old module is shown, and ends with 3" with scenarios {
  with_rows(customers, () => {
    Legacy.occurrences.answer_next(:failed(glue.LibraryError {
      message: "ValueError: no such day",
    }))

    expect run_command("date in cy 6")
      == unfinished("cy: the old module failed: ValueError: no such day")
  })
}

test "a crash of the old module ends with 3" with Legacy = CrashingModule {}, scenarios {
  sim.allow_panics(1)
  with_rows(customers, () => {
    expect run_command("dates in --from 2027-01-06")
      == unfinished("ann: the old module didn't answer", stdout: dates_header)
  })
}
