// The command `date`: its answers, its refusals, ends, and then a failing old module.
import server/scenarios { CommandResult, run_command }
import ../helpers { full_header, switch_header }
import ../legacy { Legacy }
import ../main { printed, refused, unfinished, with_file, with_rows }
import ./samples { customers, decided_with_ends }

test "date prints any occurrence, and a frozen schedule's is the old one" with scenarios {
  with_rows(customers, () => {
    expect run_command("date in ann 6") == CommandResult { stdout: "2027-03-31\n" }
    expect run_command("date in bo 4") == CommandResult { stdout: "2027-01-29\n" }
    expect run_command("date in cy 6") == CommandResult { stdout: "2027-03-29\n" }
  })
}

test "date gives the old date before a recorded switch, and the new one from it on" with scenarios {
  (text, number, date) = each(
    ("{switch_header}ann,2026-10,1,31,no,4\n", 3, "2026-12-30"),
    (
      "id,switch_at,first_month,every_months,day,frozen,note\r\n\r\n"
        + "ann,6,2026-10,1,31,no,\"by post, \"\"urgent\"\"\"\r\n",
      6,
      "2027-03-31",
    ),
  )
  with_file(text, () => { expect run_command("date in ann {number}") == printed(date) })
}

test "date refuses an occurrence that doesn't exist" with scenarios {
  with_rows(customers, () => {
    expect run_command("date in di 1") == refused("no schedule has the id di")
    expect run_command("date in ann 0").exit_code == 2
    for id in ["ann", "cy"] {
      expect run_command("date in {id} 9223372036854775807")
        == refused("{id}: occurrence 9223372036854775807 is after the year 9999")
    }
  })
}

test "date refuses the first occurrence after the year 9999" with scenarios {
  with_rows("zed,9999-11,1,15,no\n", () => {
    expect run_command("date in zed 3") == refused("zed: occurrence 3 is after the year 9999")
  })
}

test "date doesn't find an id in another case" with scenarios {
  with_rows("ann,2026-10,1,31,no\n", () => {
    expect run_command("date in Ann 1") == refused("no schedule has the id Ann")
  })
}

test "date gives an occurrence on the last day, and refuses any later one" with scenarios {
  with_file(full_header + decided_with_ends, () => {
    expect run_command("date in ann 6") == printed("2027-03-31")
    expect run_command("date in bo 6")
      == refused("bo: occurrence 6 is after ends_on, which is 2027-03-14")
    for number in [6, Int.max_value()] {
      expect run_command("date in cy {number}")
        == refused("cy: occurrence {number} is after ends_on, which is 2027-02-28")
    }
  })
}

// A weekend moves the first two forward and back. The rest have the old date March 29, and the new
// date March 31.
test "an end is compared with the date that the customer gets" with scenarios {
  (cells, number, day_before, date) = each(
    ("6,no,1", 5, "2027-02-07", "2027-02-08"),
    ("31,no,1", 4, "2027-01-28", "2027-01-29"),
    ("31,yes,", 6, "2027-03-28", "2027-03-29"),
    ("31,no,7", 6, "2027-03-28", "2027-03-29"),
    ("31,no,6", 6, "2027-03-30", "2027-03-31"),
    ("31,no,", 6, "2027-03-28", "2027-03-29"),
  )
  rows = "ann,2026-10,1,{cells},{date}\nbo,2026-10,1,{cells},{day_before}"
  with_file(full_header + rows, () => {
    expect run_command("date in ann {number}") == printed(date)
    expect run_command("date in bo {number}")
      == refused("bo: occurrence {number} is after ends_on, which is {day_before}")
  })
}

// ann's 3rd has the old date December 30 and the new date December 31. di's 6th has the old date
// March 29 and the new date March 26.
test "with no switch recorded, date goes by a split occurrence's old date" with scenarios {
  rows = "ann,2026-10,1,31,no,,2026-12-30\ndi,2026-10,1,last-friday,no,,2027-03-27"
  with_file(full_header + rows, () => {
    expect run_command("date in ann 3") == printed("2026-12-30")
    expect run_command("date in di 6")
      == refused("di: occurrence 6 is after ends_on, which is 2027-03-27")
  })
}

test "with no switch recorded, date needs the old module only where the end could split"
    with scenarios {
  rows = "ann,2026-10,1,31,no,,2027-03-30\ned,2026-10,1,31,no,,2027-03-31"
  with_file(full_header + rows, () => {
    Legacy.occurrences.answer_next(:malformed)
    expect run_command("date in ed 6") == printed("2027-03-31")
    expect run_command("date in ann 3") == printed("2026-12-31")
    expect run_command("date in ann 7").exit_code == 2
    expect run_command("date in ann 6") == unfinished("ann: the old module didn't answer")
  })
}

test "if the old module fails, date has no answer for a frozen schedule" with scenarios {
  with_rows(customers, () => {
    Legacy.occurrences.answer_next(:malformed)
    expect run_command("date in ann 6") == printed("2027-03-31")
    expect run_command("date in cy 6") == unfinished("cy: the old module didn't answer")
  })
}
