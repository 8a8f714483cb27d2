// The command `due`: its lists, its refusals, and then a failing old module.
import server/scenarios { CommandResult, run_command }
import ../helpers { full_header, switch_header }
import ../legacy { Legacy }
import ../main { printed_under, refused, unfinished, with_file }
import ./samples { decided_with_ends, due_header }

test "due lists by date and then by place in the file, with each next date" with scenarios {
  rows = """
    zoe,2026-10,1,31,no,6
    bo,2026-04,3,last-friday,no,4
    cy,2026-10,1,31,yes,
    ann,2026-10,1,31,no,4
    di,2027-05,1,30,no,1
    ed,2026-11,1,27,no,1
    """
  with_file(switch_header + rows, () => {
    expect run_command("due in --first 2027-02-26 --last 2027-03-31")
      == printed_under(due_header, """
        2027-02-26,zoe,5,old_module,2027-03-31
        2027-02-26,cy,5,old_module,2027-03-29
        2027-02-26,ann,5,schedule,2027-03-31
        2027-02-26,ed,4,schedule,2027-03-29
        2027-03-29,cy,6,old_module,2027-04-28
        2027-03-29,ed,5,schedule,2027-04-27
        2027-03-31,zoe,6,schedule,2027-04-30
        2027-03-31,ann,6,schedule,2027-04-30
        """)
  })
}

test "without --last, due lists one day, after any weekend move" with scenarios {
  rows = """
    sat,2027-01,1,6,no,1
    fri,2027-01,1,5,no,1
    mon,2026-02,12,8,yes,
    sun,2026-11,3,7,no,9
    tue,2027-01,1,9,no,1
    """
  with_file(switch_header + rows, () => {
    expect run_command("due in --first 2027-02-08") == printed_under(due_header, """
      2027-02-08,sat,2,schedule,2027-03-08
      2027-02-08,mon,2,old_module,2028-02-08
      2027-02-08,sun,2,old_module,2027-05-07
      """)
    expect run_command("due in --first 2027-02-06") == CommandResult { stdout: due_header }
  })
}

test "due lists February 29 in a leap year, unless the schedule is frozen" with scenarios {
  with_file("\u{feff} \t\n{switch_header}leap,2024-02,12,29,no,4\nice,2024-02,12,29,yes,", () => {
    expect run_command("due in --first 2028-02-28 --last 2028-02-29")
      == printed_under(due_header, """
        2028-02-28,ice,5,old_module,2029-02-28
        2028-02-29,leap,5,schedule,2029-02-28
        """)
  })
}

test "due reaches the calendar's end, where there's no next date" with scenarios {
  with_file("{switch_header}ann,0001-01,1,31,no,2\nzed,9999-11,1,15,yes,\n", () => {
    expect run_command("due in --first 9999-11-30 --last 9999-12-31")
      == printed_under(due_header, """
        9999-11-30,ann,119987,schedule,9999-12-31
        9999-12-15,zed,2,old_module,
        9999-12-31,ann,119988,schedule,
        """)
  })
}

test "due stops at each end, where there's no next date" with scenarios {
  with_file(full_header + decided_with_ends, () => {
    expect run_command("due in --first 2027-02-01 --last 2027-04-30")
      == printed_under(due_header, """
        2027-02-15,bo,5,schedule,
        2027-02-26,ann,5,schedule,2027-03-31
        2027-02-26,cy,5,old_module,
        2027-03-31,ann,6,schedule,
        2027-04-30,di,3,schedule,2027-07-30
        """)
  })
}

test "due refuses the first schedule that has no switch, due or not" with scenarios {
  rows = "ann,2026-10,1,31,no,{each(4, 6)}\nnewcomer,2028-06,1,15,no,\nbo,2026-10,1,31,no,\n"
  with_file(switch_header + rows, () => {
    expect run_command("due in --first 2027-01-29") == refused(
      "newcomer has no switch_at: use record to fill it in, or if plan finds no safe switch, enter one or freeze the schedule"
    )
    expect Legacy.occurrences never called
  })
}

test "due refuses a schedule with no switch, even if it has ended or has no safe one"
    with scenarios {
  row = each("ed,2020-01,1,15,no,,2020-06-30", "ed,2020-01,100000,15,no,,")
  with_file(full_header + row, () => {
    expect run_command("due in --first 2027-01-29") == refused(
      "ed has no switch_at: use record to fill it in, or if plan finds no safe switch, enter one or freeze the schedule"
    )
  })
}

test "due's days have to be in order, and within the calendar" with scenarios {
  with_file("{switch_header}ann,2026-10,1,31,no,4\n", () => {
    expect run_command("due in --first 2027-01-29 --last 2027-01-28")
      == refused("--last is before --first (see --help)")
    for options in ["", "--last 2027-01-29", "--first 0000-12-31", "--first 2027-02-30"] {
      result = run_command("due in {options}")
      expect result.exit_code == 2 and result.stdout == ""
    }
  })
}

test "due prints nothing if the old module fails, even for the last schedule" with scenarios {
  with_file("{switch_header}ann,2026-10,1,31,no,4\ncy,2026-10,1,31,yes,\n", () => {
    Legacy.occurrences.answer_next(:malformed)
    expect run_command("due in --first 2027-01-29")
      == unfinished("cy: the old module didn't answer")
  })
}
