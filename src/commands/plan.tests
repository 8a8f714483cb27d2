// The command `plan`: proposed and recorded switches, ends, and then a failing old module.
import server/scenarios { run_command }
import ../helpers { day_list, full_header, switch_header }
import ../legacy { Legacy }
import ../main { printed, printed_under, unfinished, with_file, with_rows }
import ./samples { customers, plan_header, undecided_with_ends }

// The end splits ann's 6th, di's 6th, flo's 30th, hal's 3rd, bo's 4th and zed's 3rd and last.
const leaving = """
  ann,2026-10,1,31,no,,2027-03-30
  di,2026-10,1,last-friday,no,,2027-03-27
  ed,2026-10,1,31,no,,2027-03-31
  flo,2026-10,1,31,no,,2029-03-28
  gus,2026-10,1,31,no,4,2027-03-30
  hal,2026-10,1,31,no,,2026-12-30
  bo,2026-04,3,last-friday,no,,2027-01-25
  ivy,2026-10,1,31,no,,9999-12-31
  zed,9999-10,1,31,no,,9999-12-30
  """

test "plan proposes a switch for each schedule that can have one" with scenarios {
  with_rows("{customers}\ndi,2030-01,1,15,no\ned,2020-01,100000,15,no", () => {
    expect run_command("plan in --from 2027-01-06 --years 1") == printed_under(plan_header, """
      ann,switch,16,12,3,4,2026-12-30,2027-01-29
      bo,switch,8,7,7,4,2026-10-26,2027-01-29
      cy,frozen,16,12,3,,,
      di,switch,1,0,0,1,,2030-01-15
      ed,no_safe_switch,1,0,0,,,
      """)
  })
}

test "plan looks five years ahead by default, and takes other words for frozen" with scenarios {
  rows = """
    leap,2024-02,12,29,off
    ice,2024-02,12,29,TRUE
    late,2040-01,1,last-sunday,0
    once,2020-01,100000,15,f
    """
  with_rows("{rows}\n", () => {
    expect run_command("plan in --from 2027-01-06") == printed_under(plan_header, """
      leap,switch,8,1,1,4,2026-02-27,2027-02-26
      ice,frozen,8,1,1,,,
      late,switch,1,0,0,1,,2040-01-30
      once,no_safe_switch,1,0,0,,,
      """)
  })
}

test "plan shows a recorded switch, even one that's past the report's end" with scenarios {
  rows = """
    ann,2026-10,1,31,no,4
    bo,2026-04,3,last-friday,no,
    cy,2026-10,1,31,yes,
    di,2026-10,1,31,no,1
    ed,2026-10,1,31,no,32
    """
  with_file(switch_header + rows, () => {
    expect run_command("plan in --from 2027-03-30 --years 1") == printed_under(plan_header, """
      ann,recorded,18,14,3,4,2026-12-30,2027-01-29
      bo,switch,8,7,7,5,2027-01-25,2027-04-30
      cy,frozen,18,14,3,,,
      di,recorded,18,14,3,1,,2026-10-30
      ed,recorded,18,14,3,32,2029-04-30,2029-05-31
      """)
  })
}

test "plan and record give a schedule a switch, even after its end" with scenarios {
  with_file("{full_header}{undecided_with_ends}\n", () => {
    expect run_command("plan in --from 2027-01-06 --years 1") == printed_under(plan_header, """
      ann,switch,16,12,3,4,2026-12-30,2027-01-29
      bo,switch,17,0,0,5,2026-12-10,2027-01-11
      cy,switch,11,0,0,1,,2027-03-01
      di,switch,3,0,0,2,2026-11-30,2027-05-31
      """)
    expect run_command("record in --from 2027-01-06") == printed("""
      id,first_month,every_months,day,frozen,switch_at,ends_on
      ann,2026-10,1,31,no,4,2027-04-30
      bo,2026-09,1,10,no,5,2026-11-20
      cy,2027-03,1,1,no,1,2027-02-01
      di,2026-11,6,30,no,2,
      """)
  })
}

test "plan shows the dates beside a switch that's past both the report and the end" with scenarios {
  with_file("{full_header}ed,2026-10,1,31,no,32,2026-12-31", () => {
    expect run_command("plan in --from 2027-03-30 --years 1").stdout.lines()[1]
      == "ed,recorded,18,14,3,32,2029-04-30,2029-05-31"
  })
}

test "plan proposes a switch only after an occurrence that the end splits" with scenarios {
  with_file(full_header + leaving, () => {
    expect run_command("plan in --from 2027-01-06 --years 1") == printed_under(plan_header, """
      ann,switch,16,12,3,7,2027-03-29,2027-04-30
      di,switch,16,11,5,7,2027-03-29,2027-04-30
      ed,switch,16,12,3,4,2026-12-30,2027-01-29
      flo,switch,16,12,3,31,2029-03-28,2029-04-30
      gus,recorded,16,12,3,4,2026-12-30,2027-01-29
      hal,switch,16,12,3,4,2026-12-30,2027-01-29
      bo,switch,8,7,7,5,2027-01-25,2027-04-30
      ivy,switch,16,12,3,4,2026-12-30,2027-01-29
      zed,no_safe_switch,1,0,0,,,
      """)
  })
}

test "plan stops with 3 if the old module fails for a switch past the report's end" with scenarios {
  with_file("{switch_header}ann,2027-01,12,6,no,9", () => {
    Legacy.occurrences.answer_next(:ok(day_list("2027-01-06 2028-01-06")))
    Legacy.occurrences.answer_next(:malformed)
    expect run_command("plan in --from 2027-01-06 --years 1")
      == unfinished("ann: the old module didn't answer", stdout: plan_header)
  })
}

test "plan and record stop with 3 if the old module fails for an end past the report"
    with scenarios {
  (command, stdout) =
    each(("plan in --from 2027-01-06 --years 1", plan_header), ("record in --from 2027-01-06", ""))
  with_file("{full_header}ann,2027-01,12,6,no,,2035-01-20", () => {
    Legacy.occurrences.answer_next(:ok(day_list("2027-01-06 2028-01-06")))
    Legacy.occurrences.answer_next(:malformed)
    expect run_command(command) == unfinished("ann: the old module didn't answer", stdout)
  })
}
