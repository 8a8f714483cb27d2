// The command `record`: what it fills in and what it keeps, its options, and a failing old module.
import server/scenarios { CommandResult, read_file, run_command, write_file }
import ../helpers { day_list, header, switch_header }
import ../legacy { Legacy }
import ../main { every_command, printed, refused, unfinished, with_file, with_rows }

test "record adds a missing column to every row, and never writes the file" with scenarios {
  text = """
    id,first_month,every_months,day,frozen,note
    ann,2026-10,1,31,no,"by post, ""urgent\"\"\"

    "bo", 2026-04 ,3.0,last-friday,N,007
    ,,,,,
    cy,2026-10,1,31,yes,
    di,2027-05,1,30,no,new
    """
  stdout = """
    id,first_month,every_months,day,frozen,note,switch_at
    ann,2026-10,1,31,no,"by post, ""urgent\"\"\",4

    "bo", 2026-04 ,3.0,last-friday,N,007,4
    ,,,,,,
    cy,2026-10,1,31,yes,,
    di,2027-05,1,30,no,new,1
    """
  with_file(text, () => {
    expect run_command("record in --from 2027-01-06") == CommandResult { stdout }
    expect read_file("in") == text
  })
}

test "record replaces a whole empty cell, and leaves the others as written" with scenarios {
  text = """
    note,switch_at,id,first_month,every_months,day,frozen
    "a,,b",4.0,ann,2026-10,1,31,no
    "c,,d","",bo,2026-04,3,last-friday,no
    , ,cy,2026-10,1,31,yes
    , ,ed,2026-10,1,31,no
    """
  with_file("{text}\n", () => {
    expect run_command("record in --from 2027-03-30") == printed("""
      note,switch_at,id,first_month,every_months,day,frozen
      "a,,b",4.0,ann,2026-10,1,31,no
      "c,,d",5,bo,2026-04,3,last-friday,no
      , ,cy,2026-10,1,31,yes
      ,11,ed,2026-10,1,31,no
      """)
  })
}

test "an empty row or line may have spaces and tabs, which record keeps" with scenarios {
  rows = ", , , ,\nann,2026-10,1,31,no\n \t\n\" \",,\t,, \nbo,2026-04,3,last-friday,no\n"
  filled = ", , , ,,\nann,2026-10,1,31,no,4\n \t\n\" \",,\t,, ,\nbo,2026-04,3,last-friday,no,4\n"
  with_rows(rows, () => {
    expect run_command("record in --from 2027-01-06")
      == CommandResult { stdout: switch_header + filled }
    write_file("in", switch_header + filled)
    for command in every_command { expect run_command(command).exit_code == 0 }
  })
}

test "record keeps a byte-order mark and CRLF, and fills in no unsafe switch" with scenarios {
  with_file("\u{feff}{header.trim()}\r\ned,2020-01,100000,15,no\r\n", () => {
    expect run_command("record in --from 2027-01-06")
      == printed("\u{feff}{switch_header.trim()}\r\ned,2020-01,100000,15,no,\r")
  })
}

test "record leaves an ends_on cell as it's written" with scenarios {
  row = "ann,2026-10,1,31,no,{each(" 2027-04-30\t", `"2027-04-30"`, `""`, " ")}"
  with_file("{header.trim()}, ends_on\n{row}\n", () => {
    expect run_command("record in --from 2027-01-06")
      == printed("{header.trim()}, ends_on,switch_at\n{row},4")
  })
}

test "record ignores a column whose heading is a typo for ends_on" with scenarios {
  text = """
    id,first_month,every_months,day,frozen,end_on
    ann,2026-10,1,31,no,2027-03-30
    once,2020-01,100000,15,no,
    bo,2026-04,3,last-friday,no,soon
    """
  stdout = """
    id,first_month,every_months,day,frozen,end_on,switch_at
    ann,2026-10,1,31,no,2027-03-30,4
    once,2020-01,100000,15,no,,
    bo,2026-04,3,last-friday,no,soon,4
    """
  with_file(text, () => {
    expect run_command("record in --from 2027-01-06") == CommandResult { stdout }
  })
}

test "record fills in the switch after a split occurrence, if there's one by 9999" with scenarios {
  text = """
    id,first_month,every_months,day,frozen,ends_on,ends_on_2
    ann,2026-10,1,31,no,2027-03-30,x
    flo,2026-10,1,31,no,2029-03-28,
    zed,9999-10,1,31,no,9999-12-30,
    """
  with_file("{text}\n", () => {
    expect run_command("record in --from 2027-01-06") == printed("""
      id,first_month,every_months,day,frozen,ends_on,ends_on_2,switch_at
      ann,2026-10,1,31,no,2027-03-30,x,7
      flo,2026-10,1,31,no,2029-03-28,,31
      zed,9999-10,1,31,no,9999-12-30,,
      """)
  })
}

test "record takes the days that plan --years 1 takes, and no --years" with scenarios {
  with_rows("ann,9998-12,1,31,no", () => {
    expect run_command("record in --from {each("0001-01-01", "9998-12-31")}")
      == CommandResult { stdout: "{switch_header}ann,9998-12,1,31,no,1" }
    expect run_command("record in --from 9999-01-01")
      == refused("--from has to be before the year 9999 (see --help)")
    for options in ["", "--from 0000-12-31", "--from 2027-01-06 --years 1"] {
      result = run_command("record in {options}")
      expect result.exit_code == 2 and result.stdout == ""
    }
  })
}

test "record prints nothing if the old module fails, even for the last schedule" with scenarios {
  with_rows("ann,2027-01,12,6,no\nbo,2027-01,12,7,no", () => {
    Legacy.occurrences.answer_next(:ok(day_list("2027-01-06 2028-01-06")))
    Legacy.occurrences.answer_next(:malformed)
    expect run_command("record in --from 2027-01-06")
      == unfinished("bo: the old module didn't answer")
  })
}
