// The command `dates`: proposed and recorded switches, and then ends.
import server/scenarios { run_command }
import ../helpers { full_header, switch_header }
import ../main { printed_under, with_file, with_rows }
import ./samples { dates_header, undecided_with_ends }

test "dates lists each occurrence once, and a frozen schedule keeps its old dates" with scenarios {
  with_rows("ann,2026-09,3,31,no\ncy,2026-09,3,31,yes", () => {
    expect run_command("dates in --from 2026-12-31 --years 1") == printed_under(dates_header, """
      ann,1,2026-09-30,old_module
      ann,2,2026-12-30,old_module
      ann,3,2027-03-30,old_module
      ann,4,2027-06-30,schedule
      ann,5,2027-09-30,schedule
      ann,6,2027-12-31,schedule
      cy,1,2026-09-30,old_module
      cy,2,2026-12-30,old_module
      cy,3,2027-03-30,old_module
      cy,4,2027-06-30,old_module
      cy,5,2027-09-30,old_module
      cy,6,2027-12-30,old_module
      """)
  })
}

test "a later --from skips no occurrence once the switch is recorded" with scenarios {
  with_file("{switch_header}ann,2026-10,1,31,no,4\n", () => {
    expect run_command("dates in --from 2027-03-30 --years 1") == printed_under(dates_header, """
      ann,1,2026-10-30,old_module
      ann,2,2026-11-30,old_module
      ann,3,2026-12-30,old_module
      ann,4,2027-01-29,schedule
      ann,5,2027-02-26,schedule
      ann,6,2027-03-31,schedule
      ann,7,2027-04-30,schedule
      ann,8,2027-05-31,schedule
      ann,9,2027-06-30,schedule
      ann,10,2027-07-30,schedule
      ann,11,2027-08-31,schedule
      ann,12,2027-09-30,schedule
      ann,13,2027-10-29,schedule
      ann,14,2027-11-30,schedule
      ann,15,2027-12-31,schedule
      ann,16,2028-01-31,schedule
      ann,17,2028-02-29,schedule
      ann,18,2028-03-31,schedule
      """)
  })
}

test "dates stops at each end, which may leave no occurrence at all" with scenarios {
  with_file(full_header + undecided_with_ends, () => {
    expect run_command("dates in --from 2027-01-06 --years 1") == printed_under(dates_header, """
      ann,1,2026-10-30,old_module
      ann,2,2026-11-30,old_module
      ann,3,2026-12-30,old_module
      ann,4,2027-01-29,schedule
      ann,5,2027-02-26,schedule
      ann,6,2027-03-31,schedule
      ann,7,2027-04-30,schedule
      bo,1,2026-09-10,old_module
      bo,2,2026-10-12,old_module
      bo,3,2026-11-10,old_module
      di,1,2026-11-30,old_module
      di,2,2027-05-31,schedule
      di,3,2027-11-30,schedule
      """)
  })
}

test "dates neither skips nor adds a last occurrence, unless a recorded switch does"
    with scenarios {
  rows = """
    ann,2026-10,1,31,no,,2027-03-30
    di,2026-10,1,last-friday,no,,2027-03-27
    gus,2026-10,1,31,no,4,2027-03-30
    bo,2026-04,3,last-friday,no,,2027-01-25
    """
  with_file(full_header + rows, () => {
    expect run_command("dates in --from 2027-01-06 --years 1") == printed_under(dates_header, """
      ann,1,2026-10-30,old_module
      ann,2,2026-11-30,old_module
      ann,3,2026-12-30,old_module
      ann,4,2027-01-29,old_module
      ann,5,2027-02-26,old_module
      ann,6,2027-03-29,old_module
      di,1,2026-10-30,old_module
      di,2,2026-11-30,old_module
      di,3,2026-12-30,old_module
      di,4,2027-01-29,old_module
      di,5,2027-02-26,old_module
      gus,1,2026-10-30,old_module
      gus,2,2026-11-30,old_module
      gus,3,2026-12-30,old_module
      gus,4,2027-01-29,schedule
      gus,5,2027-02-26,schedule
      bo,1,2026-04-24,old_module
      bo,2,2026-07-24,old_module
      bo,3,2026-10-26,old_module
      bo,4,2027-01-25,old_module
      """)
  })
}
