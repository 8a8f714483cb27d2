// The command `compare`.
import server/scenarios { run_command }
import ../main { printed, with_file, with_rows }

test "compare lists the old and the new date of each occurrence" with scenarios {
  with_rows("\"Lee, Bo\",2026-08,3,last-friday,no", () => {
    expect run_command("compare in --from 2026-10-01 --years 1") == printed("""
      id,number,old_date,new_date,shift_days
      "Lee, Bo",1,2026-08-28,2026-08-28,0
      "Lee, Bo",2,2026-11-30,2026-11-27,-3
      "Lee, Bo",3,2027-02-26,2027-02-26,0
      "Lee, Bo",4,2027-05-28,2027-05-28,0
      "Lee, Bo",5,2027-08-30,2027-08-27,-3
      """)
  })
}

test "compare goes past an end, and shows a frozen schedule's differences too" with scenarios {
  text = """
    id,first_month,every_months,day,frozen,ends_on
    amy,2027-11,1,30,no,2027-12-31
    "Lee, Bo",2027-10,2,last-weekday,yes,
    sam,2027-11,2,last-monday,no,
    """
  with_file("{text}\n", () => {
    expect run_command("compare in --from 2027-03-01 --years 1") == printed("""
      id,number,old_date,new_date,shift_days
      amy,1,2027-11-30,2027-11-30,0
      amy,2,2027-12-30,2027-12-30,0
      amy,3,2028-01-31,2028-01-31,0
      amy,4,2028-02-29,2028-02-29,0
      amy,5,2028-03-29,2028-03-30,1
      "Lee, Bo",1,2027-10-29,2027-10-29,0
      "Lee, Bo",2,2027-12-29,2027-12-31,2
      "Lee, Bo",3,2028-02-29,2028-02-29,0
      sam,1,2027-11-29,2027-11-29,0
      sam,2,2028-01-31,2028-01-31,0
      sam,3,2028-03-29,2028-03-27,-2
      """)
  })
}
