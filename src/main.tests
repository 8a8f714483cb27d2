// These tests run the real main on a simulated machine, with the real Python.
import server/scenarios { CommandResult, run_command }

const header = "id,first_month,every_months,day,frozen\n"
const customers = """
  ann,2026-10,1,31,no
  bo,2026-04,3,last-friday,no
  cy,2026-10,1,31,yes
  """

// Runs a test's commands on a machine that has these rows in the file `in`.
fn with_rows(rows: Str, scene: fn()) {
  scenarios.run(main, autostart: false, files: [("in", header + rows)], scene)
}

fn refused(message: Str) -> CommandResult {
  CommandResult { exit_code: 2, stderr: "monthly-dates: {message}\n" }
}

test "date prints any occurrence, and a frozen schedule's is the old one" with scenarios {
  with_rows(customers, () => {
    expect run_command("date in ann 6") == CommandResult { stdout: "2027-03-31\n" }
    expect run_command("date in bo 4") == CommandResult { stdout: "2027-01-29\n" }
    expect run_command("date in cy 6") == CommandResult { stdout: "2027-03-29\n" }
  })
}

test "date refuses an occurrence that doesn't exist" with scenarios {
  with_rows(customers, () => {
    expect run_command("date in di 1") == refused("no schedule has the id di")
    expect run_command("date in ann 0").exit_code == 2
    for id in ["ann", "cy"] {
      expect run_command("date in {id} 9223372036854775807")
        == refused("{id}: occurrence 9223372036854775807 is after the year 9999")
    }
  })
}

test "a file that's missing or has a mistake is refused" with scenarios {
  with_rows("ann,2026-10,1,31,no\nbo,2026-10,1,32,no", () => {
    expect run_command("date x ann 1") == refused(`"x": no such file or folder`)
    expect run_command("date in ann 1")
      == refused("in: day: must be 1 to 31, last-weekday, or a name such as last-friday, on line 3")
  })
}
