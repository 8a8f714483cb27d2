import sim
import ./helpers { day, day_list }

// These run the real Python.
test "the 31st slips to the 28th after February, and stays there" {
  expect dates(day("2025-01-31"), 1, 7)
    == day_list("2025-01-31 2025-02-28 2025-03-28 2025-04-28 2025-05-28 2025-06-30 2025-07-28")
}

test "a quarterly date slips at each shorter month" {
  expect dates(day("2025-07-31"), 3, 5)
    == day_list("2025-07-31 2025-10-31 2026-01-30 2026-04-30 2026-07-30")
}

test "a weekend date goes to Monday, or to Friday at the end of a month" {
  expect dates(day("2027-05-01"), 1, 1) == day_list("2027-05-03")
  expect dates(day("2027-01-30"), 1, 1) == day_list("2027-01-29")
  expect dates(day("2027-02-28"), 1, 1) == day_list("2027-02-26")
}

test "the calendar's last date is reached, and an exception past it is reported" {
  expect dates(day("9999-12-31"), 1, 1) == day_list("9999-12-31")
  expect dates(day("9999-12-31"), 1, 2) fails :failed("ValueError: year 10000 is out of range")
}

// With an interval of 0 it would never reach the calendar's end, which is all that limits a count.
test "the old module isn't asked about an interval below 1" {
  sim.allow_panics(1)
  every_months: Int = each(0, -1)
  _ = tasks.isolated(() => dates(day("2027-01-06"), every_months, 2)) catch _ { [] }
  expect Legacy.occurrences never called
}

// These set the Python's answer.
test "too few dates or too many are refused" {
  Legacy.occurrences.answer_next(:ok(day_list(each("", "2027-01-06 2027-02-08"))))
  expect dates(day("2027-01-06"), 1, 1) fails :wrong_count
}

test "dates that repeat or go backward are refused" {
  Legacy.occurrences.answer_next(:ok([day("2027-01-06"), day(each("2027-01-06", "2027-01-05"))]))
  expect dates(day("2027-01-06"), 1, 2) fails :out_of_order
}

test "a call that breaks is reported" {
  Legacy.occurrences.answer_next(:malformed)
  expect dates(day("2027-01-06"), 1, 1) fails :no_answer
}
