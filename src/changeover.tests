import ./helpers { day, day_list, schedule_of }
import ./legacy { Legacy }
import ./schedule { Schedule }

fn changeover_of(schedule: Schedule, from: Str, years: Int = 1) -> Changeover {
  period = Period { from: day(from), years }
  Changeover.propose(Comparison.of(schedule, period), period)
}

// The number of the first occurrence that has its new date.
fn switch_number(schedule: Schedule, from: Str, years: Int = 1) -> Int? {
  :switch_at(index) = changeover_of(schedule, from, years).decision else return none
  index + 1
}

test "a schedule that never drifted switches at its next occurrence, even on the day itself" {
  expect switch_number(schedule_of("2026-01", 1, "6"), "2027-01-06") == 13
  expect switch_number(schedule_of("2026-01", 1, "6"), "2027-01-07") == 14
}

test "a schedule that hasn't begun switches at its first occurrence" {
  expect switch_number(schedule_of("2040-01", 1, "31"), "2027-01-06") == 1
}

// The old date is stuck on the 28th, and Sunday, November 30 moves the new one there too.
test "a schedule that has drifted waits for its two dates to agree" {
  expect switch_number(schedule_of("2025-01", 1, "31"), "2025-09-01", each(1, 50)) == 11
}

// The old date is Monday the 29th, the new one is Wednesday the 31st, and there's no other choice.
test "if the dates don't agree within a year, the closest are taken" {
  expect switch_number(schedule_of("2026-02", 13, "31"), "2027-01-06", each(1, 50)) == 2
}

test "an occurrence that had its old date before the changeover isn't the switch" {
  expect switch_number(schedule_of("2026-02", 13, "31"), "2027-03-30") == 3
}

// The old date is Monday, January 31, 2028, and the new one is Friday the 28th.
test "an occurrence whose new date has passed isn't the switch" {
  expect switch_number(schedule_of("2026-07", 18, "last-friday"), "2028-01-28") == 2
  expect switch_number(schedule_of("2026-07", 18, "last-friday"), "2028-01-29") == 3
}

test "a frozen schedule doesn't switch" {
  frozen = Schedule { ..schedule_of("2026-01", 1, "31"), is_frozen: true }
  expect changeover_of(frozen, "2027-01-06").decision == :frozen
}

test "there's no safe switch if the old dates have fallen a whole occurrence behind" {
  Legacy.occurrences.answer_next(:ok(day_list("2027-07-06 2028-01-06 2028-07-06")))
  expect changeover_of(schedule_of("2027-01", 6, "6"), "2027-01-07").decision == :no_safe_switch
}

test "there's no safe switch if no occurrence is left in the calendar" {
  expect changeover_of(schedule_of("2020-01", 100_000, "6"), "2027-01-06").decision
    == :no_safe_switch
}
