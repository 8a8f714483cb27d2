import ./due_day { DueDay }
import ./helpers { day, day_list, schedule_of, with_end }
import ./legacy { Legacy }
import ./schedule { Schedule }

fn changeover_of(schedule: Schedule, from: Str, years: Int = 1) -> Changeover {
  period = Period { from: day(from), years }
  Changeover.of(Comparison.of(schedule, period), period)
}

fn proposed_switch(schedule: Schedule, from: Str, years: Int = 1) -> Int? {
  :proposed(number) = changeover_of(schedule, from, years).decision else return none
  number
}

test "a schedule that never drifted switches at its next occurrence, even on the day itself" {
  expect proposed_switch(schedule_of("2026-01", 1, "6"), "2027-01-06") == 13
  expect proposed_switch(schedule_of("2026-01", 1, "6"), "2027-01-07") == 14
}

test "a schedule that hasn't begun switches at its first occurrence" {
  expect proposed_switch(schedule_of("2040-01", 1, "31"), "2027-01-06") == 1
}

// The old date is stuck on the 28th, and Sunday, November 30 moves the new one there too.
test "a schedule that has drifted waits for its two dates to agree" {
  expect proposed_switch(schedule_of("2025-01", 1, "31"), "2025-09-01", each(1, 50)) == 11
}

// The old date is Monday the 29th, the new one is Wednesday the 31st, and there's no other choice.
test "if the dates don't agree within a year, the closest are taken" {
  expect proposed_switch(schedule_of("2026-02", 13, "31"), "2027-01-06", each(1, 50)) == 2
}

test "an occurrence that had its old date before the changeover isn't the switch" {
  expect proposed_switch(schedule_of("2026-02", 13, "31"), "2027-03-30") == 3
}

// The old date is Monday, January 31, 2028, and the new one is Friday the 28th.
test "an occurrence whose new date has passed isn't the switch" {
  expect proposed_switch(schedule_of("2026-07", 18, "last-friday"), "2028-01-28") == 2
  expect proposed_switch(schedule_of("2026-07", 18, "last-friday"), "2028-01-29") == 3
}

test "a frozen schedule doesn't switch" {
  frozen = Schedule { ..schedule_of("2026-01", 1, "31"), is_frozen: true }
  expect changeover_of(frozen, "2027-01-06").decision == :frozen
}

test "there's no safe switch if the old dates have fallen a whole occurrence behind" {
  Legacy.occurrences.answer_next(:ok(day_list("2027-07-06 2028-01-06 2028-07-06")))
  expect changeover_of(schedule_of("2027-01", 6, "6"), "2027-01-07").decision == :no_safe_switch
}

test "there's no safe switch if no occurrence is left in the calendar" {
  expect changeover_of(schedule_of("2020-01", 100_000, "6"), "2027-01-06").decision
    == :no_safe_switch
}

// Her 30th has the old date March 28, 2029 and the new date March 30.
test "the switch waits for a split occurrence, whether or not the report reaches it" {
  (end, number) = each(("2029-03-27", 4), ("2029-03-28", 31), ("2029-03-29", 31), ("2029-03-30", 4))
  expect proposed_switch(
    with_end(schedule_of("2026-10", 1, "31"), end),
    "2027-01-06",
    each(1, 2, 3),
  ) == number
}

test "the old module is asked for no more dates if the end is a month's last day" {
  leaving = with_end(schedule_of("2026-10", 1, "31"), each("9999-12-31", "2099-02-28"))
  expect proposed_switch(leaving, "2027-01-06") == 4
  expect Legacy.occurrences.calls.map(call => call.args.count) == [16]
}

test "an old date that has left the end's month is refused" {
  Legacy.occurrences.answer_next(:ok(day_list("2027-01-06 2027-08-06 2028-01-06")))
  leaving = with_end(schedule_of("2027-01", 6, "6"), "2027-07-20")
  expect changeover_of(leaving, "2027-01-06") fails :wrong_month
}

type Months = Int where 1 <= it <= 30
type DayOffset = Int where -400 <= it <= 4000

// Plays out the changeover as a customer sees it. The old module serves everything before the day,
// and the new list serves everything from then on.
fn served_numbers(changeover: Changeover) -> List<Int> {
  var numbers = List<Int>()
  for index, date in changeover.comparison.old_dates {
    if date < changeover.from { numbers.push(index + 1) }
  }

  upcoming = changeover.occurrences().filter(occurrence => occurrence.date >= changeover.from)
  numbers + upcoming.sorted_by(occurrence => occurrence.date).map(occurrence => occurrence.number)
}

test "on any day, a schedule can switch, and each occurrence is served once" (
  first: time.Month,
  every_months: Months,
  due_day: DueDay,
  offset: DayOffset,
) {
  schedule = schedule_of("2024-{first.zero_pad(2)}", every_months, "{due_day}")
  from = "{day("2024-01-01").plus_days(offset) else panic("it's within the calendar")}"
  changeover = changeover_of(schedule, from, 3)
  expect changeover.decision is :proposed(_)
  expect changeover.decision == changeover_of(schedule, from, 1).decision
  expect served_numbers(changeover) == List.filled_by(changeover.comparison.size(), i => i + 1)
}

type Gap = Int where 20 <= it <= 40

// An old module that also drifted at weekends would wander like this.
test "each occurrence is served once, however the old dates wander" (gap: Gap, offset: DayOffset) {
  schedule = schedule_of("2024-01", 1, "15")
  start = day("2024-01-15").day_number()
  period = Period { from: Date.from_day_number(start + offset), years: 2 }
  count = period.count(schedule)
  old_dates = List.filled_by(count, i => Date.from_day_number(start + i * gap))
  Legacy.occurrences.answer_next(:ok(old_dates))
  changeover = Changeover.of(Comparison.of(schedule, period), period)
  expect served_numbers(changeover) == List.filled_by(count, i => i + 1)
}
