import ./helpers { day, day_list, schedule_of }

fn Schedule.first_new_dates(self, count: Int) -> List<Date> {
  List.filled_by(count, i => @new_date(i + 1) else panic("it's within the calendar"))
}

test "the 31st comes back after February, where the old module's doesn't" {
  monthly = schedule_of("2025-01", 1, "31")
  expect monthly.first_new_dates(4) == day_list("2025-01-31 2025-02-28 2025-03-31 2025-04-30")
  expect monthly.old_dates(4) == day_list("2025-01-31 2025-02-28 2025-03-28 2025-04-28")
}

test "a first month that's too short doesn't shift the rest" {
  expect schedule_of("2025-02", 1, "31").first_new_dates(2) == day_list("2025-02-28 2025-03-31")
}

test "a weekend moves only its own occurrence" {
  expect schedule_of("2027-04", 1, "15").first_new_dates(3)
    == day_list("2027-04-15 2027-05-17 2027-06-15")
}

test "the last Friday of every third month" {
  expect schedule_of("2026-10", 3, "last-friday").first_new_dates(3)
    == day_list("2026-10-30 2027-01-29 2027-04-30")
}

test "February 29 comes back in a leap year" {
  expect schedule_of("2024-02", 12, "29").new_date(5) == day("2028-02-29")
}

test "occurrences run from 1 to the end of the calendar" {
  monthly = schedule_of("0001-01", 1, "31")
  expect monthly.new_date(119_988) == day("9999-12-31")
  expect monthly.new_date(each(Int.min_value(), 0, 119_989, Int.max_value())) is none
  expect schedule_of("2027-01", Int.max_value(), "6").new_date(2) is none
}

// The model steps through the months, and looks at every day in the one that it reaches.
fn model_date(schedule: Schedule, number: Int) -> Date? {
  var month: YearMonth = schedule.first_month
  for _ in 1..number { month = try month.plus_months(schedule.every_months) }
  all_days = month.first_day().through(month.last_day())
  due = try match schedule.day {
    :numbered(wanted) => all_days.last_where(date => date.day <= wanted)
    :last_weekday => all_days.last_where(date => date.weekday() <= 5)
    :last(name) => all_days.last_where(date => days.Weekday.all[date.weekday() - 1] == name)
  }

  working_days = all_days.filter(date => date.weekday() <= 5)
  working_days.first_where(date => date >= due) else working_days.last()
}

type Small = Int where 1 <= it <= 200

test "matches a model that walks the calendar" (
  first_month: FirstMonth,
  every_months: Small,
  due_day: DueDay,
  number: Small,
) {
  schedule = Schedule { id: "ann", first_month, every_months, day: due_day, is_frozen: false }
  expect schedule.new_date(number) == model_date(schedule, number)
}
