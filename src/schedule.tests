import ./helpers { day, day_list, schedule_of }
import ./model

fn Schedule.first_new_dates(self, count: Int) -> List<Date> {
  List.filled_by(count, i => @new_date(i + 1) else panic("it's within the calendar"))
}

test "the 31st comes back after February, where the old module's doesn't" {
  monthly = schedule_of("2025-01", 1, "31")
  expect monthly.first_new_dates(4) == day_list("2025-01-31 2025-02-28 2025-03-31 2025-04-30")
  expect monthly.old_dates(4) == day_list("2025-01-31 2025-02-28 2025-03-28 2025-04-28")
}

test "a first month that's too short doesn't shift the rest" {
  expect schedule_of("2025-02", 1, "31").first_new_dates(2) == day_list("2025-02-28 2025-03-31")
}

test "a weekend moves only its own occurrence" {
  expect schedule_of("2027-04", 1, "15").first_new_dates(3)
    == day_list("2027-04-15 2027-05-17 2027-06-15")
}

test "the last Friday of every third month" {
  expect schedule_of("2026-10", 3, "last-friday").first_new_dates(3)
    == day_list("2026-10-30 2027-01-29 2027-04-30")
}

test "February 29 comes back in a leap year" {
  expect schedule_of("2024-02", 12, "29").new_date(5) == day("2028-02-29")
}

test "occurrences run from 1 to the end of the calendar" {
  monthly = schedule_of("0001-01", 1, "31")
  expect monthly.new_date(119_988) == day("9999-12-31")
  expect monthly.new_date(each(Int.min_value(), 0, 119_989, Int.max_value())) is none
  expect schedule_of("2027-01", Int.max_value(), "6").new_date(2) is none
}

type Small = Int where 1 <= it <= 200

test "matches a model that walks the calendar" (
  first_month: FirstMonth,
  every_months: Small,
  due_day: DueDay,
  number: Small,
) {
  schedule = Schedule { id: "ann", first_month, every_months, day: due_day, is_frozen: false }
  expect schedule.new_date(number) == model.new_date(schedule, number)
}

// These run the real Python, so they'd notice if someone mended its drift.
test "a frozen schedule's date matches a model of the old module" (
  first_month: FirstMonth,
  every_months: Small,
  due_day: DueDay,
  number: Small,
) {
  schedule = Schedule { id: "ann", first_month, every_months, day: due_day, is_frozen: true }
  expect schedule.date(number) == model.old_date(schedule, number)
}

// The first months span a leap year, and the later dates cross 2100, which isn't one.
test "every day that can slip matches that model, from any month and at any short interval" {
  for first_month in day("2095-01-01").year_month().through(day("2096-12-01").year_month()) {
    for every_months in 1..=13 {
      for due_day in ["28", "29", "30", "31", "last-weekday", "last-friday", "last-sunday"] {
        schedule = schedule_of("{first_month}", every_months, due_day)
        for index, date in schedule.old_dates(14) {
          expect model.old_date(schedule, index + 1) == date
        }
      }
    }
  }
}
