import ./helpers { day, day_list, schedule_of }

const today = Period { from: Date { year: 2027, month: 1, day: 6 }, years: 1 }

test "the old dates are set beside the new ones" {
  comparison = Comparison.of(schedule_of("2027-04", 3, "last-friday"), today)
  expect comparison.old_dates == day_list("2027-04-30 2027-07-30 2027-10-29 2028-01-31")
  expect comparison.new_dates == day_list("2027-04-30 2027-07-30 2027-10-29 2028-01-28")
  expect comparison.shift(3) == 0 and comparison.shift(4) == -3
}

test "a period counts from the first occurrence to its own last month" {
  expect today.count(schedule_of("2026-01", 1, "31")) == 25
  expect Period { ..today, years: 10 }.count(schedule_of("2026-01", 12, "31")) == 12
}

test "the next occurrence is counted, however far off it is" {
  expect today.count(schedule_of("2040-01", 1, "31")) == 1
  expect today.count(schedule_of("2027-01", 60, "1")) == 2
}

test "nothing is counted past the calendar's end" {
  expect today.count(schedule_of("2020-01", Int.max_value(), "1")) == 1
  expect Period { from: day("9998-12-31"), years: 1 }.count(schedule_of("9998-12", 1, "1")) == 13
}
