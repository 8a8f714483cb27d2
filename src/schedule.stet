// A customer's original schedule, from which any occurrence is calculated directly.
import csv
import time { Date, YearMonth }
import unicode
import ./due_day { DueDay, move_off_weekend }
import ./legacy { Interval, Legacy, LegacyError }

// An id with something unseen at one end, such as a no-break space, would pass for another one.
pub type Id = Text
  where not it.is_blank(), "can't be blank",
    it == without_blank_ends(it), "can't begin or end with a blank character"

fn without_blank_ends(text: Str) -> Str { unicode.trim_where(text, c => "{c}".is_blank()) }

// The old module's calendar has no year 0.
pub type FirstMonth = YearMonth where it.year >= 1, "can't be before 0001-01"

// Occurrences are numbered from 1.
pub type Number = Int where it >= 1

// Where the date that a customer gets comes from.
pub type Source = old_module | schedule

// The last day on which a customer may be due. The CSV library would let a plain Date have a time.
pub data End { day: Date } where day.year >= 1

pub End is Shown, FromText {
  misfit = "must be a day as YYYY-MM-DD, in the years 1 to 9999"

  fn text(self) -> Text { "{@day}" }

  fn read(text: Str) -> End? {
    day = try Date.parse(text)
    if day.year >= 1 { End { day } } else { none }
  }
}

pub data Schedule {
  id: Id,
  first_month: FirstMonth,
  every_months: Interval,
  day: DueDay,
  is_frozen: Bool,
  switch_at: Number? = none,  // The first occurrence that has its new date, if that's been agreed.
  ends_on: End? = none,
}
  where not is_frozen or switch_at is none, "a frozen schedule can't have a switch_at",
    switch_at is not some(number)
      or number - 1 <= first_month.months_until(last_month) / every_months,
    "switch_at is an occurrence after the year 9999"

pub Schedule is csv.Csv { is_frozen as "frozen" }

pub const last_month = YearMonth { year: 9999, month: 12 }

// How many months lie between January of the year 0 and the month of this occurrence.
pub spec fn Schedule.month_of(self, number: Int) -> Int {
  @first_month.year * 12 + @first_month.month - 1 + (number - 1) * @every_months
}

// Counts the occurrences in this month and all those before it.
pub fn Schedule.count_through(self, month: YearMonth) -> Size {
  claim every number: Int {
    if number >= 1 {
      (number <= result) == (@month_of(number) < month.year * 12 + month.month)
    }
  }

  months = @first_month.months_until(month)
  if months < 0 { 0 } else { months / @every_months + 1 }
}

// Counts the occurrences in the months before this one.
pub fn Schedule.count_before(self, month: YearMonth) -> Size {
  claim every number: Int {
    if number >= 1 {
      (number <= result) == (@month_of(number) < month.year * 12 + month.month - 1)
    }
  }

  months = @first_month.months_until(month)
  if months <= 0 { 0 } else { (months - 1) / @every_months + 1 }
}

// Returns the day on which an occurrence is due, before any weekend move. The first is number 1.
// Returns none if there's no such occurrence by the end of 9999.
pub fn Schedule.due_date(self, number: Int) -> Date? {
  claim (result is not none) == (number >= 1 and @month_of(number) < 10_000 * 12)
  claim if result is some(date) {
    date.year * 12 + date.month - 1 == @month_of(number) and @day.falls_on(date)
  }

  if number < 1 or number > @count_through(last_month) { return none }
  month = @first_month.year * 12 + @first_month.month - 1 + (number - 1) * @every_months
  @day.in_month(YearMonth { year: month / 12, month: month % 12 + 1 })
}

// Returns an occurrence's date without drift. It depends on no other occurrence.
pub fn Schedule.new_date(self, number: Int) -> Date? {
  claim result == @due_date(number).map(due => move_off_weekend(due))

  // The harm: a customer is due on a weekend, or in the wrong month.
  claim if result is some(date) {
    date.weekday() <= 5 and date.year * 12 + date.month - 1 == @month_of(number)
  }

  move_off_weekend(try @due_date(number))
}

// However many short months and weekends came before, a service that's due on the 31st is on the
// 31st whenever that's a working day. So it is for any other day of the month.
pub proof fn never_drifts(schedule: Schedule, number: Int, date: Date) {
  require number >= 1 and schedule.month_of(number) == date.year * 12 + date.month - 1
  require schedule.day == :numbered(date.day) and date.weekday() <= 5

  claim schedule.new_date(number) == date
}

// Whether this is the day on which the first occurrence is due, before any weekend move.
pub spec fn Schedule.starts_on(self, date: Date) -> Bool {
  date.year == @first_month.year and date.month == @first_month.month and @day.falls_on(date)
}

// Whether the old module gave just these dates for this schedule's first due day and interval.
pub spec fn Schedule.was_given(self, dates: [Date]) -> Bool {
  any Legacy.occurrences(first, every_months, count) returned :ok(given) {
    @starts_on(first) and every_months == @every_months and count == dates.size and given == dates
  }
}

// Whether each of these dates, from the first occurrence's on, is in its occurrence's own month.
pub spec fn Schedule.are_in_own_months(self, dates: [Date]) -> Bool {
  every i, date in dates { date.year * 12 + date.month - 1 == @month_of(i + 1) }
}

// Returns the old module's first `count` dates. It only knows a first date and an interval.
pub fn Schedule.old_dates(self, count: Size) -> List<Date> {
  claim if succeeds {
    result.size == count and legacy.is_rising(result) and @was_given(result)
  }

  legacy.dates(@day.in_month(@first_month), @every_months, count)
}

// Asks the old module for one occurrence's date, which it finds by stepping from the first.
pub fn Schedule.old_date(self, number: Number) -> Date {
  require number <= @count_through(last_month)

  @old_dates(number)[number - 1]
}

// Fails unless this old date is in its occurrence's own month. Today's module never leaves it.
pub fn Schedule.check_month(self, number: Number, old_date: Date) {
  claim succeeds == (old_date.year * 12 + old_date.month - 1 == @month_of(number))

  if @due_date(number)?.year_month() != old_date.year_month() { fail LegacyError.wrong_month }
}

// Whether the file leaves it open when this schedule switches.
pub fn Schedule.needs_switch(self) -> Bool { not @is_frozen and @switch_at is none }

// Whether the file says that this occurrence stays on its old date.
pub spec fn Schedule.keeps_old_date(self, number: Int) -> Bool {
  @is_frozen or @switch_at is some(first) and number < first
}

// Whether this old date would come on or after the first new one, under a recorded switch. It can't
// while the old module keeps each date in its own month, but that isn't proved.
pub fn Schedule.is_past_switch(self, old_date: Date) -> Bool {
  @switch_at is some(first) and @new_date(first) is some(new_date) and old_date >= new_date
}

// Whether the customer may be due on this day: there's no end, or this isn't after it.
pub spec fn Schedule.lasts_until(self, date: Date) -> Bool {
  @ends_on is not some(end) or date <= end.day
}

// Returns the date, unless it's after the schedule's end.
pub fn Schedule.unless_ended(self, date: Date?) -> Date? {
  claim if date is some(day) and @lasts_until(day) { result == date } else { result is none }

  if @ends_on is some(end) and date is some(day) and day > end.day { none } else { date }
}

// Whether an occurrence with this old date is split: just one of its two dates is after the end.
pub fn Schedule.is_split(self, number: Number, old_date: Date) -> Bool {
  claim result == (@new_date(number) is some(date) and @lasts_until(date) != @lasts_until(old_date))

  @ends_on is some(end)
    and @new_date(number) is some(date)
    and (date > end.day) != (old_date > end.day)
}

// Returns the only occurrence that can be split, without asking the old module. Both of its dates
// are in its own month, so that has to be the end's month, with days left after the end.
pub fn Schedule.splittable(self) -> Number? {
  claim every number: Int {
    (result == number)
      == (number >= 1
        and @ends_on is some(end)
        and @month_of(number) == end.day.year * 12 + end.day.month - 1
        and end.day.day < time.month_length(end.day.year, end.day.month))
  }

  end = (try @ends_on).day
  month = end.year_month()
  number = @count_through(month)
  if number > @count_before(month) and end < month.last_day() { number } else { none }
}

// Returns the date that an occurrence gets:
// - its old one, if the schedule is frozen or the occurrence is before a recorded switch
// - its old one, if no switch is recorded and the end splits the occurrence
// - its new one otherwise, since a switch that's only proposed doesn't count
// The date may be after the end, since `plan` shows those beside a switch even then.
pub fn Schedule.date(self, number: Int) -> Date? {
  claim if @needs_switch() and @splittable() == number {
    fails or any legacy.dates returned dates {
      @was_given(dates)
        and dates.size == number
        and if @is_split(number, dates[number - 1]) {
          result == dates[number - 1]
        } else {
          result == @new_date(number)
        }
    }
  } else if not @keeps_old_date(number) {
    succeeds and result == @new_date(number)
  }

  claim if succeeds { (result is none) == (@new_date(number) is none) }
  claim if fails {
    legacy.dates failed _ or any legacy.dates returned dates {
      dates.size == number and @is_past_switch(dates[number - 1])
    }
  }

  claim if @keeps_old_date(number) and succeeds and result is some(date) {
    any legacy.dates returned dates {
      @was_given(dates) and dates.size == number and dates[number - 1] == date
    }
  }

  // The harm: with no switch recorded, the end takes away an occurrence that the old dates give, or
  // leaves one that they don't. Its old date has to be on the same side of the end, unless every
  // day of its month is.
  claim if @switch_at is none and succeeds and result is some(date) {
    @lasts_until(date.year_month().first_day()) == @lasts_until(date.year_month().last_day())
      or any legacy.dates returned dates {
        @was_given(dates)
          and dates.size == number
          and @lasts_until(dates[number - 1]) == @lasts_until(date)
      }
  }

  new_date = try @new_date(number)
  stays_old = @is_frozen or @switch_at is some(first) and number < first
  may_be_split = @needs_switch() and @splittable() == number
  if not stays_old and not may_be_split { return new_date }

  old_date = @old_date(number)
  if @is_past_switch(old_date) { fail LegacyError.past_switch }
  if stays_old or @is_split(number, old_date) { old_date } else { new_date }
}
