// A slow, plain version of the rules, written from README.md and NOTES.md. It calls none of the
// program's code, so that one slip can't change both.
import time { Date, YearMonth }
import ./days { Weekday }
import ./schedule { Schedule }

fn days_of(month: YearMonth) -> List<Date> { month.first_day().through(month.last_day()) }

// Steps through the months, and returns none past the calendar's end.
fn month_of(schedule: Schedule, number: Int) -> YearMonth? {
  var month: YearMonth = schedule.first_month
  for _ in 1..number { month = try month.plus_months(schedule.every_months) }
  month
}

fn due_in(schedule: Schedule, month: YearMonth) -> Date? {
  all_days = days_of(month)
  match schedule.day {
    :numbered(wanted) => all_days.last_where(date => date.day <= wanted)
    :last_weekday => all_days.last_where(date => date.weekday() <= 5)
    :last(name) => all_days.last_where(date => Weekday.all[date.weekday() - 1] == name)
  }
}

fn off_weekend(due: Date) -> Date? {
  working_days = days_of(due.year_month()).filter(date => date.weekday() <= 5)
  working_days.first_where(date => date >= due) else working_days.last()
}

pub fn new_date(schedule: Schedule, number: Int) -> Date? {
  off_weekend(try due_in(schedule, try month_of(schedule, number)))
}

// The old module repeats the first due day, cut down to the shortest month that it has met.
pub fn old_date(schedule: Schedule, number: Int) -> Date? {
  var due = try due_in(schedule, schedule.first_month)
  for _ in 1..number {
    month = try due.year_month().plus_months(schedule.every_months)
    due = Date { year: month.year, month: month.month, day: min(due.day, month.last_day().day) }
  }

  off_weekend(due)
}
