// Finds a day within one month: the day that's due, and where a weekend moves it.
import time { Date, YearMonth }

const friday = 5

pub type Weekday = monday | tuesday | wednesday | thursday | friday | saturday | sunday

// Counts as `Date.weekday` does, from 1 for Monday.
fn Weekday.number(self) -> Int { Int(self) + 1 }

pub type DueDay =
  | numbered(time.Day)  // The month's last day stands in for one that it doesn't have.
  | last_weekday        // The last day from Monday to Friday.
  | last(Weekday)

// Says what each kind of due day means, without saying how to find it.
pub spec fn DueDay.falls_on(self, date: Date) -> Bool {
  days_left = time.month_length(date.year, date.month) - date.day
  weekday = time.weekday_of(date)
  match self {
    :numbered(day) => date.day == day or date.day < day and days_left == 0
    :last_weekday => weekday <= 4 and days_left == 0 or weekday == 5 and days_left <= 2
    :last(name) => weekday == Int(name) + 1 and days_left < 7
  }
}

// Returns the day that's due in this month, which may be on a weekend.
pub fn DueDay.in_month(self, month: YearMonth) -> Date {
  claim result.year == month.year and result.month == month.month
  claim @falls_on(result)

  length = time.days_in_month(month.year, month.month)
  last_date = Date { year: month.year, month: month.month, day: length }
  day = match self {
    :numbered(wanted) => min(wanted, length)
    :last_weekday => length - max(last_date.weekday() - friday, 0)
    :last(name) => length - (last_date.weekday() - name.number()).floor_mod(7)
  }

  Date { ..last_date, day }
}

// Moves a Saturday or a Sunday to the Monday after, or to the Friday before if that Monday is in
// the next month. This has to agree with move_off_weekend in legacy/recurring.py.
pub fn move_off_weekend(date: Date) -> Date {
  claim result.weekday() <= 5
  claim result.year == date.year and result.month == date.month
  claim -2 <= result.day - date.day <= 2
  claim if date.weekday() <= 5 {
    result == date
  } else if date.day + 8 - date.weekday() <= time.month_length(date.year, date.month) {
    result.weekday() == 1
  } else {
    result.weekday() == 5
  }

  weekday = date.weekday()
  if weekday <= friday { return date }

  monday_after = date.day + 8 - weekday
  is_in_month = monday_after <= time.days_in_month(date.year, date.month)
  Date { ..date, day: if is_in_month { monday_after } else { date.day - (weekday - friday) } }
}

// The schedule file has 1 to 31, last-weekday, or a name such as last-friday.
pub DueDay is Shown, FromText {
  misfit = "must be 1 to 31, last-weekday, or a name such as last-friday"

  fn text(self) -> Text {
    match self {
      :numbered(day) => "{day}"
      :last_weekday => "last-weekday"
      :last(name) => "last-{name.name}"
    }
  }

  fn read(text: Str) -> DueDay? {
    if text == "last-weekday" { return :last_weekday }
    if text.strip_prefix("last-") is some(name) { return :last(try Weekday.from_name(name)) }
    :numbered(try time.Day.of(try text.parse_digits(10)))
  }
}
