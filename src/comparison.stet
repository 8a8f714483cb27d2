// Sets a schedule's old dates beside its new ones.
import cli
import time { Date, YearMonth }
import ./days { FirstDay }
import ./legacy { is_rising }
import ./schedule { Schedule, last_month }

pub type Years = Int where 1 <= it <= 9999

pub data Period {
  from: FirstDay,    // the first day that the changeover may affect
  years: Years = 5,  // how many years to look beyond that day
} where from.year + years <= 9999, "--years goes past the year 9999"

pub Period is cli.Cli { from as "--from YYYY-MM-DD" }

pub fn Period.first_year(self) -> Period { Period { ..self, years: 1 } }

// Where a period begins, for a command that only looks for switches, and so has no --years.
pub data Start {
  from: FirstDay,  // the first day that the changeover may affect
} where from.year < 9999, "--from has to be before the year 9999"

pub Start is cli.Cli { from as "--from YYYY-MM-DD" }

pub fn Start.first_year(self) -> Period { Period { from: @from, years: 1 } }

// Whether an occurrence is reached by looking this many years beyond `from`, to the end of that
// month. The first one after `from`'s own month always is, unless it's past the calendar's end.
pub spec fn is_reached(schedule: Schedule, number: Int, from: Date, years: Int) -> Bool {
  from_month = from.year * 12 + from.month - 1
  is_next_or_earlier = number == 1 or schedule.month_of(number - 1) <= from_month
  month = schedule.month_of(number)
  month < 10_000 * 12 and (month <= from_month + 12 * years or is_next_or_earlier)
}

// Counts a schedule's occurrences from its first to the period's last month. If none falls between
// the first month and then, the next is counted too, so that there's one to switch at.
pub fn Period.count(self, schedule: Schedule) -> Size {
  claim 1 <= result <= schedule.count_through(last_month)
  claim every number: Int {
    if number >= 1 {
      (number <= result) == is_reached(schedule, number, @from, @years)
    }
  }

  end = YearMonth { year: @from.year + @years, month: @from.month }
  next = schedule.count_through(@from.year_month()) + 1
  min(max(schedule.count_through(end), next), schedule.count_through(last_month))
}

// Occurrence 1 is at index 0 of both lists. The methods below take an occurrence's number.
pub type Comparison {
  pub readonly schedule: Schedule,
  pub readonly old_dates: List<Date>,
  pub readonly new_dates: List<Date>,
}
  claim @old_dates.size == @new_dates.size and @new_dates.size >= 1
  claim is_rising(@old_dates) and is_rising(@new_dates)
  claim every i in 0..@new_dates.size { @schedule.new_date(i + 1) == @new_dates[i] }

pub fn Comparison.of(schedule: Schedule, period: Period) -> Comparison {
  claim if succeeds {
    result.schedule == schedule and result.size() == period.count(schedule)
  }

  claim if succeeds { schedule.was_given(result.old_dates) }
  claim if fails { legacy.dates failed _ }

  count = period.count(schedule)
  var new_dates = List<Date>()
  for i in 0..count {
    new_dates.push(schedule.new_date(i + 1) else panic("the count stops at the calendar's end"))
  }

  Comparison { schedule, old_dates: schedule.old_dates(count), new_dates }
}

pub fn Comparison.size(self) -> Size { @new_dates.size }

pub fn Comparison.old_date(self, number: Int) -> Date {
  require 1 <= number <= @size()
  claim result == @old_dates[number - 1]

  @old_dates[number - 1]
}

pub fn Comparison.new_date(self, number: Int) -> Date {
  require 1 <= number <= @size()
  claim @schedule.new_date(number) == result

  @new_dates[number - 1]
}

// How many days later the new date is than the old one. It's negative if the new one is earlier.
pub fn Comparison.shift(self, number: Int) -> Int {
  require 1 <= number <= @size()
  claim result == time.epoch_day(@new_dates[number - 1]) - time.epoch_day(@old_dates[number - 1])

  time.days_between(@old_date(number), @new_date(number))
}

// How many days apart the two dates are.
pub fn Comparison.distance(self, number: Int) -> Int {
  require 1 <= number <= @size()
  claim result == max(@shift(number), -@shift(number))
  claim (result == 0) == (@old_dates[number - 1] == @new_dates[number - 1])
  claim never panics

  @shift(number).abs()
}
