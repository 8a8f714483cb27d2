// The days that a command is asked about.
import cli
import time { Date }

pub type FirstDay = Date where it.year >= 1, "can't be before 0001-01-01"

pub data Days {
  first: FirstDay,  // the first day to list
  last: Date?,      // the last day to list, if that's a later one
} where last is not some(day) or first <= day, "--last is before --first"

pub Days is cli.Cli { first as "--first YYYY-MM-DD", last as "--last YYYY-MM-DD" }

pub fn Days.last_day(self) -> Date { @last else @first }

pub spec fn Days.includes(self, date: Date) -> Bool {
  if @last is some(day) { @first <= date and date <= day } else { date == @first }
}
