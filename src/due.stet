// Finds the occurrences whose dates are within some days.
//
// Old dates and new ones both stay in their occurrence's own month, so only the months of those
// days are looked at, however long ago a schedule began.
import csv
import time { Date }
import ./days { Days }
import ./legacy { Legacy }
import ./schedule { Number, Schedule, Source, last_month }

pub data DueRow { date: Date, id: Text, number: Int, source: Source, next_date: Date? }

pub DueRow is csv.Csv

spec fn has_switched(schedule: Schedule, day: Date) -> Bool {
  schedule.switch_at is some(number) and schedule.new_date(number) is some(date) and date <= day
}

// Counts the occurrences up to the last month of these days, or of the schedule if it ends sooner.
fn last_number(schedule: Schedule, days: Days) -> Size {
  last_day = if schedule.ends_on is some(end) {
    min(days.last_day(), end.day)
  } else {
    days.last_day()
  }

  schedule.count_through(last_day.year_month())
}

// How many dates the old module has to give: none if no old date is in the months that are listed,
// and otherwise one more than those months have, if that one is old too, to be the next date.
fn old_count(schedule: Schedule, days: Days) -> Size {
  claim if has_switched(schedule, days.first) { result == 0 }

  before_switch = if schedule.switch_at is some(number) {
    number - 1
  } else {
    schedule.count_through(last_month)
  }

  through = last_number(schedule, days)
  if min(before_switch, through) <= schedule.count_before(days.first.year_month()) { return 0 }
  min(before_switch, through + 1)
}

// A date outside its own month could be missed on its day, so that's a failure.
fn needed_old_dates(schedule: Schedule, days: Days) -> List<Date> {
  claim if succeeds {
    result.size == old_count(schedule, days)
      and schedule.are_in_own_months(result)
      and (result.is_empty() or schedule.was_given(result))
  }

  claim if old_count(schedule, days) == 0 { succeeds and Legacy.occurrences never called }

  count = old_count(schedule, days)
  if count == 0 { return [] }
  old_dates = schedule.old_dates(count)
  for index, date in old_dates { schedule.check_month(index + 1, date) }
  old_dates
}

fn date_of(schedule: Schedule, old_dates: [Date], number: Number) -> Date? {
  date = if number <= old_dates.size { old_dates[number - 1] } else { schedule.new_date(number) }
  schedule.unless_ended(date)
}

fn rows_from(schedule: Schedule, old_dates: [Date], days: Days) -> List<DueRow> {
  claim never panics
  claim every i in 1..result.size { result[i - 1].number < result[i].number }
  claim every row in result {
    row.id == schedule.id
      and schedule.count_before(days.first.year_month()) < row.number
      and row.number <= last_number(schedule, days)
      and days.includes(row.date)
      and date_of(schedule, old_dates, row.number) == row.date
      and date_of(schedule, old_dates, row.number + 1) == row.next_date
      and (row.source == :old_module) == (row.number <= old_dates.size)
  }

  claim every index in schedule.count_before(days.first.year_month())..last_number(schedule, days) {
    if date_of(schedule, old_dates, index + 1) is some(date) and days.includes(date) {
      result.any(row => row.number == index + 1)
    }
  }

  before = schedule.count_before(days.first.year_month())
  var rows = List<DueRow>()
  for index in before..last_number(schedule, days) {
    number = index + 1
    date = date_of(schedule, old_dates, number) else continue  // It's after the end.
    if date < days.first or date > days.last_day() { continue }
    rows.push(DueRow {
      date,
      id: schedule.id,
      number,
      source: if number <= old_dates.size { :old_module } else { :schedule },
      next_date: date_of(schedule, old_dates, number + 1),
    })
  }

  rows
}

// The date that the command `date` gives, where `all_old` is every date of the old module's.
spec fn agreed_date(schedule: Schedule, all_old: [Date], number: Int) -> Date? {
  date = if schedule.keeps_old_date(number) {
    all_old.get(number - 1)
  } else {
    schedule.new_date(number)
  }

  if date is some(day) and schedule.lasts_until(day) { date } else { none }
}

// The harm: a customer is missed, served twice, or served on a day that depends on where the runs
// were cut. An occurrence's agreed date has no `days` in it, and decides alone whether it's listed.
pub proof fn each_is_listed_on_its_day(schedule: Schedule, all_old: [Date], days: Days) {
  require not schedule.needs_switch()
  require all_old.size == schedule.count_through(last_month) and schedule.are_in_own_months(all_old)

  claim if rows_from(schedule, all_old[..old_count(schedule, days)], days) returns rows {
    every i in 1..rows.size { rows[i - 1].number < rows[i].number }
  }

  claim if rows_from(schedule, all_old[..old_count(schedule, days)], days) returns rows {
    every row in rows {
      days.includes(row.date)
        and agreed_date(schedule, all_old, row.number) == row.date
        and agreed_date(schedule, all_old, row.number + 1) == row.next_date
        and (row.source == :old_module) == schedule.keeps_old_date(row.number)
    }
  }

  claim if rows_from(schedule, all_old[..old_count(schedule, days)], days) returns rows {
    every index in 0..all_old.size {
      if agreed_date(schedule, all_old, index + 1) is some(date) and days.includes(date) {
        rows.any(row => row.number == index + 1)
      }
    }
  }
}

// Returns one schedule's occurrences within these days.
pub fn rows_of(schedule: Schedule, days: Days) -> List<DueRow> {
  proved require not schedule.needs_switch()

  claim if succeeds {
    any needed_old_dates(asked, given) returned old_dates {
      asked == schedule and given == days and result == rows_from(schedule, old_dates, days)
    }
  }

  // The harm: a customer who has left is still due, or is told of a next date.
  claim if succeeds {
    every row in result {
      schedule.lasts_until(row.date)
        and (row.next_date is not some(next) or schedule.lasts_until(next))
    }
  }

  // The old module can be retired once every switch has passed.
  claim if has_switched(schedule, days.first) { succeeds and Legacy.occurrences never called }

  rows_from(schedule, needed_old_dates(schedule, days), days)
}

// Puts each schedule's rows into one list by date. Those on one day stay in the schedules' order.
pub fn merge(take lists: List<List<DueRow>>) -> List<DueRow> {
  claim is_permutation(result, (old lists).flat_map(list => list))
  claim every i in 1..result.size { result[i - 1].date <= result[i].date }
  claim keeps_ties(
    result,
    (old lists).flat_map(list => list),
    (a, b) => a.date.day_number() < b.date.day_number(),
  )

  var rows = List<DueRow>()
  for list in take lists { rows.append(list) }
  rows.sort_by_int(row => row.date.day_number())
  rows
}
