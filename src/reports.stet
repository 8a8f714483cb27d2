// The rows that the commands print as CSV.
import csv
import time { Date }
import ./changeover { Changeover, Occurrence }
import ./comparison { Comparison }
import ./schedule { Schedule }

pub data ComparisonRow { id: Text, number: Int, old_date: Date, new_date: Date, shift_days: Int }

pub ComparisonRow is csv.Csv

pub fn comparison_rows(comparison: Comparison) -> List<ComparisonRow> {
  claim never panics
  claim result.size == comparison.size()
  claim every i, row in result {
    row.id == comparison.schedule.id
      and row.number == i + 1
      and row.old_date == comparison.old_dates[i]
      and comparison.schedule.new_date(row.number) == row.new_date
      and time.epoch_day(row.old_date) + row.shift_days == time.epoch_day(row.new_date)
  }

  List.filled_by(comparison.size(), index => ComparisonRow {
    id: comparison.schedule.id,
    number: index + 1,
    old_date: comparison.old_dates[index],
    new_date: comparison.new_dates[index],
    shift_days: comparison.shift(index + 1),
  })
}

// The rows of `dates`, which is the only one of these reports that stops at a schedule's end.
pub fn date_rows(changeover: Changeover) -> List<Occurrence> {
  // The harm: a customer who has left is still due.
  claim every row in result { changeover.comparison.schedule.lasts_until(row.date) }

  // The other harm: one who hasn't left yet loses a date, or has it changed.
  claim if changeover.occurrences() returns all {
    result.size <= all.size and every i, row in all {
      if changeover.comparison.schedule.lasts_until(row.date) {
        i < result.size and result[i] == row
      } else {
        i >= result.size
      }
    }
  }

  var rows = changeover.occurrences()
  schedule = changeover.comparison.schedule
  if rows.find_where(row => schedule.unless_ended(row.date) is none) is some(first_late) {
    rows.truncate(first_late)
  }

  rows
}

// The last three fields are empty unless the schedule switches.
pub data PlanRow {
  id: Text,
  action: Text,
  compared: Int,
  differing: Int,
  max_shift_days: Int,
  switch_at: Int?,
  last_old_date: Date?,
  first_new_date: Date?,
}

pub PlanRow is csv.Csv

// Whether a row of `plan` tells the truth about the rows of `dates`, as they'd be with no end.
spec fn PlanRow.describes(self, listed: [Occurrence]) -> Bool {
  @compared == listed.size and listed.all(row => row.id == @id) and match @switch_at {
    some(number) => number >= 1
      and listed.all(row => (row.source == :schedule) == (row.number >= number))
      and (number > listed.size or @first_new_date == listed[number - 1].date)
      and if number == 1 {
        @last_old_date is none
      } else {
        number - 1 > listed.size or @last_old_date == listed[number - 2].date
      }
    none => listed.all(row => row.source == :old_module)
      and @first_new_date is none
      and @last_old_date is none
  }
}

// Makes a row of `plan`. It's given the one cell that may need a call of the old module.
fn summarize(changeover: Changeover, last_old_date: Date?) -> PlanRow {
  claim never panics
  claim result.action
    == if changeover.comparison.schedule.is_frozen {
      "frozen"
    } else if changeover.comparison.schedule.switch_at is not none {
      "recorded"
    } else if result.switch_at is none {
      "no_safe_switch"
    } else {
      "switch"
    }

  // A switch is shown even if the report ends before it.
  claim result.switch_at == changeover.schedule_with_switch().switch_at
  claim if result.switch_at is some(number) {
    result.first_new_date == changeover.comparison.schedule.new_date(number)
  }

  // The figures sum up that schedule's rows of `compare`.
  claim if comparison_rows(changeover.comparison) returns rows {
    result.differing == rows.count(row => row.old_date != row.new_date)
      and rows.all(row => row.shift_days.abs() <= result.max_shift_days)
      and rows.any(row => row.shift_days.abs() == result.max_shift_days)
  }

  comparison = changeover.comparison
  distances = List.filled_by(comparison.size(), index => comparison.distance(index + 1))
  prove if comparison_rows(comparison) returns rows {
    every i, row in rows { (distances[i] > 0) == (row.old_date != row.new_date) }
  }

  prove if comparison_rows(comparison) returns rows {
    distances.count(distance => distance > 0) == rows.count(row => row.old_date != row.new_date)
  }

  switch_at = changeover.switch_number()
  PlanRow {
    id: comparison.schedule.id,
    action: match changeover.decision {
      :proposed(_) => "switch"
      :recorded(_) => "recorded"
      :frozen => "frozen"
      :no_safe_switch => "no_safe_switch"
    },
    compared: comparison.size(),
    differing: distances.count(distance => distance > 0),
    max_shift_days: distances.max() else panic("the first occurrence is always compared"),
    switch_at,
    last_old_date,
    first_new_date: if switch_at is some(first) {
      comparison.schedule.new_date(first)
    } else {
      none
    },
  }
}

// Returns the date of the occurrence before the switch, if there's such an occurrence. The old
// module is asked for it if it's past the end of the comparison.
fn date_before_switch(changeover: Changeover) -> Date? {
  number = (try changeover.switch_number()) - 1
  if number == 0 { return none }
  if number <= changeover.comparison.size() { return changeover.comparison.old_date(number) }
  changeover.schedule_with_switch().date(number)
}

pub fn plan_row(changeover: Changeover) -> PlanRow {
  claim if fails { Schedule.date failed _ }
  claim if succeeds { result == summarize(changeover, result.last_old_date) }
  claim if succeeds and changeover.occurrences() returns listed { result.describes(listed) }
  claim if succeeds and result.switch_at is some(number) and number - 1 > result.compared {
    any Schedule.date(schedule, asked) returned date {
      schedule == changeover.schedule_with_switch()
        and asked == number - 1
        and result.last_old_date == date
    }
  }

  summarize(changeover, date_before_switch(changeover))
}
