// The rows that the commands print as CSV.
import csv
import time { Date }
import ./changeover { Changeover }
import ./comparison { Comparison }

pub data ComparisonRow { id: Text, number: Int, old_date: Date, new_date: Date, shift_days: Int }

pub ComparisonRow is csv.Csv

pub fn comparison_rows(comparison: Comparison) -> List<ComparisonRow> {
  List.filled_by(comparison.size(), index => ComparisonRow {
    id: comparison.schedule.id,
    number: index + 1,
    old_date: comparison.old_dates[index],
    new_date: comparison.new_dates[index],
    shift_days: comparison.shift(index),
  })
}

// The last three fields are empty unless the schedule switches.
pub data PlanRow {
  id: Text,
  action: Text,
  compared: Int,
  differing: Int,
  max_shift_days: Int,
  switch_at: Int? = none,
  last_old_date: Date? = none,
  first_new_date: Date? = none,
}

pub PlanRow is csv.Csv

pub fn plan_row(changeover: Changeover) -> PlanRow {
  comparison = changeover.comparison
  distances = List.filled_by(comparison.size(), index => comparison.distance(index))
  row = PlanRow {
    id: comparison.schedule.id,
    action: match changeover.decision {
      :switch_at(_) => "switch"
      :frozen => "frozen"
      :no_safe_switch => "no_safe_switch"
    },
    compared: comparison.size(),
    differing: distances.count(distance => distance > 0),
    max_shift_days: distances.max() else panic("the first occurrence is always compared"),
  }

  :switch_at(index) = changeover.decision else return row
  PlanRow {
    ..row,
    switch_at: index + 1,
    last_old_date: if index > 0 { comparison.old_dates[index - 1] } else { none },
    first_new_date: comparison.new_dates[index],
  }
}
