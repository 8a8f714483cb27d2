// The rows that the commands print as CSV.
import csv
import time { Date }
import ./comparison { Comparison }

pub data ComparisonRow { id: Text, number: Int, old_date: Date, new_date: Date, shift_days: Int }

pub ComparisonRow is csv.Csv

pub fn comparison_rows(comparison: Comparison) -> List<ComparisonRow> {
  List.filled_by(comparison.size(), index => ComparisonRow {
    id: comparison.schedule.id,
    number: index + 1,
    old_date: comparison.old_dates[index],
    new_date: comparison.new_dates[index],
    shift_days: comparison.shift(index),
  })
}
