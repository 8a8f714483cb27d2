// Reads the CSV file that has a schedule on each row.
import csv
import ./schedule { Schedule }

pub data RepeatedId { id: Text }

RepeatedId is Shown {
  fn text(self) -> Text { "more than one schedule has the id {@id}" }
}

// Every column is required, so that a misspelled heading or an empty cell can't unfreeze anyone.
pub fn parse(text: Str) -> List<Schedule> {
  // A row that was pasted twice would double all of that customer's occurrences.
  claim if succeeds {
    every i in 0..result.size {
      every j in 0..i { result[j].id != result[i].id }
    }
  }

  schedules = csv.decode<Schedule>(text, ',', csv.RecordOptions { trim_cells: true })
  var ids = Set<Text>()
  for schedule in schedules {
    if ids.has(schedule.id) { fail RepeatedId { id: schedule.id } }
    ids.add(schedule.id)
  }

  schedules
}
