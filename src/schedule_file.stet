// Reads the CSV file that has a schedule on each row.
import csv
import ./schedule { Schedule }

pub data RepeatedId { id: Text }

RepeatedId is Shown {
  fn text(self) -> Text { "more than one schedule has the id {@id}" }
}

spec fn has_distinct_ids(schedules: [Schedule]) -> Bool {
  every i in 0..schedules.size {
    every j in 0..i { schedules[j].id != schedules[i].id }
  }
}

// Every column is required, so that a misspelled heading or an empty cell can't unfreeze anyone.
pub fn parse(text: Str) -> List<Schedule> {
  // A row that was pasted twice would double all of that customer's occurrences.
  claim if succeeds { has_distinct_ids(result) }

  // A row that was dropped would skip all of them.
  claim before csv.decode<Schedule>(given, _, _) { given == text }
  claim if succeeds {
    any csv.decode<Schedule> returned rows { rows == result }
  }

  // Once the rows have been read, only a repeated id refuses them.
  claim if fails {
    csv.decode<Schedule> failed _
      or any csv.decode<Schedule> returned rows { not has_distinct_ids(rows) }
  }

  schedules = csv.decode<Schedule>(text, ',', csv.RecordOptions { trim_cells: true })
  var ids = Set<Text>()
  for at, schedule in schedules {
    invariant every id: Text {
      ids.has(id) == any i in 0..at { schedules[i].id == id }
    }

    if ids.has(schedule.id) { fail RepeatedId { id: schedule.id } }
    ids.add(schedule.id)
  }

  schedules
}
