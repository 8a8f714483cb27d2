// Reads the CSV file that has a schedule on each row.
import csv
import ./schedule { Schedule }

const switch_heading = "switch_at"

// What's ignored around a cell.
const padding = ascii_set(" \t")

pub data RepeatedId { id: Text }

RepeatedId is Shown {
  fn text(self) -> Text { "more than one schedule has the id {@id}" }
}

pub data LineBreakInCell { line: Int }

LineBreakInCell is Shown {
  fn text(self) -> Text {
    "a cell has a line break, on line {@line} (perhaps a quote isn't closed)"
  }
}

pub data NearMiss { heading: Text }

NearMiss is Shown {
  fn text(self) -> Text {
    "the heading \"{@heading}\" has to be spelled {switch_heading}"
  }
}

fn leaves_quote_open(line: Str) -> Bool {
  if not line.has('"') { return false }
  _ = csv.rows(line, ',') catch e { return e.kind is :unclosed_quote }
  false
}

// CSV lets a quoted cell run on over several lines, so two stray quotes would swallow the rows
// between them. Each line is tried alone, which finds where such a cell begins however it ends.
// Any other mistake is left for the reader of the whole file to report.
fn refuse_line_breaks(text: Str) {
  lines = text.lines()
  for at, line in lines {
    has_ending = at + 1 < lines.size or text.ends_with("\n")
    if line.has('\r') or has_ending and leaves_quote_open(line) {
      fail LineBreakInCell { line: at + 1 }
    }
  }
}

fn headings(text: Str) -> List<Text> {
  var reader = csv.reader(text, ',')
  if not reader.next() { return [] }
  reader.row.map(cell => "{cell.trim_chars(padding)}")
}

fn is_near_miss(heading: Str) -> Bool {
  letters = heading.lower_ascii().replace(" ", "").replace("-", "").replace("_", "")
  letters == "switchat" and heading != switch_heading
}

// Such a column would be ignored like any other, and the switches in it with it.
fn refuse_near_misses(text: Str) {
  for heading in headings(text) {
    if is_near_miss(heading) { fail NearMiss { heading } }
  }
}

spec fn has_distinct_ids(schedules: [Schedule]) -> Bool {
  every i in 0..schedules.size {
    every j in 0..i { schedules[j].id != schedules[i].id }
  }
}

// Only switch_at is optional, so that a misspelled heading or an empty cell can't unfreeze anyone.
pub fn parse(text: Str) -> List<Schedule> {
  // A row that was pasted twice would double all of that customer's occurrences.
  claim if succeeds { has_distinct_ids(result) }

  // A row that was dropped would skip all of them.
  claim before csv.decode<Schedule>(given, _, _) {
    given == text and refuse_line_breaks(text) returned _ and refuse_near_misses(text) returned _
  }

  claim if succeeds {
    any csv.decode<Schedule> returned rows { rows == result }
  }

  // Once the rows have been read, only a repeated id refuses them.
  claim if fails {
    refuse_line_breaks failed _
      or refuse_near_misses failed _
      or csv.decode<Schedule> failed _
      or any csv.decode<Schedule> returned rows { not has_distinct_ids(rows) }
  }

  refuse_line_breaks(text)
  refuse_near_misses(text)
  options = csv.RecordOptions { allow_missing: [switch_heading], trim_cells: true }
  schedules = csv.decode<Schedule>(text, ',', options)
  var ids = Set<Text>()
  for at, schedule in schedules {
    invariant every id: Text {
      ids.has(id) == any i in 0..at { schedules[i].id == id }
    }

    if ids.has(schedule.id) { fail RepeatedId { id: schedule.id } }
    ids.add(schedule.id)
  }

  schedules
}
