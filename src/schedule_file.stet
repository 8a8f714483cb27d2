// Reads the CSV file that has a schedule on each row.
import csv
import ./schedule { Schedule }

pub const switch_heading = "switch_at"
const optional_headings: [Str] = [switch_heading, "ends_on"]

// What's ignored around a cell.
const padding = ascii_set(" \t")

pub data RepeatedId { id: Text }

RepeatedId is Shown {
  fn text(self) -> Text { "more than one schedule has the id {@id}" }
}

pub data LineBreakInCell { line: Int }

LineBreakInCell is Shown {
  fn text(self) -> Text {
    "a cell has a line break, on line {@line} (perhaps a quote isn't closed)"
  }
}

pub data NearMiss { heading: Text, meant: Text }

NearMiss is Shown {
  fn text(self) -> Text {
    "the heading \"{made_visible(@heading)}\" has to be spelled {@meant}"
  }
}

// Writes each character that isn't printable ASCII by its code, as in <U+00A0>.
fn made_visible(text: Str) -> Text {
  text.chars
    .map(c => if c is ' '..='~' { "{c}" } else { "<U+{Int(c).hex(4).upper_ascii()}>" })
    .join("")
}

fn leaves_quote_open(line: Str) -> Bool {
  if not line.has('"') { return false }
  _ = csv.rows(line, ',') catch e { return e.kind is :unclosed_quote }
  false
}

// CSV lets a quoted cell run on over several lines, so two stray quotes would swallow the rows
// between them. Each line is tried alone, which finds where such a cell begins however it ends.
// Any other mistake is left for the reader of the whole file to report.
fn refuse_line_breaks(text: Str) {
  lines = text.lines()
  for at, line in lines {
    has_ending = at + 1 < lines.size or text.ends_with("\n")
    if line.has('\r') or has_ending and leaves_quote_open(line) {
      fail LineBreakInCell { line: at + 1 }
    }
  }
}

// Whether a cell, as it's written, has nothing but spaces and tabs, in quotes or not.
pub fn is_empty_cell(written: Str) -> Bool {
  inside = written.strip_prefix("\"")?.strip_suffix("\"") else written
  inside.trim_chars(padding).is_empty()
}

// Drops a byte-order mark, and the CR of a CRLF.
fn row_on(line: Str) -> Str { line.trim_prefix("\u{feff}").trim_suffix("\r") }

// Whether every cell on this line is empty, however many there are. An empty cell has no comma
// between its quotes, so it's enough to split at every comma.
pub fn is_empty_row(line: Str) -> Bool { row_on(line).split(',').all(is_empty_cell) }

// A blank line isn't a row, so it needs no cell for each heading.
pub fn is_blank_line(line: Str) -> Bool { row_on(line).trim_chars(padding).is_empty() }

// The CSV library skips an empty row or a blank line only if it has no spaces or tabs, so this
// takes them out. Every line keeps its number and its count of cells.
pub fn unpad_empty_rows(text: Str) -> Text {
  text.split('\n')
    .map(line => if is_empty_row(line) {
      line.replace(" ", "").replace("\t", "")
    } else {
      "{line}"
    })
    .join("\n")
}

pub fn headings(text: Str) -> List<Text> {
  var reader = csv.reader(text, ',')
  if not reader.next() { return [] }
  reader.row.map(cell => "{cell.trim_chars(padding)}")
}

fn letters_and_digits(heading: Str) -> List<u8> {
  heading.lower_ascii().bytes.filter(byte => byte is 'a'..='z' | '0'..='9')
}

// Such a column would be ignored like any other, and the switches or ends in it with it.
fn refuse_near_misses(text: Str) {
  for heading in headings(text) {
    for meant in optional_headings {
      if heading != meant and letters_and_digits(heading) == letters_and_digits(meant) {
        fail NearMiss { heading, meant }
      }
    }
  }
}

spec fn has_distinct_ids(schedules: [Schedule]) -> Bool {
  every i in 0..schedules.size {
    every j in 0..i { schedules[j].id != schedules[i].id }
  }
}

// Only switch_at and ends_on are optional, so that a misspelled heading or an empty cell can't
// unfreeze anyone.
pub fn parse(text: Str) -> List<Schedule> {
  // A row that was pasted twice would double all of that customer's occurrences.
  claim if succeeds { has_distinct_ids(result) }

  // A row that was dropped would skip all of them.
  claim before csv.decode<Schedule>(given, _, _) {
    given == unpad_empty_rows(text)
      and refuse_line_breaks(text) returned _
      and refuse_near_misses(given) returned _
  }

  claim if succeeds {
    any csv.decode<Schedule> returned rows { rows == result }
  }

  // Once the rows have been read, only a repeated id refuses them.
  claim if fails {
    refuse_line_breaks failed _
      or refuse_near_misses failed _
      or csv.decode<Schedule> failed _
      or any csv.decode<Schedule> returned rows { not has_distinct_ids(rows) }
  }

  refuse_line_breaks(text)
  unpadded = unpad_empty_rows(text)
  refuse_near_misses(unpadded)
  options = csv.RecordOptions { allow_missing: optional_headings, trim_cells: true }
  schedules = csv.decode<Schedule>(unpadded, ',', options)
  var ids = Set<Text>()
  for at, schedule in schedules {
    invariant every id: Text {
      ids.has(id) == any i in 0..at { schedules[i].id == id }
    }

    if ids.has(schedule.id) { fail RepeatedId { id: schedule.id } }
    ids.add(schedule.id)
  }

  schedules
}
