// Fills in the switches of a schedule file, and keeps every other byte as it's written.
import csv
import ./schedule { Schedule }
import ./schedule_file { headings, parse, switch_heading, unpad_empty_rows }

const padding_or_quote = ascii_set(" \t\"")

// Splits a row at each comma that's outside quotes, and leaves its cells just as they're written.
fn written_cells(row: Str) -> List<Text> {
  var cells = List<Text>(), cell = "", is_quoted = false
  for character in row.chars {
    if character == '"' { is_quoted = not is_quoted }
    if character == ',' and not is_quoted {
      cells.push(replace(edit cell, ""))
    } else {
      cell.push_char(character)
    }
  }

  cells + [cell]
}

// Puts `value` in this column if the cell there is empty, or with no column, in a new last cell.
// The CSV library can change a cell too, but it would keep an empty one's quotes.
fn fill_cell(line: Str, column: Size?, value: Str) -> Text {
  row = line.trim_suffix("\r")
  var cells = written_cells(row)
  if column is some(at) {
    edit cell = cells.get(at) else panic("each row has a cell for each heading")
    if value != "" and cell.trim_chars(padding_or_quote).is_empty() { cell = value }
  } else {
    cells.push(value)
  }

  cells.join(",") + if line.ends_with("\r") { "\r" } else { "" }
}

fn fill_in(text: Str, schedules: [Schedule]) -> Text {
  unpadded = unpad_empty_rows(text)
  column = headings(unpadded).find(switch_heading)
  var reader = csv.reader(unpadded, ','), values_by_line = Map<Int, Text>(), schedule_index = 0
  if reader.next() { values_by_line[reader.line] = switch_heading }
  while reader.next() {
    var value = ""
    if reader.row.any(cell => not cell.is_empty()) {
      schedule = schedules.get(schedule_index) else panic("each row that isn't empty is a schedule")
      if schedule.switch_at is some(number) { value = "{number}" }
      schedule_index += 1
    }

    values_by_line[reader.line] = value
  }

  // No cell has a line break, so each row is one line. The reader has skipped the blank ones.
  var lines = List<Text>()
  for line in text.split('\n') {
    value = values_by_line.get(lines.size + 1)
    lines.push(if value is some(cell) { fill_cell(line, column, cell) } else { line })
  }

  lines.join("\n")
}

// Takes a text that `parse` has accepted, and its schedules, some of which now have a switch.
// Returns the text with those switches in it, and with the column added if it was missing.
pub fn with_switches(text: Str, schedules: [Schedule]) -> Text {
  // The harm: the file that replaces the owner's has lost a customer, or misplaced a switch.
  claim any parse(written) returned read_back { written == result and read_back == schedules }

  filled = fill_in(text, schedules) catch _ { panic("a file that was accepted is CSV") }
  read_back = parse(filled) catch _ { panic("the filled-in file can't be read") }
  if read_back != schedules { panic("the filled-in file has other schedules") }
  filled
}
