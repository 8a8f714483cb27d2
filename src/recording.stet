// Fills in the switches of a schedule file, and keeps every other byte as it's written. No cell
// of an accepted file has a line break, so each row is one line.
import ./schedule { Number, Schedule }
import ./schedule_file { is_blank_line, is_empty_cell, is_empty_row, parse, switch_heading }

// Splits a row at each comma that's outside quotes, and leaves its cells just as they're written.
fn written_cells(row: Str) -> List<Text> {
  var cells = List<Text>(), cell = "", is_quoted = false
  for character in row.chars {
    if character == '"' { is_quoted = not is_quoted }
    if character == ',' and not is_quoted {
      cells.push(replace(edit cell, ""))
    } else {
      cell.push_char(character)
    }
  }

  cells + [cell]
}

// Changes a line's cells, and keeps the CR of a CRLF after them.
fn edit_cells(edit line: Text, change: fn(edit List<Text>)) {
  ending = if line.ends_with("\r") { "\r" } else { "" }
  var cells = written_cells(line.trim_suffix("\r"))
  change(edit cells)
  line = cells.join(",") + ending
}

// Adds switch_at to the headings, and an empty cell to each row after them.
fn add_column(edit lines: [Text]) {
  var is_headings = true
  for edit line in lines {
    if is_blank_line(line) { continue }
    edit_cells(edit line, cells => cells.push(if is_headings { switch_heading } else { "" }))
    is_headings = false
  }
}

// The CSV library can change a cell too, but it would keep an empty one's quotes.
fn fill_cell(edit line: Text, column: Size, number: Number) {
  edit_cells(edit line, cells => {
    edit cell = cells.get(column) else panic("each row has a cell for each heading")
    if is_empty_cell(cell) { cell = "{number}" }
  })
}

// Returns the index of each schedule's line. After the headings, that's each row that isn't empty.
fn schedule_places(lines: [Text]) -> List<Size> {
  claim every at in result { at < lines.size }

  var places = List<Size>(), is_headings = true
  for at, line in lines {
    if is_empty_row(line) { continue }
    if not is_headings { places.push(at) }
    is_headings = false
  }

  places
}

fn fill_in(text: Str, schedules: [Schedule]) -> Text {
  headings = schedule_file.headings(schedule_file.unpad_empty_rows(text))
  var lines = text.split('\n').map(line => "{line}")
  if not headings.has(switch_heading) { add_column(edit lines) }

  column = headings.find(switch_heading) else headings.size
  for index, at in schedule_places(lines) {
    schedule = schedules.get(index) else panic("each row that isn't empty is a schedule")
    if schedule.switch_at is some(number) { fill_cell(edit lines[at], column, number) }
  }

  lines.join("\n")
}

// Takes a text that `parse` has accepted, and its schedules, some of which now have a switch.
// Returns the text with those switches in it, and with the column added if it was missing.
pub fn with_switches(text: Str, schedules: [Schedule]) -> Text {
  // The harm: the file that replaces the owner's has lost a customer, or misplaced a switch.
  claim any parse(written) returned read_back { written == result and read_back == schedules }

  filled = fill_in(text, schedules) catch _ { panic("a file that was accepted is CSV") }
  read_back = parse(filled) catch _ { panic("the filled-in file can't be read") }
  if read_back != schedules { panic("the filled-in file has other schedules") }
  filled
}
