import ./helpers { blank_lines, empty_cells, header, switch_header }

const note_cells: List<Text> = [
  "",
  " é ",
  `""`,
  `","`,
  `"a,,""b"",c"`,
  `""""`,
  "\u{feff}",
  "\u{2028}\u{85}\u{1b}\u{0}",
]

const recorded_cells: List<Text> = ["7", "7.0", " 7\t", `"7"`, "007"]

type RowKind = undecided | frozen | recorded | empty_cells | blank
type Column = Int where 0 <= it <= 7

data DrawnRow { kind: RowKind, first_note: u8, last_note: u8, spelling: u8, is_crlf: Bool }

fn pick(choices: [Text], drawn: u8) -> Text { choices[Int(drawn) % choices.size] }

// Writes a line with this switch_at cell in its column, or with none if there's no such column.
fn line_of(take cells: List<Text>, column: Column?, switch_at: Str) -> Text {
  if column is some(at) { cells.insert(at, switch_at) }
  cells.join(",")
}

// Gives each schedule that needs a switch its place in the file as one.
fn with_places(text: Str) -> Text {
  var schedules = parse(text)
  for at in 0..schedules.size {
    if not schedules[at].is_frozen and schedules[at].switch_at is none {
      schedules[at].switch_at = at + 1
    }
  }

  with_switches(text, schedules)
}

test "a missing column is added even if nobody gets a switch" {
  expect with_places(header.trim()) == switch_header.trim()
  expect with_places("{header}cy,2025-01,1,31,yes\n") == "{switch_header}cy,2025-01,1,31,yes,\n"
}

test "the column goes after an unnamed one, and on the headings' line wherever that is" {
  expect with_places("\u{feff}\r\n\n{header.trim()},\r\nid,2025-01,1,31,no,\r\n")
    == "\u{feff}\r\n\n{header.trim()},,switch_at\r\nid,2025-01,1,31,no,,1\r\n"
}

test "a line of spaces and tabs before the headings is kept" {
  start = "{each("", "\u{feff}")}{each(blank_lines)}{each("\n", "\r\n")}"
  expect with_places("{start}{header}ann,2025-01,1,31,no")
    == "{start}{switch_header}ann,2025-01,1,31,no,1"
  expect with_places("{start}{switch_header}ann,2025-01,1,31,no,")
    == "{start}{switch_header}ann,2025-01,1,31,no,1"
}

// The file and what's expected of it are built side by side from their cells, so neither is parsed.
test "filling in changes nothing but empty or missing switch_at cells" (
  rows: List<DrawnRow>,
  column: Column?,
  has_mark: Bool,
  has_last_ending: Bool,
) {
  names: List<Text> = [`"a,b"`, " id", "first_month", "every_months", "day", "frozen", "note "]
  (mark, heading) = (
    if has_mark { "\u{feff}" } else { "" },
    if column is none { "switch_at" } else { `" switch_at"` },
  )
  var given = mark + line_of(names, column, heading)
  var expected = mark + line_of(names, column else 7, heading), place = 0
  for row in rows {
    ending = if row.is_crlf { "\r\n" } else { "\n" }
    given.add(ending)
    expected.add(ending)
    if row.kind is :blank {
      given.add(pick(blank_lines, row.spelling))
      expected.add(pick(blank_lines, row.spelling))
      continue
    }

    var cells: List<Text> = ["", `""`, "", "", "", "", ""], before = "", after = ""
    if row.kind is :empty_cells {
      cells[0] = pick(empty_cells, row.first_note)
      cells[6] = pick(empty_cells, row.last_note)
      if column is not none { before = pick(empty_cells, row.spelling) }
      after = before
    } else {
      place += 1
      frozen = if row.kind is :frozen { "Y" } else { "no" }
      (first, last) = (pick(note_cells, row.first_note), pick(note_cells, row.last_note))
      cells = [first, "\"c,{place}\"", " 2025-01 ", "1.0", "31", frozen, last]
      if column is not none {
        before =
          pick(if row.kind is :recorded { recorded_cells } else { empty_cells }, row.spelling)
      }

      is_kept = row.kind is :frozen or row.kind is :recorded and column is not none
      after = if is_kept { before } else { "{place}" }
    }

    given.add(line_of(cells, column, before))
    expected.add(line_of(cells, column else 7, after))
  }

  ending = if has_last_ending { "\r\n" } else { "" }
  expect with_places(given + ending) == expected + ending
  expect with_places(expected + ending) == expected + ending
}
