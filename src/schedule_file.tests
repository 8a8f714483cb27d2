import ./helpers {
  blank_lines, empty_cells, end_header, header, schedule_of, switch_header, with_end,
}

fn refusal(text: Str) -> Text {
  _ = parse(text) catch e { return "{e}" }
  panic("it was accepted")
}

expect parse(header).is_empty()
expect parse("{header}ann,2025-01,1,31,no\n") == [schedule_of("2025-01", 1, "31")]

test "columns may be in any order, with others among them and spaces around them" {
  expect parse(
    "frozen, day, note, id, every_months, first_month\r\nYes, last-friday, x, ann, 3, 2026-10"
  ) == [Schedule { ..schedule_of("2026-10", 3, "last-friday"), is_frozen: true }]
}

test "an id can't be used twice" {
  expect parse(
    "{header}ann,2025-01,1,31,no\nbo,2025-01,1,31,no\n ann,2026-01,1,1,yes\n"
  ) fails RepeatedId { id: "ann" }
}

fn blank_characters() -> List<Char> {
  List
    .filled_by(0x1_0000, code => Char.of(u32(code)))
    .filter_map(c => c)
    .filter(c => "{c}".is_blank())
}

test "no blank character at either end of an id makes a second customer" {
  blank = each(blank_characters())
  padded = each("{blank}ann", "ann{blank}", " {blank} ann", "ann {blank} ")
  message = refusal("{header}ann,2025-01,1,31,no\n\"{padded}\",2025-01,1,31,no\n")
  expect message
    == if blank is ' ' | '\t' {
      "more than one schedule has the id ann"
    } else if blank is '\n' | '\r' {
      line_break_on(3)
    } else {
      "id: can't begin or end with a blank character, on line 3"
    }
}

test "an id may have any blank but a line break inside it, and any letters at its ends" {
  blank = each(blank_characters())
  id = "É{blank}李"
  text = "{header}\"{id}\",2025-01,1,31,no\n"
  if blank is '\n' | '\r' {
    expect refusal(text) == line_break_on(2)
  } else {
    expect parse(text).map(schedule => schedule.id) == [id]
  }
}

test "a cell that doesn't fit is refused, with its column and line" {
  (row, column) = each(
    (" ,2025-01,1,31,no", "id"),
    ("ann,2025-13,1,31,no", "first_month"),
    ("ann,0000-12,1,31,no", "first_month"),
    ("ann,2025-01,0,31,no", "every_months"),
    ("ann,2025-01,1,32,no", "day"),
    ("ann,2025-01,1,31,", "frozen"),
    ("ann,2025-01,1,31,maybe", "frozen"),
  )
  message = refusal(header + row)
  expect message.contains(column) and message.contains("line 2")
}

test "switch_at is read, and an empty cell is no switch, even for a frozen schedule" {
  ann = schedule_of("2025-01", 1, "31")
  expect parse("{switch_header}ann,2025-01,1,31,no,{each("4", " 4 ", "\"4\"", "4.0")}")
    == [Schedule { ..ann, switch_at: 4 }]
  expect parse("{switch_header}ann,2025-01,1,31,yes,{each("", " ", "\"\"")}")
    == [Schedule { ..ann, is_frozen: true }]
}

test "switch_at has to be a whole number of at least 1" {
  cell = each("0", "-1", "4.5", "four", "none", "NULL", "-", "2027-01-29", "9223372036854775808")
  message = refusal("{switch_header}ann,2025-01,1,31,no,{cell}")
  expect message.contains("switch_at") and message.contains("line 2")
}

test "switch_at can be the calendar's last occurrence, and no later" {
  (cells, last) = each(
    ("9999-11,1", 2),
    ("0001-01,1", 119_988),
    ("9998-12,12", 2),
    ("9999-01,12", 1),
    ("2025-01,9223372036854775807", 1),
  )
  start = "{switch_header}ann,{cells},31,no,"
  expect parse("{start}{last}")[0].switch_at == last
  expect refusal("{start}{each(last + 1, Int.max_value())}")
    == "switch_at is an occurrence after the year 9999, on line 2"
}

test "ends_on is read, even before the first occurrence, and an empty cell is no end" {
  (start, ann) = ("{end_header}ann,2025-01,1,31,no,", schedule_of("2025-01", 1, "31"))
  end = each("2028-02-29", "0001-01-01", "9999-12-31")
  expect parse(start + each("{end}", " {end}\t", "\"{end}\"")) == [with_end(ann, end)]
  expect parse(start + each("", " ", "\"\"")) == [ann]
}

test "ends_on has to be just a day, as YYYY-MM-DD in the years 1 to 9999" {
  cell = each(
    "2027-02-29",
    "0000-12-31",
    "10000-01-01",
    "2027-03",
    "2027-3-1",
    "20270331",
    "31/03/2027",
    "+027-03-31",
    "2027-03-31 00:00:00",
    "2027-03-31T00:00:00",
    "2027-03-31\u{a0}",
    "\u{a0}",
    "none",
  )
  expect refusal("{end_header}ann,2025-01,1,31,no,{cell}")
    == "ends_on: must be a day as YYYY-MM-DD, in the years 1 to 9999, on line 2"
}

test "a misspelled heading is refused" {
  expect refusal("id,first_month,every_months,day,frozn\n").contains("frozen")
}

test "a heading that's nearly switch_at or ends_on is refused, even beside the real one or twice" {
  (meant, as_title, with_strays) =
    each(("switch_at", "Switch At", "_s w-itch_at-"), ("ends_on", "Ends On", "_e n-ds_on-"))
  misjoined = ["", "-", "__", ".", "\t", "\u{a0}"].map(joint => meant.replace("_", joint))
  heading = each(misjoined + [meant.upper_ascii(), "{as_title}", "{with_strays}"])
  cell = each("{heading}", " \t{heading}\t ", "\" {heading}\"")
  others = header.trim()
  line = each("{others},{cell}", "{cell},{others},{meant}", "{others},{cell},{cell}")
  expect parse("{each("", "\u{feff}", "\r\n")}{line}\n") fails NearMiss { heading, meant }
}

// Every character up to U+FFFF that can be in a cell, and one in every 251 after that.
fn cell_characters() -> List<Char> {
  codes = List.filled_by(0x11_0000, code => code).filter(code => code < 0x1_0000 or code % 251 == 0)
  codes.filter_map(code => Char.of(u32(code))).filter(c => c is not '\n' | '\r')
}

test "no character but a letter or a digit makes switch_at or ends_on an ignored column" {
  (before, after) = each(("", "ends_on"), ("ends", "on"), ("switch_", "at"), ("switch_at", ""))
  meant = if (before + after).starts_with("e") { "ends_on" } else { "switch_at" }
  for character in cell_characters() {
    heading = "{before}{character}{after}"
    text = "{header.trim()},\"{heading.replace("\"", "\"\"")}\"\n"
    is_other_word = character is 'a'..='z' | 'A'..='Z' | '0'..='9'
    if is_other_word or heading.trim_chars(padding) == meant {
      expect parse(text).is_empty()
    } else {
      // The message can be read in full, and doesn't seem to ask for what's there already.
      message = refusal(text)
      expect message.bytes.all(byte => byte is ' '..='~')
      expect message.ends_with("has to be spelled {meant}")
        and not message.starts_with("the heading \"{meant}\" ")
    }
  }
}

test "a heading that's further from ends_on is an ignored column" {
  heading = each("ends", "end_on", "ends_on2", "ends_on_2", "énds_on")
  expect parse("{header.trim()},{heading}\nann,2025-01,1,31,no,2027-03-31")
    == [schedule_of("2025-01", 1, "31")]
}

test "any other heading is an ignored column, and a near miss in a row is only a cell" {
  heading = each("switch", "switch_at2", "ſwitch_at", "_")
  expect parse("{header.trim()},{heading}\nann,2025-01,1,31,no,Switch At")
    == [schedule_of("2025-01", 1, "31")]
}

test "switch_at may have spaces and tabs around it" {
  heading = each(" switch_at", "\tswitch_at \t", "\" switch_at\t\"")
  expect parse("{header.trim()},{heading}\nann,2025-01,1,31,no,4")[0].switch_at == 4
}

// If those spaces were ignored, these two ditto marks would make bo's row part of ann's note.
test "a quote after a space is refused" {
  expect parse("""
    id, first_month, every_months, day, frozen, note
    ann, 2025-01, 1, 31, no, "
    bo, 2025-01, 1, 31, no, "
    """) fails csv.ParseError { line: 2, kind: :bare_quote }
}

test "a heading can't be used twice, even for a column that's ignored" {
  expect parse("{header.trim()},{each("frozen", "note,note")}\n") fails csv.ParseError {
    line: 1,
    kind: :duplicate_column,
  }
}

// Every text of up to two characters that matter to CSV, apart from the LF that ends a line.
fn short_notes() -> List<Text> {
  pieces: List<Text> = ["\"", ",", "\r", " ", "x"]
  var notes: List<Text> = [""]
  for first in pieces {
    notes.push(first)
    for second in pieces { notes.push(first + second) }
  }

  notes
}

test "whatever the notes hold, every customer's line is read, or the file is refused" {
  (is_note_first, ending) = (each(false, true), each("\n", "\r\n"))
  lines = [header.trim(), "ann,2025-01,1,31,no", "bo,2025-01,1,31,no"]
  notes = short_notes()
  for heading in notes {
    for first in notes {
      for second in notes {
        var text = ""
        for at, note in [heading, first, second] {
          text.add(if is_note_first { "{note},{lines[at]}" } else { "{lines[at]},{note}" })
          text.add(ending)
        }

        schedules = parse(text) catch _ {
          expect [heading, first, second].any(note => note != `""` and not is_plain(note))
          continue
        }

        expect schedules.map(schedule => schedule.id).join(" ") == "ann bo"
      }
    }
  }
}

fn is_plain(note: Str) -> Bool { note.bytes.all(byte => byte is ' ' | 'x') }

fn line_break_on(line: Int) -> Text {
  "a cell has a line break, on line {line} (perhaps a quote isn't closed)"
}

test "a line break in any cell is refused, with the line on which that cell begins" {
  (before, after) = each(
    ("\"", "\n\""),
    ("\"\n", "\""),
    ("\"", "\r\nmore\n\nand more\""),
    ("\"\"\"", "\"\"\n\""),
    ("\"", "\r\""),
    ("\r", " "),
    ("\"", "\n"),
  )
  ending = each("\n", "\r\n")
  lines: List<Text> = [
    "{header.trim()},note",
    "",
    "ann,2025-01,1,31,no,",
    ",,,,,",
    "bo,2025-01,1,31,no,\"x\"",
  ]
  for at in [0, 2, 3, 4] {
    for column in 0..6 {
      var cells: List<Text> = lines[at].split(',').map(cell => "{cell}"), changed = copy lines
      cells[column] = "{before}{cells[column].replace("\"", "")}{after}"
      changed[at] = cells.join(",")
      expect refusal(changed.join(ending)) == line_break_on(at + 1)
    }
  }
}

test "a line break is refused at the very end of the file, and before another mistake" {
  start = "{header.trim()},note\nann,2025-01,1,31,no,"
  ending = each("\r", "\r\r\n", "\"x\"\r", "\"\n", "\"\nbo,2025-01,1,31,no,\"x\"\n")
  expect refusal(start + ending) == line_break_on(2)
  expect refusal(start + "\"") == "a quote isn't closed, on line 2"
}

test "quoted cells on one line, empty rows, a byte-order mark and CRLF are read" {
  lines: List<Text> = [
    "\u{feff}\"note\",{header.trim()}",
    "",
    `"by post, ""urgent""","ann",2025-01,1,31,"no"`,
    ",,,,,",
    `"""",bo,2025-01,1,31,"no"`,
  ]
  ending = each("\n", "\r\n")
  schedules = parse(lines.join(ending) + each("", ending))
  expect schedules.map(schedule => schedule.id).join(" ") == "ann bo"
}

// These look as if they hold nothing, or are made of what an empty row is made of.
const nearly_empty_cells: List<Text> = [
  "x",
  "\u{a0}",
  "\u{feff}",
  "\u{c}",
  `""""`,
  `" "" "`,
  `","`,
  ` ""`,
  `"" `,
]

test "a row is skipped just if it has a cell for each heading and all are empty, or is a blank line" {
  (other, ending) = (each(empty_cells), each("\n", "\r\n"))
  for count in 1..=7 {
    for at in 0..count {
      for cell in empty_cells + nearly_empty_cells {
        row = List.filled_by(count, i => if i == at { cell } else { other }).join(",")
        text = "{header.trim()},note{ending}{row}{ending}ann,2025-01,1,31,no,{ending}"
        if count == 6 and empty_cells.has(cell) or blank_lines.has(row) {
          expect parse(text) == [schedule_of("2025-01", 1, "31")]
        } else {
          expect refusal(text).contains(", on line 2")
        }
      }
    }
  }
}

test "a line of spaces and tabs may come before the headings, and counts as a line" {
  start = "{each("", "\u{feff}")}{each(blank_lines)}{each("\n", "\r\n")}"
  expect parse("{start}{header.trim()},Ends On\n") fails NearMiss { .. }
  expect refusal("{start}{header} \n, , , ,\n,2025-01,1,31,no") == "id: can't be blank, on line 5"
}
