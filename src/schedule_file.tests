import ./helpers { schedule_of }

const header = "id,first_month,every_months,day,frozen\n"

fn refusal(text: Str) -> Text {
  _ = parse(text) catch e { return "{e}" }
  panic("it was accepted")
}

expect parse(header).is_empty()
expect parse("{header}ann,2025-01,1,31,no\n") == [schedule_of("2025-01", 1, "31")]

test "columns may be in any order, with others among them and spaces around them" {
  expect parse(
    "frozen, day, note, id, every_months, first_month\r\nYes, last-friday, x, ann, 3, 2026-10"
  ) == [Schedule { ..schedule_of("2026-10", 3, "last-friday"), is_frozen: true }]
}

test "an id can't be used twice" {
  expect parse(
    "{header}ann,2025-01,1,31,no\nbo,2025-01,1,31,no\n ann,2026-01,1,1,yes\n"
  ) fails RepeatedId { id: "ann" }
}

fn blank_characters() -> List<Char> {
  List
    .filled_by(0x1_0000, code => Char.of(u32(code)))
    .filter_map(c => c)
    .filter(c => "{c}".is_blank())
}

test "no blank character at either end of an id makes a second customer" {
  blank = each(blank_characters())
  padded = each("{blank}ann", "ann{blank}", " {blank} ann", "ann {blank} ")
  message = refusal("{header}ann,2025-01,1,31,no\n\"{padded}\",2025-01,1,31,no\n")
  expect message
    == if blank is ' ' | '\t' {
      "more than one schedule has the id ann"
    } else {
      "id: can't begin or end with a blank character, on line 3"
    }
}

test "an id may have a blank character inside it, and any letters at its ends" {
  id = "É{each(blank_characters())}李"
  expect parse("{header}\"{id}\",2025-01,1,31,no\n").map(schedule => schedule.id) == [id]
}

test "a cell that doesn't fit is refused, with its column and line" {
  (row, column) = each(
    (" ,2025-01,1,31,no", "id"),
    ("ann,2025-13,1,31,no", "first_month"),
    ("ann,0000-12,1,31,no", "first_month"),
    ("ann,2025-01,0,31,no", "every_months"),
    ("ann,2025-01,1,32,no", "day"),
    ("ann,2025-01,1,31,", "frozen"),
    ("ann,2025-01,1,31,maybe", "frozen"),
  )
  message = refusal(header + row)
  expect message.contains(column) and message.contains("line 2")
}

test "a misspelled heading is refused" {
  expect refusal("id,first_month,every_months,day,frozn\n").contains("frozen")
}

// If those spaces were ignored, these two ditto marks would make bo's row part of ann's note.
test "a quote after a space is refused" {
  expect parse("""
    id, first_month, every_months, day, frozen, note
    ann, 2025-01, 1, 31, no, "
    bo, 2025-01, 1, 31, no, "
    """) fails csv.ParseError { line: 2, kind: :bare_quote }
}

test "a heading can't be used twice, even for a column that's ignored" {
  expect parse("{header.trim()},{each("frozen", "note,note")}\n") fails csv.ParseError {
    line: 1,
    kind: :duplicate_column,
  }
}
