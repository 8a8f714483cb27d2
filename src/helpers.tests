import time { Date }
import ./due_day { DueDay }
import ./schedule { End, Schedule }

// The heading rows of schedule files, with neither optional column, with each, and with both.
pub const header = "id,first_month,every_months,day,frozen\n"
pub const switch_header = "id,first_month,every_months,day,frozen,switch_at\n"
pub const end_header = "id,first_month,every_months,day,frozen,ends_on\n"
pub const full_header = "id,first_month,every_months,day,frozen,switch_at,ends_on\n"

// Ways to write an empty cell, and a line that's blank.
pub const empty_cells: List<Text> = ["", " ", "\t ", `""`, `" "`]
pub const blank_lines: List<Text> = ["", " ", "\t "]

pub fn day(text: Str) -> Date { Date.parse(text) else panic("{text} isn't a date") }

// Reads dates that have spaces between them.
pub fn day_list(text: Str) -> List<Date> { text.words().map(word => day(word)) }

// Makes a schedule from cells as the schedule file has them.
pub fn schedule_of(first_month: Str, every_months: Int, due_day: Str) -> Schedule {
  Schedule {
    id: "ann",
    first_month: day("{first_month}-01").year_month(),
    every_months,
    day: DueDay.read(due_day) else panic("{due_day} isn't a due day"),
    is_frozen: false,
  }
}

pub fn with_end(schedule: Schedule, last_day: Str) -> Schedule {
  Schedule { ..schedule, ends_on: End { day: day(last_day) } }
}
