import ./helpers { day, day_list, schedule_of, with_end }

fn days_of(first: Str, last: Str) -> Days { Days { first: day(first), last: day(last) } }

// Each row's number, date, source and next date.
fn listed(schedule: Schedule, first: Str, last: Str) -> Text {
  rows_of(schedule, days_of(first, last))
    .map(
      row => "{row.number} {row.date} {row.source.name} {row.next_date.map(date => "{date}") else "-"}"
    )
    .join("; ")
}

fn ann(switch_at: Number) -> Schedule { Schedule { ..schedule_of("2026-10", 1, "31"), switch_at } }

fn frozen(first_month: Str, every_months: Int) -> Schedule {
  Schedule { ..schedule_of(first_month, every_months, "31"), is_frozen: true }
}

test "both ends are included, and the next date may be past them and across the switch" {
  expect listed(ann(6), "2027-01-29", "2027-02-26")
    == "4 2027-01-29 old_module 2027-02-26; 5 2027-02-26 old_module 2027-03-31"
  expect listed(ann(6), "2027-01-30", "2027-02-25") == ""
}

// Occurrence 6 has the old date March 29 and the new date March 31.
test "an occurrence is listed on only one of its two dates" {
  expect listed(ann(6), "2027-03-29", "2027-03-30") == ""
  expect listed(ann(6), "2027-03-31", "2027-03-31") == "6 2027-03-31 schedule 2027-04-30"
  expect listed(ann(7), "2027-03-29", "2027-03-30") == "6 2027-03-29 old_module 2027-04-30"
  expect listed(ann(7), "2027-03-31", "2027-03-31") == ""
}

test "there's no next date after the year 9999" {
  expect listed(frozen("9999-12", 1), "0001-01-01", "9999-12-31") == "1 9999-12-31 old_module -"
  expect listed(frozen("0001-01", Int.max_value()), "0001-01-01", "9999-12-31")
    == "1 0001-01-31 old_module -"
}

test "the last occurrence has no next date, even if the end is after the days that are listed" {
  expect listed(with_end(ann(6), "2027-03-30"), "2027-02-26", "2027-02-26")
    == "5 2027-02-26 old_module -"
  expect listed(with_end(ann(7), "2027-03-30"), "2027-02-26", "2027-02-26")
    == "5 2027-02-26 old_module 2027-03-29"
  expect listed(with_end(ann(6), "2027-03-31"), "2027-02-26", "9999-12-31")
    == "5 2027-02-26 old_module 2027-03-31; 6 2027-03-31 schedule -"
}

test "the old module isn't asked about a schedule that ended in an earlier month" {
  ended = with_end(frozen("2026-10", 1), each("0001-01-01", "2026-12-31"))
  expect listed(ended, "2027-01-01", "9999-12-31") == ""
  expect Legacy.occurrences never called
}

test "the old module isn't asked once the switch has come, or if it has no date in those months" {
  expect listed(ann(each(1, 6)), "2027-03-31", "2027-03-31") == "6 2027-03-31 schedule 2027-04-30"
  expect listed(frozen("2026-10", 12), "2026-11-01", "2027-09-30") == ""
  expect Legacy.occurrences never called
}

test "an old date outside its own month is refused" {
  Legacy.occurrences.answer_next(
    :ok(day_list(each("2026-11-02 2026-11-30", "2026-10-30 2026-12-01")))
  )
  expect rows_of(ann(6), days_of("2026-10-01", "2026-10-31")) fails :wrong_month
}
