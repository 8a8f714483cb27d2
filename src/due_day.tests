import ./helpers { day }
import ./legacy

fn due_in(due_day: DueDay, month: Str) -> Text {
  "{due_day.in_month(day("{month}-01").year_month())}"
}

expect due_in(:numbered(15), "2027-02") == "2027-02-15"
expect due_in(:numbered(31), "2027-02") == "2027-02-28"
expect due_in(:numbered(31), "2028-02") == "2028-02-29"
expect due_in(:numbered(29), "2100-02") == "2100-02-28"
expect due_in(:last_weekday, "2027-03") == "2027-03-31"
expect due_in(:last_weekday, "2027-07") == "2027-07-30"
expect due_in(:last_weekday, "2027-01") == "2027-01-29"
expect due_in(:last(:friday), "2027-04") == "2027-04-30"
expect due_in(:last(:friday), "2027-09") == "2027-09-24"
expect due_in(:last(:monday), "2027-05") == "2027-05-31"
expect due_in(:last(:sunday), "2027-05") == "2027-05-30"

expect DueDay.read("1") == :numbered(1)
expect DueDay.read("31") == :numbered(31)
expect DueDay.read("last-weekday") == :last_weekday
expect DueDay.read("last-tuesday") == :last(:tuesday)
expect DueDay.read(each("", "0", "32", "-1", "last", "last-", "friday", "last-fri")) is none

// The code, its claim and the model all number a weekday by its place in Weekday.
test "each name stands for its own day of the week" {
  (name, date) = each(
    ("monday", "2027-02-22"),
    ("tuesday", "2027-02-23"),
    ("wednesday", "2027-02-24"),
    ("thursday", "2027-02-25"),
    ("friday", "2027-02-26"),
    ("saturday", "2027-02-27"),
    ("sunday", "2027-02-28"),
  )
  due_day = DueDay.read("last-{name}") else panic("it's a due day")
  expect due_in(due_day, "2027-02") == date
}

test "a due day reads back" (due_day: DueDay) { expect DueDay.read("{due_day}") == due_day }

// These 28 years have every kind of month, starting on every day of the week.
test "a weekend moves every date just as it does in the old module" {
  for date in day("2000-01-01").through(day("2027-12-31")) {
    expect legacy.dates(date, 1, 1) == [move_off_weekend(date)]
  }
}
