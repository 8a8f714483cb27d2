// A slow, plain version of the rules, written from README.md and NOTES.md. It calls none of the
// program's code, so that one slip can't change both.
import time { Date, YearMonth }
import ./due_day { Weekday }
import ./schedule { Schedule }

fn days_of(month: YearMonth) -> List<Date> { month.first_day().through(month.last_day()) }

// Steps through the months, and returns none past the calendar's end.
fn month_of(schedule: Schedule, number: Int) -> YearMonth? {
  var month: YearMonth = schedule.first_month
  for _ in 1..number { month = try month.plus_months(schedule.every_months) }
  month
}

fn due_in(schedule: Schedule, month: YearMonth) -> Date? {
  all_days = days_of(month)
  match schedule.day {
    :numbered(wanted) => all_days.last_where(date => date.day <= wanted)
    :last_weekday => all_days.last_where(date => date.weekday() <= 5)
    :last(name) => all_days.last_where(date => Weekday.all[date.weekday() - 1] == name)
  }
}

fn off_weekend(due: Date) -> Date? {
  working_days = days_of(due.year_month()).filter(date => date.weekday() <= 5)
  working_days.first_where(date => date >= due) else working_days.last()
}

pub fn new_date(schedule: Schedule, number: Int) -> Date? {
  off_weekend(try due_in(schedule, try month_of(schedule, number)))
}

// The old module repeats the first due day, cut down to the shortest month that it has met.
pub fn old_date(schedule: Schedule, number: Int) -> Date? {
  var due = try due_in(schedule, schedule.first_month)
  for _ in 1..number {
    month = try due.year_month().plus_months(schedule.every_months)
    due = Date { year: month.year, month: month.month, day: min(due.day, month.last_day().day) }
  }

  off_weekend(due)
}

fn is_customer_on(schedule: Schedule, date: Date) -> Bool {
  end = schedule.ends_on else return true
  date.day_number() <= end.day.day_number()
}

// The date that a customer gets, and where it comes from, once their schedule is decided.
fn given_date(schedule: Schedule, number: Int) -> (Date, Text)? {
  given: (Date, Text) = if schedule.switch_at is some(first) and number >= first {
    (try new_date(schedule, number), "schedule")
  } else {
    (try old_date(schedule, number), "old_module")
  }

  if is_customer_on(schedule, given.0) { given } else { none }
}

// What `due` says, without its heading. It goes through every occurrence from the first.
pub fn due_lines(schedules: [Schedule], first: Date, last: Date) -> Text {
  var lines_by_day = Map<Int, Text>()
  for schedule in schedules {
    var number = 1
    while given_date(schedule, number) is some((date, source)) and date <= last {
      next = if given_date(schedule, number + 1) is some((after, _)) { "{after}" } else { "" }
      line = "{date},{schedule.id},{number},{source},{next}\n"
      lines_by_day.get_or_insert(date.day_number(), "").add(line)
      number += 1
    }
  }

  first.through(last)
    .filter_map(date => lines_by_day.get(date.day_number()).map(lines => "{lines}"))
    .join("")
}

// What the three reports say about one schedule, without their headings.
pub data Reports { compare: Text = "", plan: Text = "", dates: Text = "" }

data Pair { number: Int, old_date: Date, new_date: Date }

fn Pair.shift(self) -> Int { @new_date.day_number() - @old_date.day_number() }

// Lists occurrences to the end of the last month, and until one is after `from`'s month.
fn pairs_until(schedule: Schedule, from: Date, years: Int) -> List<Pair> {
  last_month = YearMonth { year: from.year + years, month: from.month }
  var pairs = List<Pair>()
  loop {
    number = pairs.size + 1
    new = new_date(schedule, number) else return pairs
    has_next = pairs.any(pair => pair.new_date.year_month() > from.year_month())
    if has_next and new.year_month() > last_month { return pairs }
    before = old_date(schedule, number) else panic("it's in the same month as the new date")
    pairs.push(Pair { number, old_date: before, new_date: new })
  }
}

// Goes through the occurrences until either of one's dates is after the end.
fn split_number(schedule: Schedule) -> Int? {
  if schedule.ends_on is none { return none }
  var number = 1
  loop {
    has_old = is_customer_on(schedule, try old_date(schedule, number))
    has_new = is_customer_on(schedule, try new_date(schedule, number))
    if has_old != has_new { return number }
    if not has_old { return none }
    number += 1
  }
}

fn proposed_switch(schedule: Schedule, from: Date) -> Int? {
  if schedule.is_frozen { return none }
  pairs = pairs_until(schedule, from, 1)
  safe = pairs.filter(pair => {
    is_in_order = pairs[..pair.number - 1].all(earlier => earlier.old_date < pair.new_date)
    pair.old_date >= from and pair.new_date >= from and is_in_order
  })

  best = (try safe.min_by(pair => (pair.shift().abs(), pair.number))).number
  split = split_number(schedule) else return best
  if best > split { return best }
  if new_date(schedule, split + 1) is none { none } else { split + 1 }
}

// The schedule as `record` leaves it.
pub fn recorded(schedule: Schedule, from: Date) -> Schedule {
  if schedule.switch_at is not none { return schedule }
  number = proposed_switch(schedule, from) else return schedule
  Schedule { ..schedule, switch_at: number }
}

fn cell_of(date: Date?) -> Text { "{date else panic("a switch is within the calendar")}" }

pub fn Reports.add(edit self, schedule: Schedule, from: Date, years: Int) {
  pairs = pairs_until(schedule, from, years)
  switch = recorded(schedule, from).switch_at
  for pair in pairs {
    start = "{schedule.id},{pair.number}"
    @compare.add("{start},{pair.old_date},{pair.new_date},{pair.shift()}\n")
    if switch is some(first) and pair.number >= first {
      if is_customer_on(schedule, pair.new_date) {
        @dates.add("{start},{pair.new_date},schedule\n")
      }
    } else if is_customer_on(schedule, pair.old_date) {
      @dates.add("{start},{pair.old_date},old_module\n")
    }
  }

  differing = pairs.count(pair => pair.old_date != pair.new_date)
  max_shift = pairs.map(pair => pair.shift().abs()).max() else panic("there's a first occurrence")
  figures = "{pairs.size},{differing},{max_shift}"
  if switch is some(first) {
    action = if schedule.switch_at is none { "switch" } else { "recorded" }
    last_old = if first == 1 { "" } else { cell_of(old_date(schedule, first - 1)) }
    first_new = cell_of(new_date(schedule, first))
    @plan.add("{schedule.id},{action},{figures},{first},{last_old},{first_new}\n")
  } else {
    action = if schedule.is_frozen { "frozen" } else { "no_safe_switch" }
    @plan.add("{schedule.id},{action},{figures},,,\n")
  }
}
