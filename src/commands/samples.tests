// The headings, the sample rows and the generated schedules that the commands' tests share.
import time { Date, YearMonth }
import ../due_day { DueDay }
import ../helpers { day, full_header, switch_header, with_end }
import ../schedule { Schedule }

pub const plan_header =
  "id,action,compared,differing,max_shift_days,switch_at,last_old_date,first_new_date\n"

pub const dates_header = "id,number,date,source\n"
pub const due_header = "date,id,number,source,next_date\n"

pub const customers = """
  ann,2026-10,1,31,no
  bo,2026-04,3,last-friday,no
  cy,2026-10,1,31,yes
  """

pub const decided_with_ends = """
  ann,2026-10,1,31,no,4,2027-03-31
  bo,2026-10,1,15,no,4,2027-03-14
  cy,2026-10,1,31,yes,,2027-02-28
  di,2026-10,3,last-friday,no,2,
  """

pub const undecided_with_ends = """
  ann,2026-10,1,31,no,,2027-04-30
  bo,2026-09,1,10,no,,2026-11-20
  cy,2027-03,1,1,no,,2027-02-01
  di,2026-11,6,30,no,,
  """

// The file has an ends_on column only if some schedule has an end.
pub fn file_of(schedules: [Schedule]) -> Text {
  has_ends = schedules.any(schedule => schedule.ends_on is not none)
  var rows = ""
  for schedule in schedules {
    frozen = if schedule.is_frozen { "yes" } else { "no" }
    switch_at = if schedule.switch_at is some(number) { "{number}" } else { "" }
    rows.add("{schedule.id},{schedule.first_month},{schedule.every_months},{schedule.day},")
    rows.add("{frozen},{switch_at}")
    if has_ends {
      rows.add(if schedule.ends_on is some(end) { ",{end}" } else { "," })
    }

    rows.add("\n")
  }

  (if has_ends { full_header } else { switch_header }) + rows
}

pub type Months = Int where 1 <= it <= 60
pub type FewYears = Int where 1 <= it <= 3
pub type DayOffset = Int where 0 <= it <= 2000

pub data Customer { start: Months, every_months: Months, due_day: DueDay, standing: Standing }

pub type Standing = undecided | frozen | recorded(Months)

fn Customer.schedule(self, id: Str) -> Schedule {
  Schedule {
    id,
    first_month: YearMonth { year: 2024 + @start / 12, month: @start % 12 + 1 },
    every_months: @every_months,
    day: @due_day,
    is_frozen: @standing is :frozen,
    switch_at: if @standing is :recorded(number) { number } else { none },
  }
}

// This customer's schedule, neither frozen nor with a switch.
pub fn Customer.undecided(self) -> Schedule {
  Customer { ..self, standing: :undecided }.schedule("ann")
}

pub fn schedules_of(drawn: [Customer]) -> List<Schedule> {
  List.filled_by(drawn.size, index => drawn[index].schedule("c{9 - index}"))
}

// Freezes each schedule that `due` would refuse.
pub fn decided(drawn: [Customer]) -> List<Schedule> {
  schedules_of(drawn)
    .map(schedule => Schedule { ..schedule, is_frozen: schedule.switch_at is none })
}

pub fn day_at(offset: DayOffset) -> Date {
  Date.from_day_number(day("2025-01-01").day_number() + offset)
}

// Copies each schedule once for each of these ends, and gives each copy its own id.
pub fn with_each_end(schedules: [Schedule], ends: [Date]) -> List<Schedule> {
  var copies = List<Schedule>()
  for end in ends {
    for schedule in schedules {
      copies.push(with_end(Schedule { ..schedule, id: "c{copies.size}" }, "{end}"))
    }
  }

  copies
}

pub fn whole_month_of(date: Date) -> List<Date> {
  date.year_month().first_day().through(date.year_month().last_day())
}
