// monthly-dates COMMAND FILE ...
//
// Reads the command line and the schedule file, and prints what was asked for.
must only panic explicitly

import cli
import csv
import io
import system
import ./changeover { Changeover, is_kept, with_proposed_switch }
import ./comparison { Comparison, Period, Start }
import ./days { Days }
import ./due { DueRow }
import ./legacy { LegacyError }
import ./recording
import ./reports
import ./schedule { Number, Schedule }
import ./schedule_file

// Calculates repeating dates without drift.
type Command =
  | date(file: cli.File, id: Text, number: Number)  // print one occurrence's date
  | compare(file: cli.File, Period)  // list the old and the new date of each occurrence
  | plan(file: cli.File, Period)  // propose where each schedule switches over
  | dates(file: cli.File, Period)  // list the dates that customers get under that plan
  | record(file: cli.File, Start)  // print the file with that plan's switches filled in
  | due(file: cli.File, Days)  // list who is due on those days, once the switches are recorded

Command is cli.Cli

// The ways that a run can fail. Each one holds the message for the user.
type Failure = bad_input(Text) | unfinished(Text)

// No report is made from any old dates but those that the old module gave for that schedule.
claim before reports.comparison_rows(comparison) {
  comparison.schedule.was_given(comparison.old_dates)
}

claim before Changeover.of(comparison, _) { comparison.schedule.was_given(comparison.old_dates) }

fn read_text(file: cli.File) -> Text {
  io.read_text(file.path()) catch e { fail Failure.bad_input("{e}") }
}

fn parse_schedules(file: cli.File, text: Str) -> List<Schedule> {
  schedule_file.parse(text) catch e { fail Failure.bad_input("{file}: {e}") }
}

fn read_schedules(file: cli.File) -> List<Schedule> { parse_schedules(file, read_text(file)) }

// Does some work on a schedule, and names that schedule if the old module fails.
fn for_schedule<T>(schedule: Schedule, work: fn() -> T fails LegacyError) -> T {
  work() catch e { fail Failure.unfinished("{schedule.id}: {e}") }
}

fn print_date(schedules: [Schedule], id: Str, number: Number) {
  // It prints one date, and that's the date of the customer and the occurrence that were asked for.
  claim if succeeds {
    any Schedule.date(chosen, asked) returned some(found) {
      schedules.has(chosen)
        and chosen.id == id
        and asked == number
        and chosen.lasts_until(found)
        and io.printed() == "{found}\n".bytes
    }
  }

  // An end takes away only the dates that are after it.
  claim after Schedule.date(chosen, _) returned some(found) {
    if chosen.lasts_until(found) { print called }
  }

  claim if fails { print never called or print failed _ }

  schedule = schedules.first_where(candidate => candidate.id == id)
    else fail Failure.bad_input("no schedule has the id {id}")
  answer = for_schedule(schedule, () => schedule.date(number))
  date = schedule.unless_ended(answer) else {
    limit = if schedule.ends_on is some(end) { "ends_on, which is {end}" } else { "the year 9999" }
    fail Failure.bad_input("{id}: occurrence {number} is after {limit}")
  }

  print("{date}\n")
}

// Prints one schedule's rows at a time, so that a long report needn't fit in memory.
fn print_report<Row: csv.Csv + Owned>(
  schedules: [Schedule],
  period: Period,
  rows_of: fn(Comparison) -> List<Row> fails LegacyError,
) {
  // Each schedule has its turn once, in the file's order, and a failure is never passed over.
  claim before Comparison.of(schedule, given) {
    schedules.get(Comparison.of.calls.size) == schedule and given == period
  }

  claim if succeeds {
    Comparison.of.calls.size == schedules.size and Comparison.of never failed and print never failed
  }

  var writer = print_headings<Row>()
  for schedule in schedules {
    rows = for_schedule(schedule, () => rows_of(Comparison.of(schedule, period)))
    print_rows(edit writer, rows)
  }
}

// Prints nothing until every switch is known, since half a file would pass for a whole one.
fn print_with_switches(file: cli.File, period: Period) {
  claim if fails { print never called or print failed _ }
  claim never uses Stdout except [print]
  claim if succeeds {
    any recording.with_switches returned filled { io.printed() == filled.bytes }
  }

  // The harm: a customer is lost, or anything of theirs changes but a switch that was missing.
  claim before recording.with_switches(text, recorded) {
    any schedule_file.parse(given) returned originals {
      given == text
        and recorded.size == originals.size
        and every i in 0..recorded.size { is_kept(originals[i], recorded[i]) }
    }
  }

  text = read_text(file)
  originals = parse_schedules(file, text)
  var recorded = List<Schedule>()
  for at, schedule in originals {
    invariant recorded.size == at and every i in 0..at { is_kept(originals[i], recorded[i]) }

    recorded.push(for_schedule(schedule, () => with_proposed_switch(schedule, period)))
  }

  print(recording.with_switches(text, recorded))
}

// Prints nothing until every row is known, since half a day's list would pass for a whole one.
fn print_due(schedules: [Schedule], days: Days) {
  claim if schedules.any(schedule => schedule.needs_switch()) { fails and print never called }
  claim if fails { print never called or print failed _ }
  claim never uses Stdout except [print]
  claim if fails {
    schedules.any(schedule => schedule.needs_switch()) or due.rows_of failed _ or print failed _
  }

  // What's printed is made from each schedule's rows for these days, once and in the file's order.
  claim before due.merge(lists) {
    lists.size == schedules.size and every i in 0..lists.size {
      any due.rows_of(schedule, given) returned rows {
        schedule == schedules[i] and given == days and rows == lists[i]
      }
    }
  }

  claim before print_rows<DueRow>(_, rows) {
    any due.merge returned merged { merged == rows }
  }

  claim if succeeds {
    print_headings.calls.size == 1 and print_rows.calls.size == 1
  }

  if schedules.first_where(schedule => schedule.needs_switch()) is some(undecided) {
    fail Failure.bad_input(
      "{undecided.id} has no switch_at: use record to fill it in, or if plan finds no safe switch, enter one or freeze the schedule"
    )
  }

  var lists = List<List<DueRow>>()
  for schedule in schedules {
    lists.push(for_schedule(schedule, () => due.rows_of(schedule, days)))
  }

  var writer = print_headings<DueRow>()
  print_rows(edit writer, due.merge(lists))
}

// Returns the writer for the rows that follow.
fn print_headings<Row: csv.Csv>() -> csv.Writer {
  var writer = csv.Writer.for_programs(',', line_ending: :lf)
  writer.write_header<Row>()
  print(writer.take_text())
  writer
}

// Prints a batch at a time, so that a long list isn't in memory as text too.
fn print_rows<Row: csv.Csv>(edit writer: csv.Writer, rows: [Row]) {
  for batch in rows.chunks(1000) {
    for row in batch {
      writer.write_record(row) catch _ { panic("every field of a row fits in a cell") }
    }

    print(writer.take_text())
  }
}

fn print(text: Str) {
  io.with_stdout(add => add(text)) catch e {
    fail Failure.unfinished("the output is incomplete: {e}")
  }
}

// Prints the message on standard error, with any control characters escaped, and returns the code.
fn report_error(exit_code: u8, message: Str) -> u8 {
  io.report(exit_code, "monthly-dates: {system.unquoted_line(message)}")
}

fn run(command: Command) {
  // A switch that was proposed for another --from could skip or double an occurrence.
  claim before Changeover.of(_, period) {
    command is :plan(_, asked) | :dates(_, asked) and asked == period
      or command is :record(_, start) and start.from == period.from
  }

  // A report covers all of the schedules that were read, over the period that was asked for.
  claim before print_report(schedules, period, _) {
    command is :compare(_, asked) | :plan(_, asked) | :dates(_, asked)
      and asked == period
      and any schedule_file.parse returned all { all == schedules }
  }

  claim before print_due(schedules, days) {
    command is :due(_, asked)
      and asked == days
      and any schedule_file.parse returned all { all == schedules }
  }

  claim if succeeds { Changeover.of never failed and reports.plan_row never failed }

  match command {
    :date(file, id, number) => print_date(read_schedules(file), id, number)
    :compare(file, period) => print_report(read_schedules(file), period, reports.comparison_rows)
    :plan(file, period) => print_report(read_schedules(file), period, comparison => {
      [reports.plan_row(Changeover.of(comparison, period))]
    })
    :dates(file, period) => print_report(read_schedules(file), period, comparison => {
      reports.date_rows(Changeover.of(comparison, period))
    })
    :record(file, start) => print_with_switches(file, start.first_year())
    :due(file, days) => print_due(read_schedules(file), days)
  }
}

fn main() -> u8 {
  command = cli.read<Command>("monthly-dates") catch e { return cli.report(e) }
  run(command) catch failure {
    return match failure {
      :bad_input(message) => report_error(2, message)
      :unfinished(message) => report_error(3, message)
    }
  }

  0
}
