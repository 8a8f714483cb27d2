// Settles where a schedule switches from its old dates to its new ones: where its row says, or else
// at the best place that can be proposed.
//
// The switch is at an occurrence number, and not at a date. An occurrence whose old date is the
// 28th and whose new date is the 31st would be doubled by a cutoff on the 30th, and one that moves
// the other way would be skipped.
import csv
import time { Date }
import ./comparison { Comparison, Period, is_reached }
import ./legacy { LegacyError }
import ./schedule { Number, Schedule, Source, last_month }

part changeover_lemmas

// A switch is the number of the first occurrence that has its new date, as in the file. It may be
// past the end of the comparison.
pub type Decision = proposed(Number) | recorded(Number) | frozen | no_safe_switch

pub type Changeover {
  pub readonly comparison: Comparison,
  pub readonly from: Date,
  pub readonly decision: Decision,
}
  claim (@decision is :frozen) == @comparison.schedule.is_frozen
  claim if @decision is :proposed(number) {
    number <= @comparison.schedule.count_through(last_month)
      and if number <= @comparison.size() { is_safe(@comparison, @from, number) }
  }

  claim (@decision is :recorded(_)) == (@comparison.schedule.switch_at is not none)
  claim if @decision is :recorded(number) {
    @comparison.schedule.switch_at == number
      and if 1 < number <= @comparison.size() {
        @comparison.old_date(number - 1) < @comparison.new_date(number)
      }
  }

// Whether this occurrence can be the first to have its new date.
fn is_safe(comparison: Comparison, from: Date, number: Int) -> Bool {
  require 1 <= number <= comparison.size()

  // It's safe just when no harm comes of it: nothing that gets a new date has happened already or
  // lands in the past, and everything that keeps its old date comes before the first new one.
  claim result == every other in 1..=comparison.size() {
    if other >= number {
      comparison.old_date(other) >= from and comparison.new_date(other) >= from
    } else {
      comparison.old_date(other) < comparison.new_date(number)
    }
  }

  new_date = comparison.new_date(number)
  has_not_happened = comparison.old_date(number) >= from
  follows_previous = number == 1 or comparison.old_date(number - 1) < new_date
  has_not_happened and new_date >= from and follows_previous
}

// Among the first `count` occurrences, finds the safe one whose date moves least, and the earliest
// of those. Where it doesn't move at all, the customer sees no unusual gap on either side of it.
fn best_switch(comparison: Comparison, from: Date, count: Size) -> Number? {
  require count <= comparison.size()
  claim if result is some(best) { best <= count and is_safe(comparison, from, best) }
  claim every other in 1..=count {
    if is_safe(comparison, from, other) {
      result is some(best)
        and comparison.distance(best) <= comparison.distance(other)
        and (best <= other or comparison.distance(best) < comparison.distance(other))
    }
  }

  var best: Number? = none
  for number in 1..count + 1 {  // With ..=, the claims would need an invariant.
    if not is_safe(comparison, from, number) { continue }
    if best is some(earlier) and comparison.distance(earlier) <= comparison.distance(number) {
      continue
    }

    best = number
  }

  best
}

// Whether this occurrence is safe to switch at, and in the year that's searched.
spec fn is_candidate(comparison: Comparison, from: Date, number: Int) -> Bool {
  1 <= number <= comparison.size()
    and is_reached(comparison.schedule, number, from, 1)
    and is_safe(comparison, from, number)
}

// Whether this is the first year's best switch: no other moves less, or as little and comes
// earlier.
spec fn is_best(comparison: Comparison, from: Date, best: Int) -> Bool {
  is_candidate(comparison, from, best) and every other in 1..=comparison.size() {
    if is_candidate(comparison, from, other) {
      comparison.distance(best) < comparison.distance(other)
        or comparison.distance(best) == comparison.distance(other) and best <= other
    }
  }
}

// Whether `split` is the occurrence that's split under these old dates, or none if none is.
spec fn is_split_of(split: Number?, schedule: Schedule, old_dates: [Date]) -> Bool {
  number = schedule.splittable() else return split is none
  date = old_dates.get(number - 1) else return false
  if schedule.is_split(number, date) { split == number } else { split is none }
}

// Whether a switch right after this occurrence keeps the compared dates in order.
spec fn can_follow(comparison: Comparison, split: Number?) -> Bool {
  split is not some(number)
    or number >= comparison.size()
    or comparison.old_date(number) < comparison.new_date(number + 1)
}

// Returns the number of the split occurrence, if there is one. If its old date weren't in its own
// month, another could be split instead, so that's a failure.
fn find_split(comparison: Comparison) -> Number? {
  claim if succeeds {
    is_split_of(result, comparison.schedule, comparison.old_dates)
      or any legacy.dates returned dates {
        comparison.schedule.was_given(dates) and is_split_of(result, comparison.schedule, dates)
      }
  }

  claim if succeeds { can_follow(comparison, result) }
  claim if fails {
    legacy.dates failed _
      or not comparison.schedule.are_in_own_months(comparison.old_dates)
      or any legacy.dates returned dates { not comparison.schedule.are_in_own_months(dates) }
  }

  // An end such as 9999-12-31 costs no call of the old module, and nor does one within the report.
  claim if comparison.schedule.splittable() is not some(number) or number <= comparison.size() {
    legacy.dates never called
  }

  schedule = comparison.schedule
  number = try schedule.splittable()
  is_compared = number <= comparison.size()
  old_date = if is_compared { comparison.old_date(number) } else { schedule.old_date(number) }
  schedule.check_month(number, old_date)
  if schedule.is_split(number, old_date) { number } else { none }
}

// A split occurrence has to keep its old date, or the customer would lose or gain it, so the switch
// comes after that however far off it is.
fn wait_for_split(schedule: Schedule, best: Number, split: Number?) -> Decision {
  match split {
    some(number) if number >= schedule.count_through(last_month) => :no_safe_switch
    some(number) => :proposed(max(best, number + 1))
    none => :proposed(best)
  }
}

// Only the period's first year is searched, so that the drift ends soon, and so that reports over
// different numbers of years agree on the switch.
fn Changeover.propose(take comparison: Comparison, period: Period, split: Number?) -> Changeover {
  require comparison.size() == period.count(comparison.schedule)
  require comparison.schedule.switch_at is none
  proved require can_follow(comparison, split)
  claim result.comparison == old comparison and result.from == period.from
  claim never panics

  // It doesn't give up while the first year has a safe switch, unless no occurrence follows the
  // split.
  claim if result.decision is :no_safe_switch {
    split is some(number) and number >= result.comparison.schedule.count_through(last_month)
      or every other in 1..=result.comparison.size() {
        not is_candidate(result.comparison, period.from, other)
      }
  }

  // The switch is the first year's best, or right after the split occurrence if that's later.
  claim if result.decision is :proposed(number) {
    any best in 1..=result.comparison.size() {
      is_best(result.comparison, period.from, best)
        and number == if split is some(last_old) { max(best, last_old + 1) } else { best }
    }
  }

  count = period.first_year().count(comparison.schedule)
  decision: Decision = if comparison.schedule.is_frozen {
    :frozen
  } else if best_switch(comparison, period.from, count) is some(best) {
    wait_for_split(comparison.schedule, best, split)
  } else {
    :no_safe_switch
  }

  Changeover { comparison, from: period.from, decision }
}

// Takes a recorded switch as it's given, even if it has passed or an end has been entered since.
fn Changeover.keep_recorded(
  take comparison: Comparison,
  period: Period,
  number: Number,
) -> Changeover {
  require comparison.schedule.switch_at == number
  claim if succeeds {
    result.comparison == old comparison and result.from == period.from
  }

  // A recorded switch is only turned down if it would put the dates out of order.
  claim if fails {
    given = old comparison
    any other in 1..=given.size() {
      given.schedule.keeps_old_date(other) and given.schedule.is_past_switch(given.old_date(other))
    }
  }

  last_old = min(number - 1, comparison.size())
  if last_old >= 1 and comparison.schedule.is_past_switch(comparison.old_date(last_old)) {
    fail LegacyError.past_switch
  }

  Changeover { comparison, from: period.from, decision: :recorded(number) }
}

// Keeps a recorded switch, and otherwise proposes one.
pub fn Changeover.of(take comparison: Comparison, period: Period) -> Changeover {
  require comparison.size() == period.count(comparison.schedule)
  claim if succeeds {
    result.comparison == old comparison and result.from == period.from
  }

  claim if succeeds and (old comparison).schedule.needs_switch() {
    any find_split(given) returned split {
      given == old comparison
        and result.decision == Changeover.propose(old comparison, period, split).decision
    }
  }

  claim if fails { Changeover.keep_recorded failed _ or find_split failed _ }
  claim if not (old comparison).schedule.needs_switch() { find_split never called }

  if comparison.schedule.switch_at is some(number) {
    return Changeover.keep_recorded(comparison, period, number)
  }

  split = if comparison.schedule.is_frozen { none } else { find_split(comparison) }
  Changeover.propose(comparison, period, split)
}

// Returns the switch, whether it's proposed or recorded.
pub fn Changeover.switch_number(self) -> Number? {
  if @decision is :proposed(number) | :recorded(number) { number } else { none }
}

// Returns the schedule as it would be with its switch in the file, even if that's only proposed.
pub fn Changeover.schedule_with_switch(self) -> Schedule {
  claim if @decision is :proposed(number) {
    result == Schedule { ..@comparison.schedule, switch_at: number }
  } else {
    result == @comparison.schedule
  }

  Schedule { ..@comparison.schedule, switch_at: @switch_number() }
}

pub data Occurrence { id: Text, number: Int, date: Date, source: Source }

pub Occurrence is csv.Csv

// Returns the dates that the customer gets, before the changeover and after it, ignoring any end.
pub fn Changeover.occurrences(self) -> List<Occurrence> {
  claim never panics

  // Each number appears exactly once, and the dates are in order.
  claim result.size == @comparison.size()
  claim every i in 0..result.size {
    result[i].id == @comparison.schedule.id and result[i].number == i + 1
  }

  claim every i in 1..result.size { result[i - 1].date < result[i].date }

  // From the switch on, the dates come from the original schedule. The rest are the old ones.
  claim every i in 0..result.size {
    if @decision is :proposed(first) | :recorded(first) and result[i].number >= first {
      result[i].source == :schedule and @comparison.schedule.new_date(i + 1) == result[i].date
    } else {
      result[i].source == :old_module and result[i].date == @comparison.old_dates[i]
    }
  }

  // The harm: an agreed date changes with the day on which the list is made, or with its length.
  claim if @comparison.schedule.switch_at is not none {
    every i in 0..result.size {
      if @comparison.schedule.keeps_old_date(i + 1) {
        result[i].date == @comparison.old_dates[i]
      } else {
        @comparison.schedule.new_date(i + 1) == result[i].date
      }
    }
  }

  // The harms: what has happened comes again, what hasn't is lost in the past, or a frozen schedule
  // changes. Under a recorded switch, the old dates no longer say what has happened by `from`.
  claim if @comparison.schedule.switch_at is none {
    every i in 0..result.size {
      if @comparison.old_dates[i] < @from or @comparison.schedule.is_frozen {
        result[i].date == @comparison.old_dates[i]
      } else {
        result[i].date >= @from
      }
    }
  }

  List.filled_by(@comparison.size(), index => @occurrence(index + 1))
}

fn Changeover.occurrence(self, number: Int) -> Occurrence {
  require 1 <= number <= @comparison.size()

  id = @comparison.schedule.id
  if @switch_number() is some(first) and number >= first {
    Occurrence { id, number, date: @comparison.new_date(number), source: :schedule }
  } else {
    Occurrence { id, number, date: @comparison.old_date(number), source: :old_module }
  }
}

// Whether a schedule is as it was, apart from gaining a switch that it needed.
pub spec fn is_kept(original: Schedule, recorded: Schedule) -> Bool {
  recorded == original
    or original.needs_switch() and original == Schedule { ..recorded, switch_at: none }
}

// Returns the schedule as `record` leaves it. The old module is asked only if it needs a switch.
pub fn with_proposed_switch(schedule: Schedule, period: Period) -> Schedule {
  claim if succeeds { is_kept(schedule, result) }
  claim if succeeds and schedule.needs_switch() {
    any Changeover.of(comparison, given) returned changeover {
      comparison.schedule == schedule
        and given == period
        and result == changeover.schedule_with_switch()
    }
  }

  if not schedule.needs_switch() { return schedule }
  Changeover.of(Comparison.of(schedule, period), period).schedule_with_switch()
}
