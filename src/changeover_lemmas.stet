// What's proved of proposed switches beyond a single call. None of this runs.
part of changeover

// Recording the proposed switch changes nothing in the list, if the old module's dates agree. For a
// switch that's past the report's end, they have to stay in their own months too.
pub proof fn recording_changes_nothing(
  proposed: Changeover,
  recorded: Comparison,
  period: Period,
  number: Number,
) {
  require proposed.decision == :proposed(number)
  require recorded.schedule.switch_at == number
  require number <= recorded.size() or recorded.schedule.are_in_own_months(recorded.old_dates)
  require proposed.comparison.schedule == Schedule { ..recorded.schedule, switch_at: none }
  require recorded.size() == period.count(recorded.schedule)
  require recorded.old_dates == proposed.comparison.old_dates

  claim Changeover.keep_recorded(recorded, period, number) succeeds
  claim if Changeover.keep_recorded(recorded, period, number) returns kept {
    kept.occurrences() == proposed.occurrences()
  }
}

// Reports over different numbers of years propose the same switch, if the old module's dates agree.
pub proof fn years_never_change_the_switch(
  a: Comparison,
  b: Comparison,
  short: Period,
  long: Period,
  split: Number?,
) {
  require a.schedule == b.schedule and a.schedule.switch_at is none and short.from == long.from
  require can_follow(a, split) and can_follow(b, split)
  require a.size() == short.count(a.schedule) and b.size() == long.count(b.schedule)
  require every i in 0..min(a.size(), b.size()) { a.old_dates[i] == b.old_dates[i] }

  claim Changeover.propose(a, short, split).decision == Changeover.propose(b, long, split).decision

  prove every number in 1..=min(a.size(), b.size()) {
    a.distance(number) == b.distance(number)
      and is_safe(a, short.from, number) == is_safe(b, long.from, number)
  }

  spec count = short.first_year().count(a.schedule)
  prove count == long.first_year().count(b.schedule)
  prove best_switch(a, short.from, count) == best_switch(b, long.from, count)
}

// The harm: a customer is left on drifting dates for good. That can't happen if the old dates stay
// in their own months, and any occurrence is left after both `from`'s month and any split one.
pub proof fn nobody_is_left_behind(comparison: Comparison, period: Period, split: Number?) {
  require comparison.size() == period.count(comparison.schedule)
  require not comparison.schedule.is_frozen and comparison.schedule.switch_at is none
  require comparison.schedule.are_in_own_months(comparison.old_dates)
  require comparison.schedule.count_through(period.from.year_month())
    < comparison.schedule.count_through(last_month)
  require split is not some(number) or number < comparison.schedule.count_through(last_month)

  claim Changeover.propose(comparison, period, split).decision is :proposed(_)
  prove is_candidate(
    comparison,
    period.from,
    comparison.schedule.count_through(period.from.year_month()) + 1,
  )
}

// The harm: the changeover skips a leaving customer's last occurrence, or adds one. `all_old` is
// every date of the old module's, since the end may be far beyond the report.
pub proof fn the_same_occurrences_are_left(
  comparison: Comparison,
  period: Period,
  all_old: [Date],
  split: Number?,
) {
  require comparison.size() == period.count(comparison.schedule)
  require comparison.schedule.needs_switch() and comparison.schedule.are_in_own_months(all_old)
  require all_old.size == comparison.schedule.count_through(last_month)
  require comparison.old_dates == all_old[..comparison.size()]
  require is_split_of(split, comparison.schedule, all_old)

  spec schedule = comparison.schedule
  claim if Changeover.propose(comparison, period, split).decision is :proposed(first) {
    every number in first..=all_old.size {
      schedule.new_date(number) is some(date)
        and schedule.lasts_until(date) == schedule.lasts_until(all_old[number - 1])
    }
  }

  // A switch that waits for a split occurrence is still safe, even beyond the report.
  claim if Changeover.propose(comparison, period, split).decision is :proposed(first) {
    every number in first..=all_old.size {
      schedule.new_date(number) is some(date)
        and date >= period.from
        and all_old[number - 1] >= period.from
        and every earlier in 1..first { all_old[earlier - 1] < date }
    }
  }
}

// A schedule that has no safe switch doesn't gain one on a later day, so `record` has nothing to
// add to its own output. That needs the old dates to agree, and to stay in their own months.
pub proof fn waiting_finds_no_switch(
  a: Comparison,
  b: Comparison,
  earlier: Period,
  later: Period,
  split: Number?,
) {
  require a.schedule == b.schedule and a.schedule.needs_switch() and earlier.from <= later.from
  require a.size() == earlier.count(a.schedule) and b.size() == later.count(b.schedule)
  require every i in 0..min(a.size(), b.size()) { a.old_dates[i] == b.old_dates[i] }
  require a.schedule.are_in_own_months(a.old_dates) and can_follow(b, split)
  require Changeover.propose(a, earlier, split).decision is :no_safe_switch

  claim Changeover.propose(b, later, split).decision is :no_safe_switch

  spec total = a.schedule.count_through(last_month)
  if (split else 0) < total {
    if a.schedule.count_through(earlier.from.year_month()) < total {
      nobody_is_left_behind(a, earlier, split)
    }

    prove every number in 1..=b.size() {
      if is_candidate(b, later.from, number) { is_candidate(a, earlier.from, number) }
    }
  }
}
