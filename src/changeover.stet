// Proposes where a schedule switches from its old dates to its new ones.
//
// The switch is at an occurrence number, and not at a date. An occurrence whose old date is the
// 28th and whose new date is the 31st would be doubled by a cutoff on the 30th, and one that moves
// the other way would be skipped.
import time { Date }
import ./comparison { Comparison, Period }

pub type Decision =
  | switch_at(Size)  // The index of the first occurrence that has its new date.
  | frozen
  | no_safe_switch

pub type Changeover {
  pub readonly comparison: Comparison,
  pub readonly from: Date,
  pub readonly decision: Decision,
}
  claim (@decision is :frozen) == @comparison.schedule.is_frozen
  claim if @decision is :switch_at(index) {
    index < @comparison.size() and is_safe(@comparison, @from, index)
  }

// Whether this occurrence can be the first to have its new date.
fn is_safe(comparison: Comparison, from: Date, index: Int) -> Bool {
  require 0 <= index < comparison.size()

  new_date = comparison.new_dates[index]
  has_not_happened = comparison.old_dates[index] >= from
  follows_previous = index == 0 or comparison.old_dates[index - 1] < new_date
  has_not_happened and new_date >= from and follows_previous
}

// Among the first `count` occurrences, finds the safe one whose date moves least, and the earliest
// of those. Where it doesn't move at all, the customer sees no unusual gap on either side of it.
fn best_switch(comparison: Comparison, from: Date, count: Size) -> Size? {
  require count <= comparison.size()
  claim if result is some(best) { best < count and is_safe(comparison, from, best) }
  claim every i in 0..count {
    if is_safe(comparison, from, i) {
      result is some(best)
        and comparison.distance(best) <= comparison.distance(i)
        and (best <= i or comparison.distance(best) < comparison.distance(i))
    }
  }

  var best: Size? = none
  for index in 0..count {
    if not is_safe(comparison, from, index) { continue }
    if best is some(earlier) and comparison.distance(earlier) <= comparison.distance(index) {
      continue
    }

    best = index
  }

  best
}

// Only the period's first year is searched, so that the drift ends soon, and so that reports over
// different numbers of years agree on the switch.
pub fn Changeover.propose(take comparison: Comparison, period: Period) -> Changeover {
  require comparison.size() == period.count(comparison.schedule)
  claim result.comparison == old comparison and result.from == period.from

  count = Period { ..period, years: 1 }.count(comparison.schedule)
  decision: Decision = if comparison.schedule.is_frozen {
    :frozen
  } else if best_switch(comparison, period.from, count) is some(index) {
    :switch_at(index)
  } else {
    :no_safe_switch
  }

  Changeover { comparison, from: period.from, decision }
}
