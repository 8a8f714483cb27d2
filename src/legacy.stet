// Asks the old Python module, legacy/recurring.py, for its dates. legacy.py answers the port.
import glue
import tasks
import time { Date }

// A number of months. With 0, the old module would repeat one date for as long as it was asked to.
pub type Interval = Int where it >= 1

pub port Legacy {
  occurrences(first: Date, every_months: Interval, count: Size) readonly within forever
    -> ok(List<Date>) | failed(glue.LibraryError)
}

pub type LegacyError =
  | failed(Text)
  | no_answer
  | wrong_count
  | out_of_order
  | past_switch
  | wrong_month

LegacyError is Shown {
  fn text(self) -> Text {
    match self {
      :failed(message) => "the old module failed: {message}"
      :no_answer => "the old module didn't answer"
      :wrong_count => "the old module gave the wrong number of dates"
      :out_of_order => "the old module gave dates that repeat or go backward"
      :past_switch => "the old module gave a date that isn't before the new date of switch_at"
      :wrong_month => "the old module gave a date that's outside its own month"
    }
  }
}

pub spec fn is_rising(dates: [Date]) -> Bool {
  every i in 0..dates.size {
    every j in 0..i { dates[j] < dates[i] }
  }
}

fn ask(first: Date, every_months: Interval, count: Size) -> List<Date> {
  // The call panics if Python's process dies, so it has a task of its own.
  reply = tasks.isolated(() => Legacy.occurrences(first, every_months, count)) catch _ {
    fail LegacyError.no_answer
  }

  match reply {
    :ok(answer) => answer
    :failed(error) => fail LegacyError.failed(error.message)
    :timed_out | :canceled | :malformed => fail LegacyError.no_answer
  }
}

// Returns the first `count` dates of a service. Nothing is proved about the Python, so what the
// changeover relies on is checked here.
pub fn dates(first: Date, every_months: Interval, count: Size) -> List<Date> {
  claim if succeeds { result.size == count and is_rising(result) }

  // The dates are the old module's answer, unchanged, and a good answer passes the check.
  claim Legacy.occurrences.calls.size <= 1
  claim if succeeds {
    Legacy.occurrences(first, every_months, count) returned :ok(result)
  }

  claim every ask returned given {
    if given.size == count and is_rising(given) { succeeds }
  }

  answer = ask(first, every_months, count)
  if answer.size != count { fail LegacyError.wrong_count }
  for i in 0..answer.size {
    if i > 0 and answer[i] <= answer[i - 1] { fail LegacyError.out_of_order }
  }

  answer
}
