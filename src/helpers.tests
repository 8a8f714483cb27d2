import time { Date }

pub fn day(text: Str) -> Date { Date.parse(text) else panic("{text} isn't a date") }

// Reads dates that have spaces between them.
pub fn days(text: Str) -> List<Date> { text.words().map(word => day(word)) }
