import time
import ./days { Day, Span }

pub fn day(date: Str) -> Day {
  (time.Date.parse(date) else panic("not a date")).day_number()
}

pub fn dates(first: Str, last: Str) -> Span { Span { first: day(first), last: day(last) } }
