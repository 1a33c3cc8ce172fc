// Counting days abroad, and finding the day on which a rolling limit is broken.
import time

pub type Day = time.DayNumber

// No count can be longer than the calendar, which has the years 0 to 9999.
pub const calendar_days = 3_652_425

pub type DayCount = Int where 0 <= it <= calendar_days

// A run of days, which includes both of its ends.
pub data Span { first: Day, last: Day } where first <= last

// At most `days` days in any run of `window` days.
pub data Limit { days: DayCount, window: DayCount } where 1 <= window and days <= window

pub fn date_of(day: Day) -> time.Date { time.Date.from_day_number(day) }

pub fn Span.has(self, day: Int) -> Bool { @first <= day <= @last }

pub spec fn was_there(spans: [Span], day: Int) -> Bool {
  any span in spans { span.first <= day and day <= span.last }
}

// The number of dates from `first` to `last` that are in any of the spans. It asks once about each
// date, so none can count twice.
pub spec fn dates_there(spans: [Span], first: Int, last: Int) -> Int {
  decreases max(last - first + 1, 0)

  if last < first { return 0 }
  dates_there(spans, first, last - 1) + Int(was_there(spans, last))
}

pub spec fn is_within(limit: Limit, spans: [Span], day: Int) -> Bool {
  dates_there(spans, day - limit.window + 1, day) <= limit.days
}

// Says for each date from `first` to `last` whether it's in any of the spans.
fn mark_dates(spans: [Span], first: Int, last: Day) -> List<Bool> {
  require first <= last
  claim result.size == last - first + 1
  claim every i, mark in result { mark == was_there(spans, first + i) }

  var marks = List.filled(last - first + 1, false)
  for span in spans {
    if span.last < first or last < span.first { continue }
    start = max(span.first, first)
    for day in start..min(span.last, last) + 1 { marks[day - first] = true }
  }

  marks
}

// The spans may overlap, and be in any order.
pub fn count_dates(spans: [Span], first: Int, last: Day) -> Int {
  require first <= last
  claim result == dates_there(spans, first, last)

  var count = 0
  for at, mark in mark_dates(spans, first, last) {
    invariant count == dates_there(spans, first, first + at - 1)

    count += Int(mark)
  }

  count
}

// The first day of the window that ends on `day`. It may be before the calendar begins.
pub fn Limit.window_start(self, day: Day) -> Int { day - @window + 1 }

// Returns the first day of `stay` on which the days in `spans` are over the limit.
pub fn Limit.first_day_over(self, spans: [Span], stay: Span) -> Day? {
  claim match result {
    none => every day in stay.first..=stay.last { is_within(self, spans, day) }
    some(over) => stay.first <= over <= stay.last
      and not is_within(self, spans, over)
      and every day in stay.first..over { is_within(self, spans, day) }
  }

  start = @window_start(stay.first)
  marks = mark_dates(spans, start, stay.last)
  var count = 0
  for at in 0..@window - 1 {
    invariant count == dates_there(spans, start, start + at - 1)

    count += Int(marks[at])
  }

  // The window slides a day at a time. At the top of the loop it lacks only its last day.
  for day in stay.first..stay.last + 1 {
    invariant count == dates_there(spans, day - @window + 1, day - 1)

    count += Int(marks[day - start])
    if count > @days { return day }
    count -= Int(marks[@window_start(day) - start])
  }

  none
}
