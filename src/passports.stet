// Whether a passport's dates are good enough for a visit.
import time
import ./days { Day, Span, date_of }

// `valid` runs from the day of issue to the day of expiry.
pub data Passport { number: Text, nationality: Text, valid: Span }

// The passports that a stay may be on: the one that its row names, or else a chain of renewals.
pub type Choices = List<Passport> where it.size > 0

// Whether it's the newest choice that was issued on or before the day, or the oldest if none was.
pub spec fn is_in_use(passport: Passport, choices: [Passport], day: Int) -> Bool {
  choices.has(passport) and every other in choices {
    if other.valid.first <= day {
      other.valid.first <= passport.valid.first <= day
    } else {
      passport.valid.first <= other.valid.first
    }
  }
}

// Returns the newest that was issued on or before this day.
pub fn newest_on(held: [Passport], day: Day) -> Passport? {
  try held.filter(passport => passport.valid.first <= day).max_by(passport => passport.valid.first)
}

pub fn choose(choices: Choices, arrival: Day) -> Passport {
  claim is_in_use(result, choices, arrival)

  // Nobody is sent to a border on a passport that they don't have yet, while they have another.
  claim if arrival < result.valid.first {
    every other in choices { not other.valid.has(arrival) }
  }

  newest_on(choices, arrival)
    else choices.min_by(passport => passport.valid.first)
    else panic("there's at least one choice")
}

// These are as long as the calendar.
pub const max_months = 120_000
pub const max_years = 10_000

pub type Months = Int where 0 <= it <= max_months
pub type Years = Int where 0 <= it <= max_years

// What a destination asks of a passport, beyond being valid for the whole visit.
pub data Demands {
  months_after_entry: Months = 0,
  months_after_exit: Months = 0,
  max_years: Years? = none,  // On the day of entry, the passport has to be younger than this.
}

pub type Fault =
  | not_issued
  | expires
  | short_after_entry(Months)
  | short_after_exit(Months)
  | too_old(Years)

// Whether `to` is at least this many months after `from`, as it's read off a calendar. A month
// that's too short for the date counts from its last day. This doesn't use `months_after`, so that
// a slip in one can't change the other.
pub spec fn have_months_passed(from: Day, months: Int, to: Day) -> Bool {
  start = time.Date.from_day_number(from)
  end = time.Date.from_day_number(to)
  apart = (end.year - start.year) * 12 + end.month - start.month
  is_month_over = end.day == time.days_in_month(end.year, end.month)
  apart > months or (apart == months and (end.day >= start.day or is_month_over))
}

// Returns none if that's past the end of the calendar, and so later than any day.
pub fn months_after(day: Day, months: Months) -> Day? {
  claim every to: Day {
    have_months_passed(day, months, to) == (result is some(needed) and needed <= to)
  }

  (try date_of(day).plus_months(months)).day_number()
}

pub spec fn is_good_for(passport: Passport, entered: Day, exit_day: Day, demands: Demands) -> Bool {
  passport.valid.first <= entered
    and exit_day <= passport.valid.last
    and have_months_passed(entered, demands.months_after_entry, passport.valid.last)
    and have_months_passed(exit_day, demands.months_after_exit, passport.valid.last)
    and if demands.max_years is some(years) {
      not have_months_passed(passport.valid.first, years * 12, entered)
    }
}

pub spec fn has_fault(
  passport: Passport,
  entered: Day,
  exit_day: Day,
  demands: Demands,
  fault: Fault,
) -> Bool {
  match fault {
    :not_issued => entered < passport.valid.first
    :expires => passport.valid.last < exit_day
    :short_after_entry(months) => months == demands.months_after_entry
      and not have_months_passed(entered, months, passport.valid.last)
    :short_after_exit(months) => months == demands.months_after_exit
      and not have_months_passed(exit_day, months, passport.valid.last)
    :too_old(years) =>
      demands.max_years == years and have_months_passed(passport.valid.first, years * 12, entered)
  }
}

fn Passport.lasts(self, months: Months, after: Day) -> Bool {
  months_after(after, months) is some(needed) and needed <= @valid.last
}

fn Passport.has_reached(self, age: Years, day: Day) -> Bool {
  months_after(@valid.first, age * 12) is some(anniversary) and anniversary <= day
}

// `visit` runs from entering the area to leaving it.
pub fn Passport.fault(self, visit: Span, demands: Demands) -> Fault? {
  claim (result is none) == is_good_for(self, visit.first, visit.last, demands)
  claim if result is some(fault) { has_fault(self, visit.first, visit.last, demands, fault) }

  // Whatever the rule asks, nobody is abroad for a day without a valid passport.
  claim if result is none {
    every day in visit.first..=visit.last { @valid.has(day) }
  }

  if visit.first < @valid.first { return :not_issued }
  if visit.last > @valid.last { return :expires }
  if not @lasts(demands.months_after_entry, after: visit.first) {
    return :short_after_entry(demands.months_after_entry)
  }

  if not @lasts(demands.months_after_exit, after: visit.last) {
    return :short_after_exit(demands.months_after_exit)
  }

  if demands.max_years is some(years) and @has_reached(years, visit.first) {
    return :too_old(years)
  }

  none
}
