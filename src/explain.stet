// Says in a sentence what a problem is.
import ./days { Day, Span, count_dates, date_of }
import ./journey { Journey, Problem }
import ./passports { Months, Passport, months_after }
import ./stays { Stay, entry_of, visit_days }
import ./visas

pub fn sentence(route: Journey, problem: Problem) -> Text {
  entry = route.stays[entry_of(route.stays, problem.stay)]
  visit = visit_days(route.stays, problem.stay)
  match problem.cause {
    :no_rule(scope) => "No rule was supplied for {scope.nationality} passports in {scope.area}."
    :passport(fault) => passport_sentence(entry, visit, fault)
    :visa(fault) => visa_sentence(entry, visit, fault)
    :long_visit(most) => "This is day {problem.day - visit.first + 1} of a visit to {entry.area}. "
      + "The limit is {most.with_noun("day", "days")} a visit."
    :over_limit(limit) => {
      count = count_dates(route.spans_in(entry.area), limit.window_start(problem.day), problem.day)
      "This makes {count.with_noun("day", "days")} in {entry.area} out of the last {limit.window.with_commas()}. "
        + "The limit is {limit.days.with_commas()}."
    }
  }
}

fn passport_sentence(entry: Stay, visit: Span, fault: passports.Fault) -> Text {
  Passport { number, valid, .. } = entry.passport
  issued = "Passport {number} has the issue date {date_of(valid.first)}"
  expires = "Passport {number} expires on {date_of(valid.last)}"
  entering = "entering {entry.area} on {date_of(visit.first)}"
  leaving = "leaving {entry.area} on {date_of(visit.last)}"
  match fault {
    :not_issued => "{issued}, after {entering}."
    :expires => "{expires}, before {leaving}."
    :short_after_entry(months) =>
      "{expires}. It must last {margin(visit.first, months)} after {entering}."
    :short_after_exit(months) =>
      "{expires}. It must last {margin(visit.last, months)} after {leaving}."
    :too_old(years) =>
      "{issued}. It must be under {years.with_noun("year", "years")} old on {entering}."
  }
}

fn margin(from: Day, months: Months) -> Text {
  length = months.with_noun("month", "months")
  needed = months_after(from, months) else return length
  "until {date_of(needed)}, {length}"
}

fn visa_sentence(entry: Stay, visit: Span, fault: visas.Fault) -> Text {
  match fault {
    :missing => if entry.kind is :earlier(_) {
      "{entry.area} needs a visa, and this visit began without one on {date_of(visit.first)}."
    } else {
      "{entry.area} needs a visa, and passport {entry.passport.number} has none for it."
    }
    :not_valid(visa) => "Visa {visa.name} is valid from {date_of(visa.valid.first)} to "
      + "{date_of(visa.valid.last)}, and not on entering {entry.area} on {date_of(visit.first)}."
    :used_up(visa) => {
      entries = visa.entries else panic("only a visa with a limit is used up")
      "Visa {visa.name} allows {entries.with_noun("entry", "entries")} to {entry.area}, and has none left."
    }
    :expires(visa) => "Visa {visa.name} expires on {date_of(visa.valid.last)}, before leaving "
      + "{entry.area} on {date_of(visit.last)}."
  }
}
