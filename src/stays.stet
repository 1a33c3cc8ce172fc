// A player's stays, and the visits that they make up. A stay is in one country. A visit runs from
// entering an area to leaving it, so it may have stays in several of the area's countries.
import ./days { Day, Span }
import ./passports { Passport, newest_on }
import ./source { Source }

// An earlier stay is counted but not checked. `visa` is a position in the player's visas.
pub type Kind = planned | earlier(visa: Size?)

pub data Stay {
  kind: Kind,
  country: Text,
  area: Text,  // A country that's in no shared area is an area by itself.
  days: Span,
  is_across_date_line: Bool = false,  // It's marked as reached by flying east across the line.
  passport: Passport,
  renewals: List<Passport> = [],  // Those issued during the stay, unless its row names a passport.
  trip: Text?,
  source: Source,
}

// The passport that the stay would be on if its row were changed to arrive on this one of its days.
pub fn Stay.passport_from(self, arrival: Day) -> Passport {
  newest_on(@renewals, arrival) else @passport
}

// Whether the player crosses a border to begin this stay. The claims are stated through this and
// not `is_same_visit`, so that a slip in one can't change the other.
pub spec fn is_entry(stays: [Stay], at: Int) -> Bool {
  if at <= 0 or at >= stays.size { return true }
  stays[at].area != stays[at - 1].area or stays[at].days.first != stays[at - 1].days.last
}

// The position of the last entry up to this stay.
pub spec fn visit_start(stays: [Stay], at: Size) -> Size {
  claim result <= at and is_entry(stays, result)
  claim every i in result + 1..=at { not is_entry(stays, i) }

  if is_entry(stays, at) { at } else { visit_start(stays, at - 1) }
}

// The position of the last stay before the next entry.
pub spec fn visit_end(stays: [Stay], at: Int) -> Int {
  decreases max(stays.size - at, 0)
  claim at <= result and (result == at or result < stays.size) and is_entry(stays, result + 1)
  claim every i in at + 1..=result { not is_entry(stays, i) }

  if is_entry(stays, at + 1) { at } else { visit_end(stays, at + 1) }
}

// The day on which this stay's visit ends.
pub spec fn last_day(stays: [Stay], at: Int) -> Int {
  if 0 <= at < stays.size { stays[visit_end(stays, at)].days.last } else { 0 }
}

// Whether going from one stay to the next is a move inside an area, with no border to cross.
fn is_same_visit(before: Stay, after: Stay) -> Bool {
  before.area == after.area and before.days.last == after.days.first
}

// Returns the position of the stay that began this one's visit.
pub fn entry_of(stays: [Stay], at: Size) -> Size {
  require at < stays.size
  claim result == visit_start(stays, at)

  // A border can't hide inside a visit: the player is in the area on every day since its entry.
  claim every i in result..=at { stays[i].area == stays[at].area }
  claim every day in stays[result].days.first..=stays[at].days.last {
    any i in result..=at { stays[i].days.first <= day <= stays[i].days.last }
  }

  var entry = at
  while entry > 0 and is_same_visit(stays[entry - 1], stays[entry]) { entry -= 1 }
  entry
}

// Returns the position of the stay that ends this one's visit.
pub fn exit_of(stays: [Stay], at: Size) -> Size {
  require at < stays.size
  claim result == visit_end(stays, at)

  var exit = at
  while exit + 1 < stays.size and is_same_visit(stays[exit], stays[exit + 1]) { exit += 1 }
  exit
}

// Returns the days of the whole visit that this stay is part of.
pub fn visit_days(stays: [Stay], at: Size) -> Span {
  require at < stays.size
  claim result.first == stays[visit_start(stays, at)].days.first
  claim result.last == stays[visit_end(stays, at)].days.last

  Span { first: stays[entry_of(stays, at)].days.first, last: stays[exit_of(stays, at)].days.last }
}

// Whether one stay can come anywhere after another. They may share the day of travel, and in
// different areas also the day before it, for a flight across the date line.
pub spec fn may_follow(before: Stay, after: Stay) -> Bool {
  before.days.last - after.days.first <= Int(before.area != after.area)
    and (before.kind is :earlier(_) or after.kind is :planned)
}

// What's also asked of a stay that comes straight after another.
pub spec fn may_be_next(before: Stay, after: Stay) -> Bool {
  (after.is_across_date_line or before.days.last <= after.days.first)
    and (after.area != before.area or after.days.first != before.days.last + 1)
}

// Whether the stays can be traveled in this order, with no two of them clashing.
pub spec fn is_in_order(stays: [Stay]) -> Bool {
  every at in 1..stays.size {
    may_be_next(stays[at - 1], stays[at])
      and every before in 0..at { may_follow(stays[before], stays[at]) }
  }
}

// Whether each stay that begins before a previous one ends has a marked flight to explain it, which
// comes between them and lands on the day that the stay begins.
pub spec fn are_overlaps_marked(stays: [Stay]) -> Bool {
  every at, stay in stays {
    every before in 0..at {
      if stay.days.first < stays[before].days.last {
        any flight in before + 1..=at {
          stays[flight].is_across_date_line and stays[flight].days.first == stay.days.first
        }
      }
    }
  }
}

pub spec fn is_near_flight(stay: Stay, flight: Stay) -> Bool {
  flight.is_across_date_line and 0 <= stay.days.first - flight.days.first <= 1
}

// Whether the stays around each marked flight are in the order that they have in `rows`.
pub spec fn follows_rows(stays: [Stay], rows: [Stay]) -> Bool {
  every at, stay in stays {
    every before in 0..at {
      every flight in rows {
        if is_near_flight(stays[before], flight) and is_near_flight(stay, flight) {
          appears_before(rows, stays[before], stay)
        }
      }
    }
  }
}

// Sorts by date. But stays with the same dates, or around a marked flight, keep the order of their
// rows, which is all that says which came first.
pub fn sort_for_travel(edit stays: List<Stay>) {
  claim is_permutation(stays, old stays) and follows_rows(stays, old stays)
  claim if is_in_order(old stays) { stays == old stays }

  var landings = Set<Int>()
  for at, stay in stays {
    invariant every flight in stays[..at] {
      if flight.is_across_date_line { landings.has(flight.days.first) }
    }

    if stay.is_across_date_line { _ = landings.add(stay.days.first) }
  }

  stays.sort_by(stay => sort_key(stay.days, landings))
}

// A stay that begins on the day of a landing, or the day after, is sorted as if it were just that
// day. Landings on days in a row count as the first of them.
fn sort_key(span: Span, landings: Set<Int>) -> (Int, Int) {
  claim result.0 <= span.first and not landings.has(result.0 - 1)
  claim every day in result.0..span.first { landings.has(day) }
  claim result.1 == if landings.has(result.0) { result.0 } else { span.last }

  var first = Int(span.first)
  while landings.has(first - 1) { first -= 1 }
  (first, if landings.has(first) { first } else { span.last })
}

pub type Clash =
  | overlap
  | unmarked_overlap  // It may be a flight across the date line, or a side trip.
  | unclear_night     // The player may have stayed in the area, or may have spent an entry.
  | earlier_too_late  // It would be part of the journey, but never checked.
  | change_of_visa    // The player may have changed visas inside the area, or left and come back.

pub data Conflict { before: Stay, after: Stay, reason: Clash }

// Returns the first stay that can't follow those before it.
pub fn first_conflict(stays: [Stay]) -> Conflict? {
  claim (result is none) == is_in_order(stays)

  var latest_end = (try stays.first()).days.last
  for at in 1..stays.size {
    invariant is_in_order(stays[..at])
    invariant every stay in stays[..at] { stay.days.last <= latest_end }

    before = stays[at - 1]
    after = stays[at]
    if clash(before, after) is some(reason) { return Conflict { before, after, reason } }

    // Beyond the date line, a stay from further back may not have ended yet.
    if after.days.first < latest_end
        and stays[..at].first_where(other => overlaps_too_far(other, after)) is some(other) {
      return Conflict { before: other, after, reason: :overlap }
    }

    latest_end = max(latest_end, after.days.last)
  }

  none
}

// A flight across the date line gains only one day, and can't lead back into the area that it left.
fn overlaps_too_far(before: Stay, after: Stay) -> Bool {
  after.days.first < before.days.last - 1
    or (after.days.first < before.days.last and before.area == after.area)
}

// Whether each visa that's recorded for an earlier stay is the one that its visit began on.
pub spec fn has_one_visa_a_visit(stays: [Stay]) -> Bool {
  every at, stay in stays {
    if stay.kind is :earlier(some(_)) { stays[visit_start(stays, at)].kind == stay.kind }
  }
}

// Only a visit's first stay spends an entry, so another visa on a later one would go unspent.
pub fn first_change_of_visa(stays: [Stay]) -> Conflict? {
  claim (result is none) == has_one_visa_a_visit(stays)

  for at, after in stays {
    if after.kind is not :earlier(some(_)) { continue }
    before = stays[entry_of(stays, at)]
    if before.kind != after.kind { return Conflict { before, after, reason: :change_of_visa } }
  }

  none
}

// Says why one stay can't come straight after another.
fn clash(before: Stay, after: Stay) -> Clash? {
  if overlaps_too_far(before, after) { return :overlap }
  if after.days.first < before.days.last and not after.is_across_date_line {
    return :unmarked_overlap
  }

  if before.area == after.area and after.days.first == before.days.last + 1 {
    return :unclear_night
  }

  if before.kind is :planned and after.kind is :earlier(_) { return :earlier_too_late }

  none
}
