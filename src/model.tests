// A slow model of the rules, which shares no code with the checker. It walks a journey a day at a
// time, and tries every choice of visa.
import time
import ./worlds { Law, Leg, Paper, Permit, Person, World, date }

// What the files may say, and how they're read.

pub fn opens(permit: Permit, leg: Leg) -> Bool {
  permit.passport == leg.passport
    and permit.area == leg.area()
    and permit.from <= leg.arrive <= permit.until
}

// Follows the renewals from the oldest passport. Returns none if they aren't all one chain.
pub fn passport_by_date(person: Person, arrive: Int) -> Int? {
  var chain: List<Int> = [try person.papers.find_where(paper => paper.replaces is none)]
  while person.papers.find_where(paper => paper.replaces == chain.last()) is some(next) {
    chain.push(next)
  }

  if chain.size < person.papers.size { return none }
  chain.last_where(at => person.papers[at].issued <= arrive) else chain[0]
}

// Whether the rules let this leg come next.
pub fn has_room_for(person: Person, leg: Leg) -> Bool {
  last = person.legs.last() else return true
  if last.area() == leg.area() and leg.arrive == last.depart + 1 { return false }
  (leg.is_marked or leg.arrive >= last.depart) and person.legs.all(other => {
    leg.arrive >= other.depart or (leg.arrive == other.depart - 1 and other.area() != leg.area())
  })
}

// Whether the rules let the latest leg have this visa.
pub fn may_go_on(person: Person, visa: Int?) -> Bool {
  entry = entry_of(person, person.legs.size - 1)
  visa is none or entry == person.legs.size - 1 or person.legs[entry].visa == visa
}

// Returns the leg that began this one's visit.
pub fn entry_of(person: Person, at: Int) -> Int {
  var entry = at
  while entry > 0
      and person.legs[entry - 1].area() == person.legs[entry].area()
      and person.legs[entry - 1].depart == person.legs[entry].arrive {
    entry -= 1
  }

  entry
}

// Returns the visa in a replaced passport that an earlier leg is refused for, if its row
// leaves "visa" blank.
pub fn replaced_visa(person: Person, at: Int) -> Int? {
  leg = person.legs[at]
  if leg.is_named or entry_of(person, at) != at { return none }
  var older = List<Int>()
  while person.papers[older.last() else leg.passport].replaces is some(passport) {
    older.push(passport)
  }

  try person.permits.find_where(permit => {
    permit.entries is not none and older.any(passport => opens(permit, Leg { ..leg, passport }))
  })
}

// How far a journey gets.

// These are in the order in which a day is checked.
pub type Check =
  | no_rule
  | not_issued
  | expires
  | short_after_entry
  | short_after_exit
  | too_old
  | visa
  | long_visit
  | over_limit

// `entry` and `exit` are the legs that begin and end the visit that `leg` is in.
pub data Halt { leg: Int, day: Int, check: Check, entry: Int, exit: Int }

// Returns the first and last leg of each visit.
pub fn visits(person: Person) -> List<(Int, Int)> {
  var found = List<(Int, Int)>()
  for at, leg in person.legs {
    if person.legs[..at].last() is some(last)
        and last.area() == leg.area()
        and last.depart == leg.arrive {
      found[found.size - 1].1 = at
    } else {
      found.push((at, at))
    }
  }

  found
}

pub fn law_for(world: World, person: Person, entry: Leg) -> Law? {
  try world.laws.get((person.papers[entry.passport].nationality, entry.area()))
}

// Returns the furthest that the person can get through these visits, or none if they can finish.
// `used` has a visa for each entry so far.
pub fn furthest(world: World, person: Person, ahead: [(Int, Int)], used: [Int]) -> Halt? {
  visit = try ahead.first()
  entry = person.legs[visit.0]
  var choices: List<Int?> = [entry.visa], halts = List<Halt>()
  for at, permit in person.permits {
    if not entry.is_earlier and opens(permit, entry) { choices.push(at) }
  }

  for choice in choices {
    var now_used = copy used
    if choice is some(at) { now_used.push(at) }
    halt = halt_in_visit(world, person, visit, choice, now_used)
      else furthest(world, person, ahead[1..], now_used)
    halts.push(try halt)
  }

  try halts.max_by(halt => (halt.leg, halt.day, Int(halt.check)))
}

pub fn halt_in_visit(
  world: World,
  person: Person,
  visit: (Int, Int),
  visa: Int?,
  used: [Int],
) -> Halt? {
  (entry, exit) = visit
  for leg in entry..=exit {
    if person.legs[leg].is_earlier { continue }
    for day in person.legs[leg].arrive..=person.legs[leg].depart {
      has_visa = visa is some(at)
        and opens(person.permits[at], person.legs[entry])
        and day <= person.permits[at].until
        and used.count(other => other == at) <= (person.permits[at].entries else used.size)
      if failed_check(world, person, visit, day, has_visa) is some(check) {
        return Halt { leg, day, check, entry, exit }
      }
    }
  }

  none
}

fn failed_check(
  world: World,
  person: Person,
  visit: (Int, Int),
  day: Int,
  has_visa: Bool,
) -> Check? {
  entry = person.legs[visit.0]
  exit_day = person.legs[visit.1].depart
  law = law_for(world, person, entry) else return :no_rule
  Paper { issued, expires, .. } = person.papers[entry.passport]
  if entry.arrive < issued { return :not_issued }
  if expires < exit_day { return :expires }
  if expires < months_on(entry.arrive, law.after_entry else 0) { return :short_after_entry }
  if expires < months_on(exit_day, law.after_exit else 0) { return :short_after_exit }
  if law.max_years is some(years) and months_on(issued, years * 12) <= entry.arrive {
    return :too_old
  }

  if law.needs_visa and not has_visa { return :visa }
  if law.per_visit is some(most) and day - entry.arrive >= most { return :long_visit }
  if broken_limit(person, law, entry.area(), day) is not none { return :over_limit }
  none
}

pub fn broken_limit(person: Person, law: Law, area: Int, today: Int) -> (Int, Int)? {
  try law.limits.first_where(((most, window)) => days_in(person, area, today, window) > most)
}

pub fn days_in(person: Person, area: Int, today: Int, window: Int) -> Int {
  var count = 0
  for day in today - window + 1..=today {
    if person.legs.any(leg => leg.area() == area and leg.arrive <= day <= leg.depart) { count += 1 }
  }

  count
}

// Steps back from a date that doesn't exist until it finds one that does.
fn months_on(from: Int, months: Int) -> Int {
  start = date(from)
  month = start.year * 12 + start.month - 1 + months
  for back in 0..4 {
    if time.Date.of(month / 12, month % 12 + 1, start.day - back) is some(found) {
      return found.day_number()
    }
  }

  panic("every month has 28 days")
}
