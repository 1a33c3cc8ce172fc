// The entry rules that the tour manager supplies. The program has none of its own.
import ./days { DayCount, Limit }
import ./passports { Demands }
import ./stays { Stay }

pub data Rule {
  needs_visa: Bool,
  days_per_visit: DayCount? = none,
  limits: List<Limit> = [],
  passport: Demands = Demands {},
}

// Whom a rule is for, and where.
pub data Scope { nationality: Text, area: Text }

pub type Rules = Map<Scope, Rule>

// `entry` is the stay that begins a visit.
pub fn scope_of(entry: Stay) -> Scope {
  Scope { nationality: entry.passport.nationality, area: entry.area }
}
