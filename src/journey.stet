// Follows one player's journey as far as its first problem.
part proofs/journey, proofs/shorter

import ./days { Day, DayCount, Limit, Span, is_within }
import ./entry_rules { Rule, Rules, Scope, scope_of }
import ./passports
import ./stays {
  Stay, are_overlaps_marked, entry_of, first_change_of_visa, first_conflict, follows_rows,
  has_one_visa_a_visit, is_entry, is_in_order, last_day, sort_for_travel, visit_days, visit_end,
  visit_start,
}
import ./visas {
  Spending, Visa, best_choice_goes_as_far, must_choose, cover_fault, is_covered, is_spent_fairly,
  is_spent_well, spend_entries,
}

pub type Journey { pub readonly stays: List<Stay>, pub readonly visas: List<Visa> }
  claim is_in_order(@stays) and has_one_visa_a_visit(@stays)

  // A side trip can't pass for a flight across the date line, and hide the way back.
  claim are_overlaps_marked(@stays)

// Takes the stays in the order of their rows, and puts them in the order of travel. It fails if two
// of them clash.
pub fn Journey.new(take stays: List<Stay>, take visas: List<Visa>) -> Journey {
  claim if succeeds {
    is_permutation(result.stays, old stays) and result.visas == old visas
  }

  claim if succeeds { follows_rows(result.stays, old stays) }

  // A journey that's written in the order of travel is followed in that order, whatever its dates.
  claim if is_in_order(old stays) and has_one_visa_a_visit(old stays) {
    succeeds and result.stays == old stays
  }

  sort_for_travel(edit stays)
  if first_conflict(stays) is some(conflict) { fail conflict }
  if first_change_of_visa(stays) is some(conflict) { fail conflict }
  Journey { stays, visas }
}

pub type Cause =
  | no_rule(Scope)
  | passport(passports.Fault)
  | visa(visas.Fault)
  | long_visit(DayCount)
  | over_limit(Limit)

// `stay` is a position in the journey.
pub data Problem { stay: Size, day: Day, cause: Cause }

pub data Outcome { spent: Spending, problem: Problem? }

// The days of every stay in an area, whichever passport it was on.
pub fn Journey.spans_in(self, area: Str) -> List<Span> {
  claim every stay in @stays {
    if stay.area == area { result.has(stay.days) }
  }

  claim every span in result {
    any stay in @stays { stay.area == area and stay.days == span }
  }

  @stays.filter_map(stay => if stay.area == area { stay.days } else { none })
}

// Whether the rules let the player be there on this day of this stay.
spec fn is_allowed(journey: Journey, rules: Rules, spent: [Size?], at: Size, day: Int) -> Bool {
  if at >= journey.stays.size { return false }
  entry = visit_start(journey.stays, at)
  passport = journey.stays[entry].passport
  area = journey.stays[entry].area
  entered = journey.stays[entry].days.first
  exit_day = journey.stays[visit_end(journey.stays, at)].days.last
  rule = rules.get(Scope { nationality: passport.nationality, area }) else return false
  passports.is_good_for(passport, entered, exit_day, rule.passport)
    and (not rule.needs_visa or is_covered(journey.stays, journey.visas, spent, entry, day))
    and (if rule.days_per_visit is some(most) { day - entered + 1 <= most })
    and every limit in rule.limits { is_within(limit, journey.spans_in(area), day) }
}

spec fn is_clear(journey: Journey, rules: Rules, spent: [Size?], at: Size) -> Bool {
  if at >= journey.stays.size { return false }
  stay = journey.stays[at]
  stay.kind is :earlier(_)
    or every day in stay.days.first..=stay.days.last { is_allowed(journey, rules, spent, at, day) }
}

// Whether the player is refused on the problem's day, and on no day of that stay before it.
spec fn is_first_in_stay(journey: Journey, rules: Rules, spent: [Size?], problem: Problem) -> Bool {
  if problem.stay >= journey.stays.size { return false }
  span = journey.stays[problem.stay].days
  span.first <= problem.day <= span.last
    and not is_allowed(journey, rules, spent, problem.stay, problem.day)
    and every day in span.first..problem.day {
      is_allowed(journey, rules, spent, problem.stay, day)
    }
}

// Whether the cause is true of the problem's day. A missing rule is never given as anything else.
pub spec fn is_true_cause(
  journey: Journey,
  rules: Rules,
  spent: [Size?],
  problem: Problem,
) -> Bool {
  if problem.stay >= journey.stays.size { return false }
  entry = visit_start(journey.stays, problem.stay)
  passport = journey.stays[entry].passport
  area = journey.stays[entry].area
  entered = journey.stays[entry].days.first
  exit_day = journey.stays[visit_end(journey.stays, problem.stay)].days.last
  scope = Scope { nationality: passport.nationality, area }
  rule = rules.get(scope) else return problem.cause == :no_rule(scope)
  match problem.cause {
    :no_rule(_) => false
    :passport(fault) => passports.has_fault(passport, entered, exit_day, rule.passport, fault)
    :visa(fault) => rule.needs_visa
      and visas.has_fault(journey.stays, journey.visas, spent, entry, problem.day, fault)
    :long_visit(most) => rule.days_per_visit == most and problem.day - entered + 1 > most
    :over_limit(limit) =>
      rule.limits.has(limit) and not is_within(limit, journey.spans_in(area), problem.day)
  }
}

pub fn Journey.check(self, rules: Rules) -> Outcome {
  claim is_spent_fairly(@stays, rules, result.spent)
  claim is_spent_well(@stays, @visas, rules, result.spent)

  // An entry that the manager says was used is never there to be used again.
  claim every at, stay in @stays {
    if stay.kind is :earlier(some(used)) { result.spent[visit_start(@stays, at)] == used }
  }

  claim match result.problem {
    none => every at in 0..@stays.size { is_clear(self, rules, result.spent, at) }
    some(problem) => is_first_in_stay(self, rules, result.spent, problem)
      and is_true_cause(self, rules, result.spent, problem)
      and @stays[problem.stay].kind is :planned
      and every at in 0..problem.stay { is_clear(self, rules, result.spent, at) }
  }

  spent = spend_entries(@stays, @visas, rules)
  for at, stay in @stays {
    if stay.kind is :planned and @problem_in(rules, spent, at) is some(problem) {
      return Outcome { spent, problem }
    }
  }

  Outcome { spent, problem: none }
}

// Whether the rules allow each day of each planned stay, on this choice of visas.
pub spec fn is_cleared_on(journey: Journey, rules: Rules, spent: [Size?]) -> Bool {
  is_spent_fairly(journey.stays, rules, spent)
    and every at in 0..journey.stays.size { is_clear(journey, rules, spent, at) }
}

pub spec fn can_be_cleared(journey: Journey, rules: Rules) -> Bool {
  any spent: Spending { is_cleared_on(journey, rules, spent) }
}

// Returns the visas that the player is cleared on, if they are.
pub fn Journey.clearance(self, rules: Rules) -> Spending? {
  claim match result {
    some(spent) => is_cleared_on(self, rules, spent)
    none => not can_be_cleared(self, rules)
  }

  outcome = @check(rules)
  prove every other: Spending {
    if is_cleared_on(self, rules, other) { outcome.problem is none }
  } by {
    problem_is_unavoidable(self, rules, other)
  }

  if outcome.problem is none { outcome.spent } else { none }
}

// A reported problem is real: whichever visas the player used, they couldn't get past it.
pub proof fn problem_is_unavoidable(journey: Journey, rules: Rules, other: [Size?]) {
  require is_spent_fairly(journey.stays, rules, other)
  claim if journey.check(rules) returns outcome and outcome.problem is some(problem) {
    not gets_past(journey, rules, other, problem)
  }

  if journey.check(rules) returns outcome
      and outcome.problem is some(problem)
      and gets_past(journey, rules, other, problem) {
    best_choice_is_allowed(journey, rules, outcome.spent, other, problem)
  }
}

spec fn gets_past(journey: Journey, rules: Rules, spent: [Size?], problem: Problem) -> Bool {
  is_allowed(journey, rules, spent, problem.stay, problem.day)
    and every at in 0..problem.stay { is_clear(journey, rules, spent, at) }
}

// On a day with several problems, this gives the first that it looks for.
fn Journey.problem_in(self, rules: Rules, spent: [Size?], at: Size) -> Problem? {
  require at < @stays.size and spent.size == @stays.size
  claim match result {
    none => every day in @stays[at].days.first..=@stays[at].days.last {
      is_allowed(self, rules, spent, at, day)
    }
    some(problem) => problem.stay == at and is_first_in_stay(self, rules, spent, problem)
  }

  claim if result is some(problem) { is_true_cause(self, rules, spent, problem) }

  span = @stays[at].days
  entry = @stays[entry_of(@stays, at)]
  visit = visit_days(@stays, at)
  scope = scope_of(entry)
  rule = rules.get(scope) else return Problem { stay: at, day: span.first, cause: :no_rule(scope) }
  if entry.passport.fault(visit, rule.passport) is some(fault) {
    return Problem { stay: at, day: span.first, cause: :passport(fault) }
  }

  var first: Problem? = none
  if rule.needs_visa and cover_fault(@stays, @visas, spent, at) is some((day, fault)) {
    first = Problem { stay: at, day, cause: :visa(fault) }
  }

  if rule.days_per_visit is some(most) and visit.first + most <= span.last {
    day = max(span.first, visit.first + most)
    first = earlier_of(first, Problem { stay: at, day, cause: :long_visit(most) })
  }

  if first_broken_limit(rule, @spans_in(entry.area), span) is some((day, limit)) {
    first = earlier_of(first, Problem { stay: at, day, cause: :over_limit(limit) })
  }

  first
}

fn earlier_of(take found: Problem?, take other: Problem) -> Problem {
  if found is some(problem) and problem.day <= other.day { problem } else { other }
}

fn first_broken_limit(rule: Rule, spans: [Span], stay: Span) -> (Day, Limit)? {
  claim is_first_broken_limit(rule.limits, spans, stay, result)

  var first: (Day, Limit)? = none
  for limit in rule.limits {
    day = limit.first_day_over(spans, stay) else continue
    if first is some((sooner, _)) and sooner <= day { continue }
    first = (day, limit)
  }

  first
}

spec fn is_first_broken_limit(
  limits: [Limit],
  spans: [Span],
  stay: Span,
  found: (Day, Limit)?,
) -> Bool {
  match found {
    none => every limit in limits {
      every day in stay.first..=stay.last { is_within(limit, spans, day) }
    }
    some((over, broken)) => stay.first <= over <= stay.last
      and limits.has(broken)
      and not is_within(broken, spans, over)
      and every limit in limits {
        every day in stay.first..over { is_within(limit, spans, day) }
      }
  }
}
