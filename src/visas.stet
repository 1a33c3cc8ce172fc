// Spending visa entries, and whether a stay is covered by the visa that it was entered on.
part proofs/visas

import ./days { Day, Span }
import ./entry_rules { Rules, Scope, scope_of }
import ./stays { Stay, entry_of, is_entry, is_in_order, last_day, visit_days, visit_start }

pub type Entries = Int where it >= 0

pub data Visa {
  name: Text,
  passport: Text,  // The number of the passport that it's in.
  area: Text,
  valid: Span,
  entries: Entries?,  // This is none if there's no limit.
}

// For each stay, the position of the visa that gives up an entry on arrival, if any does.
pub type Spending = List<Size?>

pub fn Visa.is_for(self, entry: Stay) -> Bool {
  @passport == entry.passport.number and @area == entry.area
}

// Follows the player across each border. Where no visa will do, it still names one for the area, so
// that `cover_fault` can say what's wrong with it.
pub fn spend_entries(stays: [Stay], visas: [Visa], rules: Rules) -> Spending {
  claim is_spent_fairly(stays, rules, result) and is_spent_well(stays, visas, rules, result)

  var spent = Spending()
  for at, stay in stays {
    visa: Size? = if entry_of(stays, at) != at {
      none
    } else if stay.kind is :earlier(recorded) {
      recorded
    } else if rules.get(scope_of(stay)) is some(rule) and rule.needs_visa {
      best_visa(visas, spent, stay, visit_days(stays, at))
    } else {
      none
    }

    spent.push(visa)
  }

  spent
}

// Whether this stay is planned, and begins at a border where the rules ask for a visa.
pub spec fn must_choose(stays: [Stay], rules: Rules, at: Int) -> Bool {
  0 <= at < stays.size
    and is_entry(stays, at)
    and stays[at].kind is :planned
    and rules.get(Scope { nationality: stays[at].passport.nationality, area: stays[at].area })
      is some(rule)
    and rule.needs_visa
}

// An earlier entry spends the visa that was recorded. Nothing is spent by a move inside an area,
// or where no visa is needed.
pub spec fn is_spent_fairly(stays: [Stay], rules: Rules, spent: [Size?]) -> Bool {
  spent.size == stays.size and every at, stay in stays {
    if is_entry(stays, at) and stay.kind is :earlier(recorded) {
      spent[at] == recorded
    } else {
      must_choose(stays, rules, at) or spent[at] is none
    }
  }
}

pub spec fn is_spent_well(stays: [Stay], visas: [Visa], rules: Rules, spent: [Size?]) -> Bool {
  spent.size <= stays.size and every at, chosen in spent {
    if must_choose(stays, rules, at) {
      is_best(visas, spent[..at], stays[at], last_day(stays, at), chosen)
        and is_closest(visas, stays[at], chosen)
    }
  }
}

// If any visa would let the player in, the chosen one does, and is no worse. `exit_day` is the
// visit's last day.
spec fn is_best(visas: [Visa], spent: [Size?], entry: Stay, exit_day: Int, chosen: Size?) -> Bool {
  every other in 0..visas.size {
    if lets_in(visas, spent, entry, other) {
      chosen is some(held)
        and lets_in(visas, spent, entry, held)
        and is_no_worse(visas[held], visas[other], exit_day)
    }
  }
}

// Even where no visa will do, there's none only if the passport has none for the area, since that's
// what the report then says.
spec fn is_closest(visas: [Visa], entry: Stay, chosen: Size?) -> Bool {
  match chosen {
    none => every visa in visas {
      visa.passport != entry.passport.number or visa.area != entry.area
    }
    some(held) => held < visas.size
      and visas[held].passport == entry.passport.number
      and visas[held].area == entry.area
  }
}

spec fn times_used(spent: [Size?], held: Int) -> Int { spent.count(each_one => each_one == held) }

spec fn lets_in(visas: [Visa], spent: [Size?], entry: Stay, held: Size) -> Bool {
  held < visas.size
    and visas[held].passport == entry.passport.number
    and visas[held].area == entry.area
    and visas[held].valid.first <= entry.days.first <= visas[held].valid.last
    and if visas[held].entries is some(entries) { times_used(spent, held) < entries }
}

// The chosen visa covers as much of the visit. If both cover it all, it has no limit on entries,
// or else both have one and it expires no later.
spec fn is_no_worse(chosen: Visa, other: Visa, exit_day: Int) -> Bool {
  chosen.valid.last >= min(other.valid.last, exit_day)
    and if other.valid.last >= exit_day and chosen.entries is not none {
      other.entries is not none and chosen.valid.last <= other.valid.last
    }
}

fn best_visa(visas: [Visa], spent: [Size?], entry: Stay, visit: Span) -> Size? {
  claim if visit.first == entry.days.first { is_best(visas, spent, entry, visit.last, result) }
  claim is_closest(visas, entry, result)

  var ranked = List<(Rank, Size)>()
  for at, visa in visas {
    invariant every (its_rank, held) in ranked {
      held < at
        and visas[held].is_for(entry)
        and its_rank == rank(visas[held], times_spent(spent, held), visit)
    }

    invariant every held in 0..at {
      if visas[held].is_for(entry) {
        any found in ranked { found.1 == held }
      }
    }

    if visa.is_for(entry) { ranked.push((rank(visa, times_spent(spent, at), visit), at)) }
  }

  (try ranked.min()).1
}

// How well a visa suits a visit, from best to worst. Only the first two will do.
type Fit = unlimited | limited | expires_in_visit | used_up | not_valid

// Lower is better. This is the position of a Fit, and then a way to order the visas that have it.
type Rank = (Int, Int)

// Of the visas that will do, the one that expires soonest leaves the most for later visits. Of the
// others, the one that expires last is best.
fn rank(visa: Visa, used: Int, visit: Span) -> Rank {
  fit = fit_of(visa, used, visit)
  (Int(fit), if fit is :unlimited | :limited { visa.valid.last } else { -visa.valid.last })
}

fn fit_of(visa: Visa, used: Int, visit: Span) -> Fit {
  if not visa.valid.has(visit.first) { return :not_valid }
  if visa.entries is some(entries) and used >= entries { return :used_up }
  if visa.valid.last < visit.last { return :expires_in_visit }
  if visa.entries is none { :unlimited } else { :limited }
}

fn times_spent(spent: [Size?], visa: Size) -> Int { spent.count(each_one => each_one == visa) }

pub type Fault = missing | not_valid(Visa) | used_up(Visa) | expires(Visa)

// Whether, on `day`, the visit that began at `entry` is on a good visa.
pub spec fn is_covered(
  stays: [Stay],
  visas: [Visa],
  spent: [Size?],
  entry: Size,
  day: Int,
) -> Bool {
  entry < stays.size
    and entry < spent.size
    and spent[entry] is some(held)
    and held < visas.size
    and visas[held].passport == stays[entry].passport.number
    and visas[held].area == stays[entry].area
    and visas[held].valid.first <= stays[entry].days.first <= visas[held].valid.last
    and day <= visas[held].valid.last
    and if visas[held].entries is some(entries) { times_used(spent[..entry + 1], held) <= entries }
}

// Whether this is what's wrong, on `day`, with the visa for the visit that began at `entry`.
pub spec fn has_fault(
  stays: [Stay],
  visas: [Visa],
  spent: [Size?],
  entry: Size,
  day: Int,
  fault: Fault,
) -> Bool {
  if entry >= stays.size or entry >= spent.size { return false }
  held = spent[entry] else return fault is :missing
  visa = visas.get(held) else return false
  arrival = stays[entry]
  if visa.passport != arrival.passport.number or visa.area != arrival.area {
    return fault is :missing
  }

  match fault {
    :missing => false
    :not_valid(named) =>
      named == visa and not (visa.valid.first <= arrival.days.first <= visa.valid.last)
    :used_up(named) => named == visa
      and visa.entries is some(entries)
      and times_used(spent[..entry], held) >= entries
    :expires(named) => named == visa and visa.valid.last < day
  }
}

// Returns the first day of a stay that its visit's visa doesn't cover, and why.
pub fn cover_fault(stays: [Stay], visas: [Visa], spent: [Size?], at: Size) -> (Day, Fault)? {
  require at < stays.size and spent.size == stays.size
  spec span = stays[at].days
  claim match result {
    none => every day in span.first..=span.last {
      is_covered(stays, visas, spent, visit_start(stays, at), day)
    }
    some((bad, _)) => span.first <= bad <= span.last
      and not is_covered(stays, visas, spent, visit_start(stays, at), bad)
      and every day in span.first..bad {
        is_covered(stays, visas, spent, visit_start(stays, at), day)
      }
  }

  claim if result is some((bad, fault)) {
    has_fault(stays, visas, spent, visit_start(stays, at), bad, fault)
  }

  entry = entry_of(stays, at)
  Span { first, last } = stays[at].days
  held = spent[entry] else return (first, :missing)
  visa = visas[held]
  if not visa.is_for(stays[entry]) { return (first, :missing) }
  if not visa.valid.has(stays[entry].days.first) { return (first, :not_valid(visa)) }
  if visa.entries is some(entries) and times_spent(spent[..entry + 1], held) > entries {
    return (first, :used_up(visa))
  }

  if visa.valid.last < last { return (max(first, visa.valid.last + 1), :expires(visa)) }

  none
}
