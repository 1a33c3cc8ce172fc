// Spending visa entries, and whether a stay is covered by the visa that it was entered on.
import ./days { Day, Span }
import ./entry_rules { Rules, scope_of }
import ./stays { Stay, entry_of, is_entry, visit_days, visit_start }

pub type Entries = Int where it >= 0

pub data Visa {
  name: Text,
  passport: Text,  // The number of the passport that it's in.
  area: Text,
  valid: Span,
  entries: Entries?,  // This is none if there's no limit.
}

// For each stay, the position of the visa that gives up an entry on arrival, if any does.
pub type Spending = List<Size?>

pub fn Visa.is_for(self, entry: Stay) -> Bool {
  @passport == entry.passport.number and @area == entry.area
}

// Follows the player across each border. Where no visa will do, it names the closest, so that
// `cover_fault` can say what's wrong with it.
pub fn spend_entries(stays: [Stay], visas: [Visa], rules: Rules) -> Spending {
  claim result.size == stays.size
  claim every at in 0..stays.size { is_spent_fairly(stays, at, result[at]) }

  var spent = Spending()
  for at, stay in stays {
    visa: Size? = if entry_of(stays, at) != at {
      none
    } else if stay.kind is :earlier(recorded) {
      recorded
    } else if rules.get(scope_of(stay)) is some(rule) and rule.needs_visa {
      best_visa(visas, spent, stay, visit_days(stays, at))
    } else {
      none
    }

    spent.push(visa)
  }

  spent
}

// A move inside an area spends nothing, and an earlier entry spends the visa that was recorded.
pub spec fn is_spent_fairly(stays: [Stay], at: Size, visa: Size?) -> Bool {
  if at >= stays.size { return false }
  if not is_entry(stays, at) { return visa is none }
  if stays[at].kind is :earlier(recorded) { visa == recorded } else { true }
}

fn best_visa(visas: [Visa], spent: [Size?], entry: Stay, visit: Span) -> Size? {
  var ranked = List<(Rank, Size)>()
  for at, visa in visas {
    if visa.is_for(entry) { ranked.push((rank(visa, times_spent(spent, at), visit), at)) }
  }

  (try ranked.min()).1
}

type Rank = (Int, Int)

// Lower is better. Of the visas that will do, the best leaves the most for later visits.
fn rank(visa: Visa, used: Int, visit: Span) -> Rank {
  if not visa.valid.has(visit.first) { return (4, -visa.valid.last) }
  if visa.entries is some(entries) and used >= entries { return (3, -visa.valid.last) }
  if visa.valid.last < visit.last { return (2, -visa.valid.last) }
  (if visa.entries is none { 0 } else { 1 }, visa.valid.last)
}

fn times_spent(spent: [Size?], visa: Size) -> Int { spent.count(each_one => each_one == visa) }

pub type Fault = missing | not_valid(Visa) | used_up(Visa) | expires(Visa)

// Whether, on `day`, the visit that began at `entry` is on a good visa.
pub spec fn is_covered(
  stays: [Stay],
  visas: [Visa],
  spent: [Size?],
  entry: Size,
  day: Int,
) -> Bool {
  entry < stays.size
    and entry < spent.size
    and spent[entry] is some(held)
    and held < visas.size
    and visas[held].passport == stays[entry].passport.number
    and visas[held].area == stays[entry].area
    and visas[held].valid.first <= stays[entry].days.first <= visas[held].valid.last
    and day <= visas[held].valid.last
    and if visas[held].entries is some(entries) {
      spent[..entry + 1].count(each_one => each_one == held) <= entries
    }
}

// Returns the first day of a stay that its visit's visa doesn't cover, and why.
pub fn cover_fault(stays: [Stay], visas: [Visa], spent: [Size?], at: Size) -> (Day, Fault)? {
  require at < stays.size and spent.size == stays.size
  spec span = stays[at].days
  claim match result {
    none => every day in span.first..=span.last {
      is_covered(stays, visas, spent, visit_start(stays, at), day)
    }
    some((bad, _)) => span.first <= bad <= span.last
      and not is_covered(stays, visas, spent, visit_start(stays, at), bad)
      and every day in span.first..bad {
        is_covered(stays, visas, spent, visit_start(stays, at), day)
      }
  }

  entry = entry_of(stays, at)
  Span { first, last } = stays[at].days
  held = spent[entry] else return (first, :missing)
  visa = visas[held]
  if not visa.is_for(stays[entry]) { return (first, :missing) }
  if not visa.valid.has(stays[entry].days.first) { return (first, :not_valid(visa)) }
  if visa.entries is some(entries) and times_spent(spent[..entry + 1], held) > entries {
    return (first, :used_up(visa))
  }

  if visa.valid.last < last { return (max(first, visa.valid.last + 1), :expires(visa)) }

  none
}
