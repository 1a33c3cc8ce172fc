// Why a cleared journey is still cleared if one of its visits ends early, and those after it are
// left out as far as some later border. The visits that remain can use the same visas as before.
part of journey

// Whether `short` is `long` without some of the days just before the border at `short[join]`.
pub spec fn leaves_sooner(short: [Stay], long: [Stay], join: Size) -> Bool {
  join <= short.size <= long.size
    and is_entry(short, join)
    and is_entry(long, join + long.size - short.size)
    and (every at in 0..join - 1 { short[at] == long[at] })
    and (join == 0 or ends_sooner(short[join - 1], long[join - 1]))
    and every at in join..short.size { short[at] == long[at + long.size - short.size] }
}

pub spec fn ends_sooner(short: Stay, long: Stay) -> Bool {
  Stay { ..short, days: long.days } == long
    and short.days.first == long.days.first
    and short.days.last <= long.days.last
}

pub proof fn leaving_sooner_is_cleared(short: Journey, long: Journey, rules: Rules, join: Size) {
  require leaves_sooner(short.stays, long.stays, join), short.visas == long.visas
  claim if can_be_cleared(long, rules) { can_be_cleared(short, rules) }

  prove every spent: Spending {
    if is_cleared_on(long, rules, spent) { can_be_cleared(short, rules) }
  } by {
    kept = spent[..join] + spent[join + long.stays.size - short.stays.size..]
    kept_visas_are_fair(short.stays, long.stays, rules, join, spent, kept)
    prove every at in 0..short.stays.size { is_clear(short, rules, kept, at) } by {
      stay_is_still_clear(short, long, rules, join, spent, kept, at)
    }
  }
}

// The position in `long` of a stay of `short`.
spec fn origin(short: [Stay], long: [Stay], join: Size, at: Int) -> Int {
  if at < join { at } else { at + long.size - short.size }
}

spec fn keeps_visas(
  short: [Stay],
  long: [Stay],
  join: Size,
  spent: [Size?],
  kept: [Size?],
) -> Bool {
  leaves_sooner(short, long, join)
    and spent.size == long.size
    and kept == spent[..join] + spent[join + long.size - short.size..]
}

proof fn is_same_stay(short: [Stay], long: [Stay], join: Size, at: Size) {
  require leaves_sooner(short, long, join), at < short.size

  spec same = origin(short, long, join, at)
  claim 0 <= same < long.size and ends_sooner(short[at], long[same])
  claim is_entry(short, at) == is_entry(long, same)
}

proof fn kept_visas_are_fair(
  short: [Stay],
  long: [Stay],
  rules: Rules,
  join: Size,
  spent: [Size?],
  kept: [Size?],
) {
  require keeps_visas(short, long, join, spent, kept), is_spent_fairly(long, rules, spent)
  claim is_spent_fairly(short, rules, kept)
}

proof fn visit_starts_alike(short: [Stay], long: [Stay], join: Size, at: Size) {
  decreases at
  require leaves_sooner(short, long, join), at < short.size
  claim visit_start(long, origin(short, long, join, at))
    == origin(short, long, join, visit_start(short, at))

  if not is_entry(short, at) { visit_starts_alike(short, long, join, at - 1) }
}

proof fn visit_ends_no_later(short: [Stay], long: [Stay], join: Size, at: Size) {
  decreases short.size - at
  require leaves_sooner(short, long, join), at < short.size
  claim last_day(short, at) <= last_day(long, origin(short, long, join, at))

  if is_entry(short, at + 1) {
    visit_outlasts_stay(long, origin(short, long, join, at))
  } else {
    visit_ends_no_later(short, long, join, at + 1)
  }
}

proof fn visit_outlasts_stay(stays: [Stay], at: Size) {
  decreases stays.size - at
  require at < stays.size
  claim stays[at].days.last <= last_day(stays, at)

  if not is_entry(stays, at + 1) { visit_outlasts_stay(stays, at + 1) }
}

proof fn limit_is_still_kept(
  short: Journey,
  long: Journey,
  join: Size,
  area: Text,
  limit: Limit,
  day: Int,
) {
  require leaves_sooner(short.stays, long.stays, join), is_within(limit, long.spans_in(area), day)
  claim is_within(limit, short.spans_in(area), day)

  prove every at, stay in short.stays {
    if stay.area == area {
      any span in long.spans_in(area) {
        span.first <= stay.days.first and stay.days.last <= span.last
      }
    }
  } by {
    is_same_stay(short.stays, long.stays, join, at)
  }
}

proof fn visa_still_covers(
  short: [Stay],
  long: [Stay],
  held: [Visa],
  join: Size,
  spent: [Size?],
  kept: [Size?],
  entry: Size,
  day: Int,
) {
  require keeps_visas(short, long, join, spent, kept), entry < short.size

  spec same = origin(short, long, join, entry)

  require is_covered(long, held, spent, same, day)

  claim is_covered(short, held, kept, entry, day)

  if entry >= join {
    back = join + long.size - short.size
    prove kept[..entry + 1] == spent[..join] + spent[back..same + 1]
  }
}

proof fn stay_is_still_clear(
  short: Journey,
  long: Journey,
  rules: Rules,
  join: Size,
  spent: [Size?],
  kept: [Size?],
  at: Size,
) {
  require keeps_visas(short.stays, long.stays, join, spent, kept), short.visas == long.visas
  require at < short.stays.size
  require is_clear(long, rules, spent, origin(short.stays, long.stays, join, at))
  claim is_clear(short, rules, kept, at)

  stay = short.stays[at]
  if stay.kind is :planned {
    prove every day in stay.days.first..=stay.days.last {
      is_allowed(short, rules, kept, at, day)
    } by {
      day_is_still_allowed(short, long, rules, join, spent, kept, at, day)
    }
  }
}

proof fn day_is_still_allowed(
  short: Journey,
  long: Journey,
  rules: Rules,
  join: Size,
  spent: [Size?],
  kept: [Size?],
  at: Size,
  day: Int,
) {
  require keeps_visas(short.stays, long.stays, join, spent, kept), short.visas == long.visas
  require at < short.stays.size

  spec same = origin(short.stays, long.stays, join, at)

  require is_allowed(long, rules, spent, same, day)

  claim is_allowed(short, rules, kept, at, day)

  entry = visit_start(short.stays, at)
  visit_starts_alike(short.stays, long.stays, join, at)
  visit_ends_no_later(short.stays, long.stays, join, at)
  Stay { passport, area, .. } = short.stays[entry]
  if rules.get(Scope { nationality: passport.nationality, area }) is some(rule) {
    if rule.needs_visa {
      visa_still_covers(short.stays, long.stays, long.visas, join, spent, kept, entry, day)
    }

    prove every limit in rule.limits { is_within(limit, short.spans_in(area), day) } by {
      limit_is_still_kept(short, long, join, area, limit, day)
    }
  }
}
