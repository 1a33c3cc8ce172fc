// How a run of planned days relates to the stays that it leaves.
part of breaks

// Whether these are all of the planned days, in the order of travel.
spec fn lists_days(days: [PlannedDay], stays: [Stay]) -> Bool {
  lists_days_before(days, stays, stays.size, 0)
}

spec fn lists_days_before(days: [PlannedDay], stays: [Stay], stay: Int, day: Int) -> Bool {
  (every at, planned in days {
    is_planned(planned, stays)
      and (planned.stay < stay or (planned.stay == stay and planned.day < day))
      and every before in 0..at { is_before(days[before], planned) }
  })
    and every planned: PlannedDay {
      if is_planned(planned, stays)
          and (planned.stay < stay or (planned.stay == stay and planned.day < day)) {
        days.has(planned)
      }
    }
}

spec fn is_at(planned: PlannedDay, concert: Concert, stays: [Stay]) -> Bool {
  planned.stay < stays.size
    and planned.day == concert.day
    and stays[planned.stay].country == concert.country
}

spec fn has_chances(concert: Concert, chance: Run, stays: [Stay], days: [PlannedDay]) -> Bool {
  chance.last < days.size
    and is_at(days[chance.first], concert, stays)
    and is_at(days[chance.last], concert, stays)
    and every at, planned in days {
      if is_at(planned, concert, stays) { chance.first <= at <= chance.last }
    }
}

spec fn have_chances(
  concerts: [Concert],
  chances: [Run],
  stays: [Stay],
  days: [PlannedDay],
) -> Bool {
  chances.size == concerts.size
    and every at, concert in concerts { has_chances(concert, chances[at], stays, days) }
}

spec fn misses(run: Run, chances: [Run]) -> Int {
  chances.count(chance => run.first <= chance.first and chance.last <= run.last)
}

spec fn run_works(route: Journey, rules: Rules, days: [PlannedDay], run: Run) -> Bool {
  run.last < days.size
    and (run.first > 0 or run.last < days.size - 1)
    and works(route, rules, days[run.first], days[run.last])
}

// Whether `best` works, and misses no more than any run that works and has been tried. Those end at
// `last` or later, or else end just before it and begin before `first`.
spec fn is_best_of(
  best: Run?,
  route: Journey,
  rules: Rules,
  days: [PlannedDay],
  chances: [Run],
  last: Int,
  first: Int,
) -> Bool {
  (if best is some(run) { run_works(route, rules, days, run) }) and every other: Run {
    if (other.last >= last or (other.last == last - 1 and other.first < first))
        and run_works(route, rules, days, other) {
      best is some(run) and misses(run, chances) <= misses(other, chances)
    }
  }
}

// Whether each run from `first` or later to `last` fails, unless it may continue a visit.
spec fn fails_from(
  route: Journey,
  rules: Rules,
  days: [PlannedDay],
  first: Int,
  last: Int,
) -> Bool {
  every later: Run {
    if later.first >= first and later.last == last and is_apart(days, later) {
      not run_works(route, rules, days, later)
    }
  }
}

spec fn is_apart(days: [PlannedDay], run: Run) -> Bool {
  run.last + 1 >= days.size or (run.first > 0 and days[run.first - 1].day != days[run.last + 1].day)
}

// Every break is a run, so the best of the runs is the best of the breaks.
proof fn best_of_all(player: Player, rules: Rules, days: [PlannedDay], chances: [Run], best: Run?) {
  spec stays = player.journey.stays

  require lists_days(days, stays), have_chances(player.concerts, chances, stays, days)
  require is_best_of(best, player.journey, rules, days, chances, 0, 0)

  claim if best is some(run) { is_break(stays, days[run.first], days[run.last]) }
  claim every from: PlannedDay {
    every to: PlannedDay {
      if is_break(stays, from, to) and works(player.journey, rules, from, to) {
        best is some(run)
          and count_missed(player.concerts, remaining_stays(stays, days[run.first], days[run.last]))
            <= count_missed(player.concerts, remaining_stays(stays, from, to))
      }
    }
  } by {
    if days.find(from) is some(first) and days.find(to) is some(last) {
      other = Run { first, last }
      prove run_works(player.journey, rules, days, other)
      counts_misses(stays, days, other, player.concerts, chances)
    }
  }

  if best is some(run) {
    counts_misses(stays, days, run, player.concerts, chances)
    prove is_planned(days[0], stays) and is_planned(days[days.size - 1], stays)
  }
}

// The stays that are left have the player at a concert exactly when a day outside the run does.
proof fn run_misses(stays: [Stay], days: [PlannedDay], run: Run, concert: Concert, chance: Run) {
  require lists_days(days, stays), run.last < days.size, has_chances(concert, chance, stays, days)

  spec remaining = remaining_stays(stays, days[run.first], days[run.last])
  claim is_missed(concert, remaining) == (run.first <= chance.first and chance.last <= run.last)

  from = days[run.first]
  to = days[run.last]
  if run.first <= chance.first and chance.last <= run.last {
    prove every at, stay in stays {
      if is_played_in(concert, stay) {
        not is_before(PlannedDay { stay: at, day: concert.day }, from)
          and not is_before(to, PlannedDay { stay: at, day: concert.day })
      }
    }
  }
}

proof fn counts_misses(
  stays: [Stay],
  days: [PlannedDay],
  run: Run,
  concerts: [Concert],
  chances: [Run],
) {
  decreases concerts.size
  require lists_days(days, stays), run.last < days.size
  require have_chances(concerts, chances, stays, days)
  claim misses(run, chances)
    == count_missed(concerts, remaining_stays(stays, days[run.first], days[run.last]))

  if concerts.size > 0 {
    last = concerts.size - 1
    run_misses(stays, days, run, concerts[last], chances[last])
    counts_misses(stays, days, run, concerts[..last], chances[..last])
  }
}

// A run that can't continue a visit leaves a border where the player joins.
proof fn joins_at_border(stays: [Stay], days: [PlannedDay], run: Run) {
  require lists_days(days, stays), is_in_order(stays)
  require run.last < days.size, is_apart(days, run)

  spec before = kept_before(stays, days[run.first])
  claim is_entry(remaining_stays(stays, days[run.first], days[run.last]), before.size)

  after = kept_after(stays, days[run.last])
  if after.size > 0 and before.size > 0 {
    joins_on_next_day(stays, days, run.last)
    leaves_on_last_day(stays, days, run.first)
  }
}

proof fn joins_on_next_day(stays: [Stay], days: [PlannedDay], last: Size) {
  require lists_days(days, stays), is_in_order(stays), last < days.size

  spec after = kept_after(stays, days[last])

  require after.size > 0

  claim last + 1 < days.size and after[0].days.first == days[last + 1].day

  next = PlannedDay { stay: stays.size - after.size, day: after[0].days.first }
  prove is_planned(next, stays)
  prove days.has(next)
  prove last + 1 < days.size and not is_before(next, days[last + 1])
}

proof fn leaves_on_last_day(stays: [Stay], days: [PlannedDay], first: Size) {
  require lists_days(days, stays), is_in_order(stays), 0 < first < days.size

  spec before = kept_before(stays, days[first])
  claim before.size > 0 and before[before.size - 1].days.last == days[first - 1].day

  prove is_before(days[first - 1], days[first]) and before.size > days[first - 1].stay
  previous = PlannedDay { stay: before.size - 1, day: before[before.size - 1].days.last }
  prove is_planned(previous, stays)
  prove days.has(previous)
  prove not is_before(days[first - 1], previous)
}

proof fn leaving_later_fails(
  route: Journey,
  rules: Rules,
  days: [PlannedDay],
  run: Run,
  remaining: Journey,
) {
  require lists_days(days, route.stays), run.last < days.size, is_apart(days, run)
  require is_remainder(remaining, route, days[run.first], days[run.last]),
    not can_be_cleared(remaining, rules)
  claim fails_from(route, rules, days, run.first, run.last)

  prove every later: Run {
    if later.first >= run.first and later.last == run.last and is_apart(days, later) {
      not run_works(route, rules, days, later)
    }
  } by {
    later_run_fails(route, rules, days, run, remaining, later)
  }
}

proof fn later_run_fails(
  route: Journey,
  rules: Rules,
  days: [PlannedDay],
  run: Run,
  remaining: Journey,
  later: Run,
) {
  require lists_days(days, route.stays),
    later.last == run.last < days.size,
    run.first <= later.first
  require is_apart(days, run), is_apart(days, later)
  require is_remainder(remaining, route, days[run.first], days[run.last]),
    not can_be_cleared(remaining, rules)
  claim not works(route, rules, days[later.first], days[later.last])

  // Both runs end at the same border, so what the first leaves is the later's, but leaving sooner.
  joins_at_border(route.stays, days, run)
  joins_at_border(route.stays, days, later)
  join = kept_before(route.stays, days[run.first]).size
  prove every long: Journey {
    if is_remainder(long, route, days[later.first], days[later.last]) {
      not can_be_cleared(long, rules)
    }
  } by {
    leaving_sooner_is_cleared(remaining, long, rules, join)
  }
}
