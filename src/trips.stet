// Which trips contribute to a problem.
part proofs/trips

import ./days { Day, Span, dates_there, was_there }
import ./journey { Journey, Problem }
import ./stays {
  Stay, entry_of, exit_of, is_in_order, last_day, visit_days, visit_end, visit_start,
}
import ./tour { Stop }

pub data Contribution { stay: Stay, share: Share }

// `days` counts a date that two stays share for the first of them, so the shares add up.
// `entry` is on the visa that has the problem, and `other_entry` is on another.
pub type Share = days(Int) | entry | other_entry(visa: Text) | part_of_visit

spec fn stays_of(found: [Contribution]) -> [Stay] { found.map(each_one => each_one.stay) }

spec fn days_of(found: [Contribution]) -> Int {
  found.sum(each_one => if each_one.share is :days(count) { count } else { 0 })
}

spec fn is_on_route(route: Journey, problem: Problem) -> Bool {
  route.stays.get(problem.stay) is some(stay) and stay.days.first <= problem.day <= stay.days.last
}

spec fn in_area_so_far(route: Journey, at: Size) -> [Stay] {
  if at >= route.stays.size { return [] }
  route.stays[..at + 1].filter(stay => stay.area == route.stays[at].area)
}

spec fn stays_at(all: [Stay], positions: [Size]) -> [Stay] {
  positions.filter_map(at => all.get(at))
}

pub fn contributions(route: Journey, stop: Stop) -> List<Contribution> {
  claim if is_on_route(route, stop.problem) {
    spec at = stop.problem.stay
    spec day = stop.problem.day
    spec start = visit_start(route.stays, at)
    match stop.problem.cause {
      // The days that the trips add come to the number that broke the limit.
      :over_limit(limit) => {
        spec first = day - limit.window + 1
        stays_of(result) == in_area_so_far(route, at).filter(stay => stay.days.last >= first)
          and days_of(result) == dates_there(route.spans_in(route.stays[at].area), first, day)
      }
      :long_visit(_) => stays_of(result) == route.stays[start..at + 1]
        and days_of(result) == day - route.stays[start].days.first + 1
      :visa(:used_up(_)) => {
        spec rivals = rival_entries(route, stop.spent, start, route.stays[start].days.first)
        stays_of(result) == stays_at(route.stays, rivals + [start])
      }
      :visa(:expires(_)) => {
        spec rivals = rival_entries(route, stop.spent, start, day)
        stays_of(result) == stays_at(route.stays, rivals) + route.stays[start..at + 1]
      }
      :passport(_) => stays_of(result) == route.stays[start..visit_end(route.stays, start) + 1]
      :no_rule(_) | :visa(_) => stays_of(result) == route.stays[start..at + 1]
    }
  }

  problem = stop.problem
  entry = entry_of(route.stays, problem.stay)
  so_far = route.stays[entry..problem.stay + 1]
  match problem.cause {
    :over_limit(limit) => {
      area = route.stays[entry].area
      in_area = route.stays[..problem.stay + 1].filter(stay => stay.area == area)
      proof if is_on_route(route, problem) {
        later_stays_add_nothing(
          route,
          problem,
          route.spans_in(area),
          limit.window_start(problem.day),
        )
      }

      days_from(in_area, limit.window_start(problem.day), problem.day)
    }
    :long_visit(_) => {
      proof if is_on_route(route, problem) { visit_has_every_day(route, problem) }
      days_from(so_far, so_far[0].days.first, problem.day)
    }
    :visa(:used_up(_)) => {
      rivals = rival_entries(route, stop.spent, entry, route.stays[entry].days.first)
      entries_at(route, stop.spent, entry, rivals + [entry])
    }
    :visa(:expires(_)) => {
      rivals = rival_entries(route, stop.spent, entry, problem.day)
      entries_at(route, stop.spent, entry, rivals) + whole(so_far)
    }
    // A passport has to last until the visit's end, so the stays to come matter too.
    :passport(_) => whole(route.stays[entry..exit_of(route.stays, entry) + 1])
    :no_rule(_) | :visa(:missing | :not_valid(_)) => whole(so_far)
  }
}

spec fn spans_of(stays: [Stay]) -> [Span] { stays.map(stay => stay.days) }

spec fn have_begun_in_order(stays: [Stay], day: Day) -> Bool {
  every at, stay in stays {
    stay.days.first <= day and every before in 0..at { stays[before].days.first <= stay.days.first }
  }
}

fn days_from(in_area: [Stay], first: Int, last: Day) -> List<Contribution> {
  spec is_fit = first <= last and have_begun_in_order(in_area, last)
  claim stays_of(result) == in_area.filter(stay => stay.days.last >= first)
  claim if is_fit {
    days_of(result) == dates_there(spans_of(in_area), first, last)
  }

  var found = List<Contribution>(), uncounted = first
  for at, stay in in_area {
    invariant if is_fit {
      first <= uncounted <= last + 1
        and days_of(found) == dates_there(spans_of(in_area), first, uncounted - 1)
        and every i in 0..at { min(in_area[i].days.last, last) < uncounted }
    }

    if stay.days.last < first { continue }
    end = min(stay.days.last, last)
    proof if is_fit and end >= uncounted {
      start = max(stay.days.first, uncounted)
      run_adds(spans_of(in_area), first, uncounted, start - 1, false)
      run_adds(spans_of(in_area), first, start, end, true)
    }

    new_days = max(end - max(stay.days.first, uncounted) + 1, 0)
    found.push(Contribution { stay, share: :days(new_days) })
    uncounted = max(uncounted, end + 1)
  }

  proof if is_fit { run_adds(spans_of(in_area), first, uncounted, last, false) }
  found
}

// Whether the visit that begins at `at` could have been made on this visa until `day`, if it had an
// entry left. An earlier visit has no choice.
spec fn would_suit(route: Journey, spent: [Size?], at: Size, held: Size, day: Int) -> Bool {
  route.stays.get(at) is some(arrival)
    and route.visas.get(held) is some(visa)
    and visa.passport == arrival.passport.number
    and visa.area == arrival.area
    and visa.valid.first <= arrival.days.first <= visa.valid.last
    and day <= visa.valid.last
    and (arrival.kind is :planned or (at < spent.size and spent[at] == held))
}

// Whether the entry at `at` spent a visa that would suit `entry` until `day`, or that would suit
// the whole visit of one of the `rivals` after it.
spec fn is_rival(
  route: Journey,
  spent: [Size?],
  entry: Size,
  day: Int,
  rivals: [Size],
  at: Int,
) -> Bool {
  0 <= at < min(entry, spent.size)
    and spent[at] is some(held)
    and (would_suit(route, spent, entry, held, day) or any later in rivals {
      later > at and would_suit(route, spent, later, held, last_day(route.stays, later))
    })
}

// Returns the positions of the entries that left this one with no visa that lasts until `day`. Each
// took such a visa, or else took the one that a later of them could have used instead.
fn rival_entries(route: Journey, spent: [Size?], entry: Size, day: Day) -> List<Size> {
  require entry < route.stays.size and entry < spent.size
  claim every i, at in result { at < entry and (i == 0 or result[i - 1] < at) }
  claim every at in 0..entry {
    result.has(at) == is_rival(route, spent, entry, day, result, at)
  }

  var rivals = List<Size>()
  for at in reverse 0..entry {
    invariant every i, later in rivals { at <= later < entry and (i == 0 or rivals[i - 1] < later) }
    invariant every done in at..entry {
      rivals.has(done) == is_rival(route, spent, entry, day, rivals, done)
    }

    held = spent[at] else continue
    if could_use(route, spent, entry, held, day) or rivals.any(later => {
      could_use(route, spent, later, held, visit_days(route.stays, later).last)
    }) {
      rivals.insert(0, at)
    }
  }

  rivals
}

fn could_use(route: Journey, spent: [Size?], at: Size, held: Size, day: Day) -> Bool {
  (arrival, visa) = (route.stays[at], route.visas[held])
  visa.is_for(arrival)
    and visa.valid.has(arrival.days.first)
    and day <= visa.valid.last
    and (arrival.kind is :planned or spent[at] == held)
}

// Names each visa that isn't the one which `entry` was to use.
fn entries_at(
  route: Journey,
  spent: [Size?],
  entry: Size,
  positions: [Size],
) -> List<Contribution> {
  claim stays_of(result) == stays_at(route.stays, positions)

  positions.map(at => {
    held = spent[at] else panic("an entry that contributes has spent a visa")
    share: Share = if spent[entry] == held { :entry } else { :other_entry(route.visas[held].name) }
    Contribution { stay: route.stays[at], share }
  })
}

fn whole(visit: [Stay]) -> List<Contribution> {
  visit.map(stay => Contribution { stay, share: :part_of_visit })
}
