// Which trips contribute to a problem.
part proofs/trips

import ./days { Day, Span, dates_there, was_there }
import ./journey { Journey, Problem }
import ./stays { Stay, entry_of, exit_of, visit_end, visit_start }
import ./tour { Stop }

pub data Contribution { stay: Stay, share: Share }

// `days` counts a date that two stays share for the first of them, so the shares add up.
pub type Share = days(Int) | entry | part_of_visit

spec fn stays_of(found: [Contribution]) -> [Stay] { found.map(each_one => each_one.stay) }

spec fn days_of(found: [Contribution]) -> Int {
  found.sum(each_one => if each_one.share is :days(count) { count } else { 0 })
}

spec fn is_on_route(route: Journey, problem: Problem) -> Bool {
  route.stays.get(problem.stay) is some(stay) and stay.days.first <= problem.day <= stay.days.last
}

spec fn in_area_so_far(route: Journey, at: Size) -> [Stay] {
  if at >= route.stays.size { return [] }
  route.stays[..at + 1].filter(stay => stay.area == route.stays[at].area)
}

// Those of the first `count` stays that spent the same visa as `entry`.
spec fn on_same_visa(all: [Stay], spent: [Size?], entry: Size, count: Int) -> [Stay] {
  stay = all.get(count - 1) else return []
  before = on_same_visa(all, spent, entry, count - 1)
  if spent.get(count - 1) == spent.get(entry) { before + [stay] } else { before }
}

pub fn contributions(route: Journey, stop: Stop) -> List<Contribution> {
  claim if is_on_route(route, stop.problem) {
    spec at = stop.problem.stay
    spec day = stop.problem.day
    spec start = visit_start(route.stays, at)
    match stop.problem.cause {
      // The days that the trips add come to the number that broke the limit.
      :over_limit(limit) => {
        spec first = day - limit.window + 1
        stays_of(result) == in_area_so_far(route, at).filter(stay => stay.days.last >= first)
          and days_of(result) == dates_there(route.spans_in(route.stays[at].area), first, day)
      }
      :long_visit(_) => stays_of(result) == route.stays[start..at + 1]
        and days_of(result) == day - route.stays[start].days.first + 1
      :visa(:used_up(_)) =>
        stays_of(result) == on_same_visa(route.stays, stop.spent, start, start + 1)
      :passport(_) => stays_of(result) == route.stays[start..visit_end(route.stays, start) + 1]
      :no_rule(_) | :visa(_) => stays_of(result) == route.stays[start..at + 1]
    }
  }

  problem = stop.problem
  entry = entry_of(route.stays, problem.stay)
  so_far = route.stays[entry..problem.stay + 1]
  match problem.cause {
    :over_limit(limit) => {
      area = route.stays[entry].area
      in_area = route.stays[..problem.stay + 1].filter(stay => stay.area == area)
      proof if is_on_route(route, problem) {
        later_stays_add_nothing(
          route,
          problem,
          route.spans_in(area),
          limit.window_start(problem.day),
        )
      }

      days_from(in_area, limit.window_start(problem.day), problem.day)
    }
    :long_visit(_) => {
      proof if is_on_route(route, problem) { visit_has_every_day(route, problem) }
      days_from(so_far, so_far[0].days.first, problem.day)
    }
    :visa(:used_up(_)) => entries_like(route.stays, stop.spent, entry)
    // A passport has to last until the visit's end, so the stays to come matter too.
    :passport(_) => whole(route.stays[entry..exit_of(route.stays, entry) + 1])
    :no_rule(_) | :visa(:missing | :not_valid(_) | :expires(_)) => whole(so_far)
  }
}

spec fn spans_of(stays: [Stay]) -> [Span] { stays.map(stay => stay.days) }

spec fn have_begun_in_order(stays: [Stay], day: Day) -> Bool {
  every at, stay in stays {
    stay.days.first <= day and every before in 0..at { stays[before].days.first <= stay.days.first }
  }
}

fn days_from(in_area: [Stay], first: Int, last: Day) -> List<Contribution> {
  spec is_fit = first <= last and have_begun_in_order(in_area, last)
  claim stays_of(result) == in_area.filter(stay => stay.days.last >= first)
  claim if is_fit {
    days_of(result) == dates_there(spans_of(in_area), first, last)
  }

  var found = List<Contribution>(), uncounted = first
  for at, stay in in_area {
    invariant if is_fit {
      first <= uncounted <= last + 1
        and days_of(found) == dates_there(spans_of(in_area), first, uncounted - 1)
        and every i in 0..at { min(in_area[i].days.last, last) < uncounted }
    }

    if stay.days.last < first { continue }
    end = min(stay.days.last, last)
    proof if is_fit and end >= uncounted {
      start = max(stay.days.first, uncounted)
      run_adds(spans_of(in_area), first, uncounted, start - 1, false)
      run_adds(spans_of(in_area), first, start, end, true)
    }

    new_days = max(end - max(stay.days.first, uncounted) + 1, 0)
    found.push(Contribution { stay, share: :days(new_days) })
    uncounted = max(uncounted, end + 1)
  }

  proof if is_fit { run_adds(spans_of(in_area), first, uncounted, last, false) }
  found
}

// Returns the entries, up to this one, that were made on the same visa.
fn entries_like(all: [Stay], spent: [Size?], entry: Size) -> List<Contribution> {
  require entry < all.size and entry < spent.size
  claim stays_of(result) == on_same_visa(all, spent, entry, entry + 1)

  var found = List<Contribution>()
  for at in 0..entry + 1 {
    if spent[at] == spent[entry] { found.push(Contribution { stay: all[at], share: :entry }) }
  }

  found
}

fn whole(visit: [Stay]) -> List<Contribution> {
  visit.map(stay => Contribution { stay, share: :part_of_visit })
}
