// Finds the stretch of a journey that a stopped player should sit out, to be cleared for the rest.
part proofs/breaks

import ./days { Day, Span }
import ./entry_rules { Rules }
import ./journey { Journey, can_be_cleared, is_cleared_on, leaving_sooner_is_cleared }
import ./stays { Stay, first_conflict, is_entry, is_in_order }
import ./tour { Concert, Player, is_played_in }
import ./visas { Spending }

const max_days = 400

// One day of one planned stay. `stay` is a position in the journey.
pub data PlannedDay { stay: Size, day: Day }

// The positions of the first and last of a run of planned days.
data Run { first: Size, last: Size } where first <= last

pub data Break {
  leave: PlannedDay?,
  join: PlannedDay?,
  remaining: Journey,
  spent: Spending,  // This is for `remaining`.
  missed: List<Concert>,
}

pub type Advice = best(Break) | no_break | too_long

pub fn advise(player: Player, rules: Rules) -> Advice {
  spec stays = player.journey.stays
  claim (result is :too_long) == (list_size(stays) > 400)

  // The break that's suggested works, and the player isn't counted on for a concert that it misses.
  claim if result is :best(found) {
    is_cleared_on(found.remaining, rules, found.spent)
      and found.missed
        == player.concerts.filter(concert => is_missed(concert, found.remaining.stays))
      and any from: PlannedDay {
        any to: PlannedDay {
          is_break(stays, from, to) and is_remainder(found.remaining, player.journey, from, to)
        }
      }
  }

  // No break that works misses fewer concerts, and none is overlooked.
  claim every from: PlannedDay {
    every to: PlannedDay {
      if is_break(stays, from, to) and works(player.journey, rules, from, to) {
        match result {
          :best(found) =>
            found.missed.size <= count_missed(player.concerts, remaining_stays(stays, from, to))
          :no_break => false
          :too_long => true
        }
      }
    }
  }

  route = player.journey
  if count_planned_days(route.stays) > max_days { return :too_long }
  days = planned_days(route.stays)
  chances = player.concerts.map(concert => chances_to_play(concert, route.stays, days))
  best = best_run(route, rules, days, chances)
  proof best_of_all(player, rules, days, chances, best)
  run = best else return :no_break
  remaining = remaining_journey(route, days, run) else panic("the best break works")
  :best(Break {
    leave: days[..run.first].last(),
    join: days[run.last + 1..].first(),
    spent: remaining.clearance(rules) else panic("the best break works"),
    missed: missed_concerts(player.concerts, remaining.stays),
    remaining,
  })
}

fn missed_concerts(concerts: [Concert], remaining: [Stay]) -> List<Concert> {
  claim result == concerts.filter(concert => is_missed(concert, remaining))
  claim result.size == count_missed(concerts, remaining)

  concerts.filter(concert => not remaining.any(stay => concert.is_during(stay)))
}

fn count_planned_days(stays: [Stay]) -> Int {
  stays.sum(stay => if stay.kind is :planned { stay.days.last - stay.days.first + 1 } else { 0 })
}

// These are in the order of travel, so a day of travel is there once for each of its stays.
fn planned_days(stays: [Stay]) -> List<PlannedDay> {
  claim lists_days(result, stays)

  var days = List<PlannedDay>()
  for at, stay in stays {
    if stay.kind is not :planned { continue }
    for day in stay.days.first..stay.days.last + 1 {
      invariant lists_days_before(days, stays, at, day)

      days.push(PlannedDay { stay: at, day })
    }
  }

  days
}

// Returns the run from the first day that has the player at the concert to the last. They differ if
// the player leaves its country and comes back on its date.
fn chances_to_play(concert: Concert, stays: [Stay], days: [PlannedDay]) -> Run {
  claim has_chances(concert, result, stays, days)

  first = days.find_where(planned => planned.is_at(concert, stays))
    else panic("each concert is in a planned stay")
  last = days.find_last_where(planned => planned.is_at(concert, stays))
    else panic("each concert is in a planned stay")
  Run { first, last }
}

fn PlannedDay.is_at(self, concert: Concert, stays: [Stay]) -> Bool {
  @day == concert.day and stays[@stay].country == concert.country
}

// Returns the run that the best break takes, if any break works.
fn best_run(route: Journey, rules: Rules, days: [PlannedDay], chances: [Run]) -> Run? {
  proved require lists_days(days, route.stays)
  claim is_best_of(result, route, rules, days, chances, 0, 0)

  var best: (Rank, Run)? = none
  for last in reverse 0..days.size {
    invariant if best is some((its_rank, run)) { its_rank.missed == misses(run, chances) }

    // If the player is stopped after one break, then leaving later and joining on the same day
    // can't help, since it only adds days. But that holds only if joining begins a new visit.
    var is_too_late = false
    for first in 0..last + 1 {
      invariant is_best_of(best?.1, route, rules, days, chances, last + 1, first)
      invariant if is_too_late { fails_from(route, rules, days, first, last) }

      if first == 0 and last == days.size - 1 { continue }
      run = Run { first, last }
      is_clean = not may_continue_visit(days, run)
      if is_too_late and is_clean { continue }

      its_rank = rank(run, days.size, chances)
      if best is some((to_beat, _)) and to_beat <= its_rank { continue }
      remaining = remaining_journey(route, days, run) else continue
      if remaining.clearance(rules) is not none {
        best = (its_rank, run)
      } else if is_clean {
        proof leaving_later_fails(route, rules, days, run, remaining)
        is_too_late = true
      }
    }
  }

  (try best).1
}

// Whether the stay that's joined might be part of a visit that began before the break, and so be on
// that visit's passport and visa. With no day to leave on, that could be an earlier stay's visit.
fn may_continue_visit(days: [PlannedDay], run: Run) -> Bool {
  run.last + 1 < days.size and (run.first == 0 or days[run.first - 1].day == days[run.last + 1].day)
}

// Lower is better, and each field settles a tie in those above it.
data Rank {
  missed: Int,         // The concerts that the run misses.
  is_in_middle: Bool,  // It takes neither the first planned day nor the last.
  length: Int,         // The planned days that it takes.
  days_to_end: Int,    // The planned days from its first on, so that a later run is lower.
}

Rank is Ordered

fn rank(run: Run, day_count: Int, chances: [Run]) -> Rank {
  claim result.missed == misses(run, chances)

  Rank {
    missed: chances.count(chance => run.first <= chance.first and chance.last <= run.last),
    is_in_middle: run.first > 0 and run.last < day_count - 1,
    length: run.last - run.first + 1,
    days_to_end: day_count - run.first,
  }
}

// Returns none if what's left wouldn't be accepted in the same order of travel.
fn remaining_journey(route: Journey, days: [PlannedDay], run: Run) -> Journey? {
  proved require lists_days(days, route.stays), run.last < days.size
  claim match result {
    some(remaining) => is_remainder(remaining, route, days[run.first], days[run.last])
    none => every remaining: Journey {
      not is_remainder(remaining, route, days[run.first], days[run.last])
    }
  }

  stays = stays_before(route.stays, days[run.first]) + stays_after(route.stays, days[run.last])

  // Journey.new would sort stays that clash, and might accept them in another order.
  if first_conflict(stays) is not none { return none }
  Journey(stays, route.visas) catch _ { return none }
}

fn stays_before(stays: [Stay], taken: PlannedDay) -> List<Stay> {
  proved require is_planned(taken, stays)
  claim result == kept_before(stays, taken)

  var kept = copy stays[..taken.stay]
  stay = stays[taken.stay]
  if stay.days.first < taken.day {
    kept.push(Stay { ..stay, days: Span { first: stay.days.first, last: taken.day - 1 } })
  }

  kept
}

fn stays_after(stays: [Stay], taken: PlannedDay) -> List<Stay> {
  proved require is_planned(taken, stays)
  claim result == kept_after(stays, taken)

  var kept = List<Stay>()
  stay = stays[taken.stay]
  if taken.day < stay.days.last {
    rest = Span { first: taken.day + 1, last: stay.days.last }
    kept.push(Stay { ..stay, days: rest, passport: stay.passport_from(rest.first) })
  }

  kept.extend(stays[taken.stay + 1..])
  kept
}

// The rest is the terms that the claims above are stated in.

spec fn is_planned(planned: PlannedDay, stays: [Stay]) -> Bool {
  planned.stay < stays.size
    and stays[planned.stay].kind is :planned
    and stays[planned.stay].days.first <= planned.day <= stays[planned.stay].days.last
}

spec fn list_size(stays: [Stay]) -> Int {
  stays.sum(stay => Int(stay.kind is :planned) * (stay.days.last - stay.days.first + 1))
}

spec fn is_before(a: PlannedDay, b: PlannedDay) -> Bool {
  a.stay < b.stay or (a.stay == b.stay and a.day < b.day)
}

// Whether the planned days from `from` to `to` are some of them, but not all.
spec fn is_break(stays: [Stay], from: PlannedDay, to: PlannedDay) -> Bool {
  is_planned(from, stays)
    and is_planned(to, stays)
    and not is_before(to, from)
    and any kept: PlannedDay {
      is_planned(kept, stays) and (is_before(kept, from) or is_before(to, kept))
    }
}

spec fn kept_before(stays: [Stay], from: PlannedDay) -> [Stay] {
  if not is_planned(from, stays) { return [] }
  stay = stays[from.stay]
  if from.day == stay.days.first { return stays[..from.stay] }
  stays[..from.stay] + [Stay { ..stay, days: Span { ..stay.days, last: from.day - 1 } }]
}

spec fn kept_after(stays: [Stay], to: PlannedDay) -> [Stay] {
  if not is_planned(to, stays) { return [] }
  stay = stays[to.stay]
  if to.day == stay.days.last { return stays[to.stay + 1..] }
  rest = Span { ..stay.days, first: to.day + 1 }
  [Stay { ..stay, days: rest, passport: stay.passport_from(rest.first) }] + stays[to.stay + 1..]
}

spec fn remaining_stays(stays: [Stay], from: PlannedDay, to: PlannedDay) -> [Stay] {
  kept_before(stays, from) + kept_after(stays, to)
}

// Only stays that are accepted in their order can be a Journey's.
spec fn is_remainder(remaining: Journey, route: Journey, from: PlannedDay, to: PlannedDay) -> Bool {
  remaining.stays == remaining_stays(route.stays, from, to) and remaining.visas == route.visas
}

spec fn works(route: Journey, rules: Rules, from: PlannedDay, to: PlannedDay) -> Bool {
  opaque

  any remaining: Journey {
    is_remainder(remaining, route, from, to) and can_be_cleared(remaining, rules)
  }
}

spec fn is_missed(concert: Concert, remaining: [Stay]) -> Bool {
  every stay in remaining { not is_played_in(concert, stay) }
}

spec fn count_missed(concerts: [Concert], remaining: [Stay]) -> Int {
  concerts.filter(concert => is_missed(concert, remaining)).size
}
