// Finds the stretch of a journey that a stopped player should sit out, to be cleared for the rest.
import ./days { Day, Span }
import ./entry_rules { Rules }
import ./journey { Journey }
import ./stays { Stay, first_conflict }
import ./tour { Concert, Player }
import ./visas { Spending }

const max_days = 400

// One day of one planned stay. `stay` is a position in the journey.
pub data PlannedDay { stay: Size, day: Day }

// The positions of the first and last of a run of planned days.
data Run { first: Size, last: Size } where first <= last

pub data Break {
  leave: PlannedDay?,
  join: PlannedDay?,
  left: Journey,
  spent: Spending,  // This is for `left`.
  missed: List<Concert>,
}

pub type Advice = best(Break) | no_break | too_long

pub fn advise(player: Player, rules: Rules) -> Advice {
  route = player.journey
  if count_planned_days(route.stays) > max_days { return :too_long }
  days = planned_days(route.stays)
  chances = player.concerts.map(concert => chances_to_play(concert, route.stays, days))
  run = best_run(route, rules, days, chances) else return :no_break
  left = journey_left(route, days, run) else panic("the best break works")
  :best(Break {
    leave: days[..run.first].last(),
    join: days[run.last + 1..].first(),
    spent: left.clearance(rules) else panic("the best break works"),
    missed: player.concerts.filter(concert => not left.stays.any(stay => concert.is_during(stay))),
    left,
  })
}

fn count_planned_days(stays: [Stay]) -> Int {
  stays.sum(stay => if stay.kind is :planned { stay.days.last - stay.days.first + 1 } else { 0 })
}

// These are in the order of travel, so a day of travel is there once for each of its stays.
fn planned_days(stays: [Stay]) -> List<PlannedDay> {
  var days = List<PlannedDay>()
  for at, stay in stays {
    if stay.kind is not :planned { continue }
    for day in stay.days.first..stay.days.last + 1 { days.push(PlannedDay { stay: at, day }) }
  }

  days
}

// Returns the run from the first day that has the player at the concert to the last. They differ if
// the player leaves its country and comes back on its date.
fn chances_to_play(concert: Concert, stays: [Stay], days: [PlannedDay]) -> Run {
  first = days.find_where(planned => planned.is_at(concert, stays))
    else panic("each concert is in a planned stay")
  last = days.find_last_where(planned => planned.is_at(concert, stays))
    else panic("each concert is in a planned stay")
  Run { first, last }
}

fn PlannedDay.is_at(self, concert: Concert, stays: [Stay]) -> Bool {
  @day == concert.day and stays[@stay].country == concert.country
}

// Returns the run that the best break takes, if any break works.
fn best_run(route: Journey, rules: Rules, days: [PlannedDay], chances: [Run]) -> Run? {
  var best: (Rank, Run)? = none
  for last in reverse 0..days.size {
    // If the player is stopped after one break, then leaving later and joining on the same day
    // can't help, since it only adds days. But that holds only if joining begins a new visit.
    var is_too_late = false
    for first in 0..last + 1 {
      if first == 0 and last == days.size - 1 { continue }
      run = Run { first, last }
      is_clean = not may_continue_visit(days, run)
      if is_too_late and is_clean { continue }

      its_rank = rank(run, days.size, chances)
      if best is some((to_beat, _)) and to_beat <= its_rank { continue }
      left = journey_left(route, days, run) else continue
      if left.clearance(rules) is not none {
        best = (its_rank, run)
      } else if is_clean {
        is_too_late = true
      }
    }
  }

  (try best).1
}

// Whether the stay that's joined might be part of a visit that began before the break, and so be on
// that visit's passport and visa. With no day to leave on, that could be an earlier stay's visit.
fn may_continue_visit(days: [PlannedDay], run: Run) -> Bool {
  run.last + 1 < days.size and (run.first == 0 or days[run.first - 1].day == days[run.last + 1].day)
}

type Rank = (Int, Bool, Int, Int)

// Lower is better.
fn rank(run: Run, day_count: Int, chances: [Run]) -> Rank {
  missed = chances.count(chance => run.first <= chance.first and chance.last <= run.last)
  is_in_middle = run.first > 0 and run.last < day_count - 1
  (missed, is_in_middle, run.last - run.first, -run.first)
}

// Returns none if what's left wouldn't be accepted in the same order of travel.
fn journey_left(route: Journey, days: [PlannedDay], run: Run) -> Journey? {
  stays = stays_before(route.stays, days[run.first]) + stays_after(route.stays, days[run.last])

  // Journey.new would sort stays that clash, and might accept them in another order.
  if first_conflict(stays) is not none { return none }
  Journey(stays, route.visas) catch _ { return none }
}

fn stays_before(stays: [Stay], taken: PlannedDay) -> List<Stay> {
  var kept = copy stays[..taken.stay]
  stay = stays[taken.stay]
  if stay.days.first < taken.day {
    kept.push(Stay { ..stay, days: Span { first: stay.days.first, last: taken.day - 1 } })
  }

  kept
}

fn stays_after(stays: [Stay], taken: PlannedDay) -> List<Stay> {
  var kept = List<Stay>()
  stay = stays[taken.stay]
  if taken.day < stay.days.last {
    kept.push(Stay { ..stay, days: Span { first: taken.day + 1, last: stay.days.last } })
  }

  kept.extend(stays[taken.stay + 1..])
  kept
}
