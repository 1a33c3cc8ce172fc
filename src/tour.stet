// The whole orchestra: who is cleared, which concerts are at risk, and which rules are missing.
import ./atlas { Place }
import ./days { Day }
import ./entry_rules { Rules, Scope, scope_of }
import ./journey { Journey, Problem }
import ./source { Source }
import ./stays { Stay, entry_of, visit_start }
import ./visas { Spending }

pub data Concert { name: Text, day: Day, country: Text, source: Source }

// Concerts are in order of date, here and in a Tour.
pub type Player {
  pub readonly name: Text,
  pub readonly journey: Journey,
  pub readonly concerts: List<Concert>,
}
  // A concert that's off the itinerary would take the player over a border that nothing checks.
  claim every concert in @concerts {
    any stay in @journey.stays { is_played_in(concert, stay) }
  }

pub data Tour {
  players: List<Player>,
  concerts: List<Concert>,
  rules: Rules,
  earlier_places: List<Place> = [],  // Each country in earlier.csv, in the order of its first row.
}

pub type Verdict = cleared(Spending) | no_itinerary | stopped(Stop)

pub data Stop { problem: Problem, spent: Spending, at_risk: List<Concert> }

pub spec fn is_played_in(concert: Concert, stay: Stay) -> Bool {
  stay.kind is :planned
    and stay.country == concert.country
    and stay.days.first <= concert.day <= stay.days.last
}

// Whether the player would reach the concert only after meeting the problem.
spec fn comes_after(concert: Concert, problem: Problem, stays: [Stay]) -> Bool {
  any at, stay in stays {
    is_played_in(concert, stay)
      and (at > problem.stay or (at == problem.stay and concert.day >= problem.day))
  }
}

pub fn Concert.is_during(self, stay: Stay) -> Bool {
  stay.days.has(@day) and stay.kind is :planned and stay.country == @country
}

pub fn Player.new(take name: Text, take journey: Journey) -> Player {
  Player { name, journey, concerts: [] }
}

// Returns false if the player isn't planned to be there.
pub fn Player.book(edit self, concert: Concert) -> Bool {
  claim result == any stay in @journey.stays { is_played_in(concert, stay) }
  claim is_permutation(@concerts, if result { old @concerts + [concert] } else { old @concerts })

  if not @journey.stays.any(stay => concert.is_during(stay)) { return false }
  @concerts.insert(@concerts.partition_point(other => other.day <= concert.day), concert)
  true
}

pub fn Player.verdict(self, rules: Rules) -> Verdict {
  spec found = @journey.check(rules).problem
  spec has_itinerary = any stay in @journey.stays { stay.kind is :planned }
  claim match result {
    :no_itinerary => not has_itinerary
    :cleared(spent) => has_itinerary and found is none and spent == @journey.check(rules).spent
    :stopped(stop) => found == stop.problem and stop.spent == @journey.check(rules).spent
  }

  claim if result is :stopped(stop) {
    stop.at_risk == @concerts.filter(concert => comes_after(concert, stop.problem, @journey.stays))
  }

  // The manager isn't left counting on a concert that the player can't reach. One that isn't named
  // is before the problem's date, or else in a stay that's over by then.
  claim if result is :stopped(stop) {
    every concert in @concerts {
      stop.at_risk.has(concert)
        or concert.day < stop.problem.day
        or (concert.day <= stop.problem.day + 1
          and any at in 0..stop.problem.stay { is_played_in(concert, @journey.stays[at]) })
    }
  }

  // Nobody is cleared for a stay without a rule for the passport that they entered on.
  claim if result is :cleared(_) {
    every at, stay in @journey.stays {
      spec entry = @journey.stays[visit_start(@journey.stays, at)]
      if stay.kind is :planned {
        rules.has(Scope { nationality: entry.passport.nationality, area: entry.area })
      }
    }
  }

  if not @journey.stays.any(stay => stay.kind is :planned) { return :no_itinerary }
  outcome = @journey.check(rules)
  problem = outcome.problem else return :cleared(outcome.spent)
  at_risk = @concerts.filter(concert => concert.is_at_risk(@journey.stays, problem))
  :stopped(Stop { problem, spent: outcome.spent, at_risk })
}

// The dates alone don't settle it on a day of travel: a concert before the border is safe, and
// across the date line it may even have the later date.
fn Concert.is_at_risk(self, stays: [Stay], problem: Problem) -> Bool {
  require problem.stay < stays.size
  claim result == comes_after(self, problem, stays)

  (@day >= problem.day and @is_during(stays[problem.stay]))
    or stays[problem.stay + 1..].any(stay => @is_during(stay))
}

// Returns the countries of earlier stays whose area no rule names, for any nationality.
pub fn Tour.uncounted_places(self) -> List<Place> {
  @earlier_places.filter(place => not @rules.any((scope, _) => scope.area == place.area))
}

// Whether the stay is planned, is in this area, and is part of a visit that began on a passport of
// this nationality.
spec fn needs_rule(route: [Stay], at: Size, scope: Scope) -> Bool {
  at < route.size
    and route[at].kind is :planned
    and route[at].area == scope.area
    and route[visit_start(route, at)].passport.nationality == scope.nationality
}

spec fn is_listed(missing: Map<Scope, List<Text>>, scope: Scope, name: Text) -> Bool {
  missing.get(scope) is some(names) and names.has(name)
}

spec fn lacks_rule(players: [Player], rules: Rules, scope: Scope, name: Text) -> Bool {
  not rules.has(scope) and any player in players {
    player.name == name
      and any at in 0..player.journey.stays.size { needs_rule(player.journey.stays, at, scope) }
  }
}

// Returns the names of the players who need each rule that's missing. It looks past a journey's
// first problem, so that one problem can't hide an unknown destination.
pub fn Tour.missing_rules(self) -> Map<Scope, List<Text>> {
  claim every scope: Scope {
    every name: Text {
      is_listed(result, scope, name) == lacks_rule(@players, @rules, scope, name)
    }
  }

  var missing = Map<Scope, List<Text>>()
  for player in @players { player.add_missing_rules(@rules, edit missing) }

  missing
}

fn Player.add_missing_rules(self, rules: Rules, edit missing: Map<Scope, List<Text>>) {
  claim is_added(old missing, missing, self, rules, @journey.stays.size)

  route = @journey.stays
  for at, stay in route {
    invariant is_added(old missing, missing, self, rules, at)

    scope = scope_of(route[entry_of(route, at)])
    if stay.kind is :planned and not rules.has(scope) {
      missing.get_or_insert(scope, []).push_unique(@name)
    }
  }
}

// Whether all that has been added is the player's name, for the rules that their first `count`
// stays lack.
spec fn is_added(
  before: Map<Scope, List<Text>>,
  after: Map<Scope, List<Text>>,
  player: Player,
  rules: Rules,
  count: Size,
) -> Bool {
  every scope: Scope {
    every name: Text {
      is_listed(after, scope, name)
        == (is_listed(before, scope, name)
          or (name == player.name
            and not rules.has(scope)
            and any at in 0..count { needs_rule(player.journey.stays, at, scope) }))
    }
  }
}
