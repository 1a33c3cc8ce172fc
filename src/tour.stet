// The whole orchestra: who is cleared, which concerts are at risk, and which rules are missing.
import ./days { Day }
import ./entry_rules { Rules, Scope, scope_of }
import ./journey { Journey, Problem }
import ./stays { Source, Stay, entry_of, visit_start }
import ./visas { Spending }

pub data Concert { name: Text, day: Day, country: Text, source: Source }

// Concerts are in order of date, here and in a Tour.
pub data Player { name: Text, journey: Journey, concerts: List<Concert> }

pub data Tour { players: List<Player>, concerts: List<Concert>, rules: Rules }

pub type Verdict = cleared(Spending) | no_itinerary | stopped(Stop)

pub data Stop { problem: Problem, spent: Spending, at_risk: List<Concert> }

pub fn Concert.is_during(self, stay: Stay) -> Bool {
  stay.kind is :planned and stay.country == @country and stay.days.has(@day)
}

pub fn Player.verdict(self, rules: Rules) -> Verdict {
  spec found = @journey.check(rules).problem
  claim (result is :cleared(_))
    == (found is none and @journey.stays.any(stay => stay.kind is :planned))
  claim if result is :stopped(stop) {
    found == stop.problem and every concert in @concerts {
      if concert.day > stop.problem.day { stop.at_risk.has(concert) }
    }
  }

  // Nobody is cleared for a stay without a rule for the passport that they entered on.
  claim if result is :cleared(_) {
    every at, stay in @journey.stays {
      spec entry = @journey.stays[visit_start(@journey.stays, at)]
      if stay.kind is :planned {
        rules.has(Scope { nationality: entry.passport.nationality, area: entry.area })
      }
    }
  }

  if not @journey.stays.any(stay => stay.kind is :planned) { return :no_itinerary }
  outcome = @journey.check(rules)
  problem = outcome.problem else return :cleared(outcome.spent)
  at_risk = @concerts.filter(concert => concert.is_at_risk(@journey.stays, problem))
  :stopped(Stop { problem, spent: outcome.spent, at_risk })
}

// The dates alone don't settle it on a day of travel: a concert before the border is safe.
fn Concert.is_at_risk(self, stays: [Stay], problem: Problem) -> Bool {
  @day > problem.day
    or (@day == problem.day and @is_during(stays[problem.stay]))
    or stays[problem.stay + 1..].any(stay => @is_during(stay))
}

// Returns the names of the players who need each rule that's missing. It looks past a journey's
// first problem, so that one problem can't hide an unknown destination.
pub fn Tour.missing_rules(self) -> Map<Scope, List<Text>> {
  var missing = Map<Scope, List<Text>>()
  for player in @players {
    route = player.journey.stays
    for at, stay in route {
      scope = scope_of(route[entry_of(route, at)])
      if stay.kind is :planned and not @rules.has(scope) {
        missing.get_or_insert(scope, []).push_unique(player.name)
      }
    }
  }

  missing
}
