import ./entry_rules { Rule, Scope }
import ./helpers { earlier_in, marked_in, passport_of, stay_in }
import ./source { Source }

const open = Rule { needs_visa: false }
const five_days = Rule { needs_visa: false, days_per_visit: 5 }

fn irish(stay: Stay) -> Stay { Stay { ..stay, passport: passport_of("IE") } }

// British passports have `rule` in Schengen, and Irish ones are free there. Britons are free in
// Japan and Canada, and nowhere else has a rule. Each concert is a country and a day.
fn advice_for(route: [Stay], rule: Rule, concerts: List<(Text, Day)> = []) -> Advice {
  var rules = Rules(), player = Player("Ann", Journey(copy route, []))
  rules[Scope { nationality: "GB", area: "Schengen" }] = rule
  rules[Scope { nationality: "IE", area: "Schengen" }] = open
  for area in ["JP", "CA"] { rules[Scope { nationality: "GB", area }] = open }
  for line, (country, day) in concerts {
    expect player.book(Concert { name: "Gig", day, country, source: Source { file: "test", line } })
  }

  expect player.verdict(rules) is :stopped(_)
  advise(player, rules)
}

// Returns the stays that the best break leaves, and the days of the concerts that it misses.
fn after_break(
  route: [Stay],
  rule: Rule,
  concerts: List<(Text, Day)> = [],
) -> (List<Stay>, List<Day>) {
  :best(found) = advice_for(route, rule, concerts) else panic("a break works")
  (found.remaining.stays, found.missed.map(concert => concert.day))
}

test "the fewest concerts come first, even if that splits a stay" {
  expect after_break([stay_in("FR", 1, 9)], five_days, [("FR", 1), ("FR", 5), ("FR", 9)])
    == ([stay_in("FR", 1, 5), stay_in("FR", 7, 9)], [])
}

test "ties go to an end of the journey, then to the fewest days, then to the latest" {
  expect after_break([stay_in("FR", 1, 9)], five_days, [("FR", 9)]).0 == [stay_in("FR", 5, 9)]
  expect after_break([stay_in("FR", 1, 7), stay_in("JP", 7, 9)], five_days).0
    == [stay_in("FR", 3, 7), stay_in("JP", 7, 9)]
  expect after_break([stay_in("FR", 1, 9)], five_days).0 == [stay_in("FR", 1, 5)]
}

test "a break never takes every day, or changes an earlier stay" {
  expect advice_for([earlier_in("JP", 0, 1), stay_in("US", 1, 3)], open) is :no_break
  expect after_break([earlier_in("FR", 1, 5), stay_in("FR", 5, 9)], five_days, [("FR", 9)]).0
    == [earlier_in("FR", 1, 5), stay_in("FR", 7, 9)]
}

test "a concert is kept if either of its day's stays in its country is" {
  route = [stay_in("JP", 1, 5), stay_in("US", 5, 5), stay_in("JP", 5, 9)]
  concerts: List<(Text, Day)> = [("JP", 5), ("US", 5)]
  expect after_break(route, open, concerts) == ([stay_in("JP", 1, 5)], [5])
  expect after_break(route, open, concerts + [("JP", 9)]) == ([stay_in("JP", 5, 9)], [5])
}

test "coming back may begin a visit on another passport" {
  route = [stay_in("FR", 1, 4), irish(stay_in("DE", 4, 20))]
  expect after_break(route, five_days, [("FR", 2), ("DE", 20)]).0
    == [route[0], irish(stay_in("DE", 4, 5)), irish(stay_in("DE", 7, 20))]
}

test "taking out a side trip may join two visits into one" {
  route = [irish(stay_in("FR", 1, 4)), stay_in("US", 4, 4), stay_in("DE", 4, 20)]
  expect after_break(route, five_days, [("FR", 1), ("DE", 20)]).0 == [route[0], route[2]]
}

test "a break that fails by continuing a visit doesn't rule out leaving later" {
  // Straight from France, Germany is part of a visit on the British passport, and lasts too long.
  germany = Stay { ..irish(stay_in("DE", 4, 20)), is_across_date_line: true }
  route = [stay_in("FR", 1, 4), stay_in("JP", 4, 5), stay_in("US", 5, 5), germany]
  expect after_break(route, five_days, [("FR", 4), ("JP", 5), ("DE", 4), ("DE", 20)])
    == ([route[0], route[1], germany], [])
}

test "what's left has to be accepted in the same order" {
  // Without the flight, the files would be read as Canada and then Japan.
  route = [stay_in("JP", 5, 5), marked_in("US", 4, 4), stay_in("CA", 4, 4)]
  expect after_break(route, open, [("JP", 5), ("CA", 4)]) == ([route[0]], [4])
}

test "both parts of a split stay keep its mark" {
  route = [stay_in("JP", 0, 2), marked_in("FR", 1, 9)]
  expect after_break(route, five_days, [("JP", 2), ("FR", 1), ("FR", 9)]).0
    == [route[0], marked_in("FR", 1, 5), marked_in("FR", 7, 9)]
}

test "a day of travel counts twice toward the 400 days, and an earlier stay doesn't count" {
  route = [earlier_in("JP", 0, 500), stay_in("CA", 501, 899)]
  expect advice_for(route + [stay_in("US", 899, 899)], open) is :best(_)
  expect advice_for(route + [stay_in("US", 899, 900)], open) is :too_long
}
