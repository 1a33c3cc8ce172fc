import ./days { Limit, Span }
import ./entry_rules { Rule, Scope }
import ./helpers { earlier_in, stay_in }
import ./passports { Demands }
import ./tour { Player }
import ./visas { Visa }

// Gives the first day and the share of each trip, for a player with a two-entry visa.
fn shares(all: [Stay], rule: Rule) -> List<(Int, Share)> {
  visa = Visa {
    name: "V",
    passport: "GB1",
    area: "Schengen",
    valid: Span { first: 0, last: 99 },
    entries: 2,
  }

  route = Journey(copy all, [visa])
  rules = Map.of_pairs([(Scope { nationality: "GB", area: "Schengen" }, rule)])
  :stopped(stop) = Player("Ann", route).verdict(rules) else panic("there's a problem")
  contributions(route, stop).map(found => (Int(found.stay.days.first), found.share))
}

test "the trips in the window contribute, and their days add up to the count" {
  all = [
    earlier_in("FR", 1, 2),
    earlier_in("FR", 8, 14),
    earlier_in("US", 14, 20),
    stay_in("FR", 24, 26),
    stay_in("DE", 26, 40),
    stay_in("FR", 40, 42),
  ]

  // The window is days 8 to 27, and day 26 counts once.
  expect shares(all, Rule { needs_visa: false, limits: [Limit { days: 10, window: 20 }] })
    == [(8, :days(7)), (24, :days(3)), (26, :days(1))]

  // The window is days 10 to 24, so it has only part of an earlier trip.
  expect shares(all, Rule { needs_visa: false, limits: [Limit { days: 5, window: 15 }] })
    == [(8, :days(5)), (24, :days(1))]
}

test "only the visit's own stays make it too long" {
  all = [earlier_in("FR", 1, 2), earlier_in("FR", 8, 10), stay_in("DE", 10, 20)]
  expect shares(all, Rule { needs_visa: false, days_per_visit: 5 })
    == [(8, :days(3)), (10, :days(3))]
}

test "each entry on a visa contributes to using it up" {
  all = [
    earlier_in("FR", 1, 2, 0),
    earlier_in("FR", 5, 6),
    stay_in("FR", 10, 12),
    stay_in("DE", 12, 14),
    stay_in("DE", 20, 22),
  ]
  expect shares(all, Rule { needs_visa: true }) == [(1, :entry), (10, :entry), (20, :entry)]
}

fn single_entry(name: Str, first: Day, last: Day) -> Visa {
  Visa { name, passport: "GB1", area: "Schengen", valid: Span { first, last }, entries: 1 }
}

// Gives the first day of each trip, for a player who needs one of these visas.
fn arrivals(all: [Stay], held: List<Visa>) -> List<Int> {
  route = Journey(copy all, held)
  rules = Map.of_pairs([(Scope { nationality: "GB", area: "Schengen" }, Rule { needs_visa: true })])
  :stopped(stop) = Player("Ann", route).verdict(rules) else panic("there's a problem")
  contributions(route, stop).map(found => Int(found.stay.days.first))
}

test "a trip that used up another of the player's visas contributes too" {
  all = [stay_in("FR", 1, 2), stay_in("FR", 10, 12), stay_in("FR", 20, 25)]
  expect arrivals(all, [single_entry("V", 0, 90), single_entry("W", 0, 99)]) == [1, 10, 20]

  // The first trip took V, which the second could have used to leave W for the third.
  expect arrivals(all, [single_entry("V", 0, 15), single_entry("W", 0, 99)]) == [1, 10, 20]

  // Here V was of no use to any other trip.
  expect arrivals(all, [single_entry("V", 0, 11), single_entry("W", 0, 99)]) == [10, 20]

  // The last trip is left with a visa that expires, since the one before took W.
  expect arrivals(all[1..], [single_entry("V", 15, 22), single_entry("W", 0, 99)]) == [10, 20]
}

test "the whole visit contributes to a passport's problem" {
  all = [stay_in("FR", 10, 12), stay_in("DE", 12, 14), stay_in("DE", 20, 22)]
  expect shares(all, Rule { needs_visa: false, passport: Demands { months_after_exit: 999 } })
    == [(10, :part_of_visit), (12, :part_of_visit)]
}
