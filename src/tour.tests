import ./entry_rules { Rule }
import ./helpers { earlier_in, marked_in, stay_in }

fn concert_in(country: Str, day: Day) -> Concert {
  Concert { name: "{country} {day}", day, country, source: Source { file: "test", line: 1 } }
}

fn ann(route: [Stay], concerts: List<Concert> = []) -> Player {
  var player = Player("Ann", Journey(copy route, []))
  for concert in concerts { expect player.book(concert) }
  player
}

// A British passport may spend five days at a time in Japan, and there are no other rules.
fn japan_only() -> Rules {
  Map.of_pairs([
    (Scope { nationality: "GB", area: "JP" }, Rule { needs_visa: false, days_per_visit: 5 }),
  ])
}

fn names_at_risk(player: Player) -> List<Text> {
  :stopped(stop) = player.verdict(japan_only()) else panic("the journey has a problem")
  stop.at_risk.map(concert => concert.name)
}

test "only a player with an itinerary is cleared" {
  expect ann([stay_in("JP", 1, 5)]).verdict(japan_only()) is :cleared(_)
  expect ann([earlier_in("JP", 1, 5)]).verdict(japan_only()) == :no_itinerary
  expect ann([]).verdict(japan_only()) == :no_itinerary
}

test "concerts are at risk from the day of the problem" {
  route = [stay_in("JP", 1, 9), stay_in("US", 9, 12)]
  concerts = [concert_in("JP", 5), concert_in("JP", 6), concert_in("US", 11)]
  expect names_at_risk(ann(route, copy concerts)) == ["JP 6", "US 11"]
}

test "on a day of travel, a concert before the border is safe" {
  route = [stay_in("JP", 1, 5), stay_in("US", 5, 9)]
  expect names_at_risk(ann(route, [concert_in("JP", 5), concert_in("US", 5)])) == ["US 5"]
}

test "a concert across the date line is at risk, though its date is earlier" {
  route = [stay_in("JP", 1, 6), marked_in("US", 5, 9)]
  expect names_at_risk(ann(route, [concert_in("JP", 5), concert_in("US", 5)])) == ["US 5"]
}

test "a concert before a flight across the date line is safe, though its date is later" {
  route = [stay_in("JP", 2, 6), marked_in("US", 5, 9)]
  expect names_at_risk(ann(route, [concert_in("JP", 6), concert_in("US", 6)])) == ["US 6"]
}

test "a missing rule is listed once, even after another problem" {
  route = [earlier_in("CA", 0, 0), stay_in("JP", 1, 9), stay_in("FR", 9, 12), stay_in("DE", 12, 14)]
  tour = Tour { players: [ann(route)], concerts: [], rules: japan_only() }
  missing = tour.missing_rules()
  expect missing.size == 1 and missing.get(Scope { nationality: "GB", area: "Schengen" }) == ["Ann"]
}
