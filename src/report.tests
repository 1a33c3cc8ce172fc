// Compares the report on made-up tours with a slow model.
import ./helpers { tour_from }
import ./model { Check, Halt, furthest, visits }
import ./worlds { Gig, Person, World, area_name, date, random_world }

table wording(check: Check) -> Str {
  :no_rule           => "No rule"
  :not_issued        => ", after entering"
  :expires           => ", before leaving"
  :short_after_entry => " after entering"
  :short_after_exit  => " after leaving"
  :too_old           => " old on entering"
  :visa              => "isa"
  :long_visit        => "of a visit"
  :over_limit        => "out of the last"
}

fn is_at_risk(gig: Gig, person: Person, halt: Halt) -> Bool {
  for at, leg in person.legs {
    is_there = leg.country == gig.country and leg.arrive <= gig.day <= leg.depart
    if is_there and (at > halt.leg or (at == halt.leg and gig.day >= halt.day)) { return true }
  }

  false
}

fn gigs_at_risk(world: World, player: Int, halt: Halt) -> List<Text> {
  world.gigs
    .sorted_by(gig => gig.day)
    .filter(gig => gig.players.has(player) and is_at_risk(gig, world.people[player], halt))
    .map(gig => gig_line(gig))
}

fn gig_line(gig: Gig) -> Text { "{date(gig.day)}  {gig.name} (C{gig.country})" }

// `lines` is the player's part of the report, with no indents.
fn check_problem(world: World, player: Int, halt: Halt, lines: [Text]) {
  person = world.people[player]
  leg = person.legs[halt.leg]
  label = if halt.check is :no_rule { "UNKNOWN" } else { "PROBLEM" }
  place = if leg.country == 3 { "C3" } else { "C{leg.country} ({area_name(leg.area())})" }
  expect lines[0] == "{person.name}: {label} on {date(halt.day)} in {place}"
  expect lines[1].contains(wording(halt.check))
  expect lines[1].starts_with("Passport P{player}{person.legs[halt.entry].passport} ")
    == (Int(Check.not_issued) <= Int(halt.check) <= Int(Check.too_old))

  // The days that the trips add have to come to the count in the sentence.
  if halt.check is :long_visit | :over_limit {
    added = lines.filter_map(line => (try line.cut_text("adds ").1).cut(' ').0.to_int()).sum()
    expect lines[1].contains(
      if halt.check is :long_visit { "is day {added} " } else { "makes {added} " }
    )
  }

  at_risk = gigs_at_risk(world, player, halt)
  title: Text = if at_risk.is_empty() { "No concerts are at risk." } else { "Concerts at risk:" }
  expect lines[lines.size - at_risk.size - 1..] == [title] + at_risk
}

// Returns the check that stopped each player who has an itinerary, or none if they were cleared.
fn compare_with_model(world: World) -> List<Check?> {
  written = write(tour_from(world.texts()))
  var blocks = Deque<List<Text>>(), verdicts = List<Check?>()
  for block in written.text.split_text("\n\n") {
    blocks.push_back(block.lines().map(line => copy line.trim()))
  }

  for player, person in world.people {
    if person.legs.all(leg => leg.is_earlier) {
      expect blocks.pop_front() == ["{person.name}: NOT CHECKED, with no stay in itinerary.csv"]
      continue
    }

    found = furthest(world, person, visits(person), [])
    verdicts.push(found?.check)
    if found is some(halt) {
      check_problem(world, player, halt, blocks.pop_front() else [])
    }
  }

  expect written.is_all_clear == (verdicts.count(check => check is none) == world.people.size)
  verdicts
}

test "the report agrees with the model" (seed: u64) { _ = compare_with_model(random_world(seed)) }

test "the made-up tours often reach each verdict" {
  set_time_limit(120s)
  checks = List.filled_by(3000, seed => compare_with_model(random_world(u64(seed)))).flatten()
  expect checks.count(check => check is none) >= 100
  for verdict in Check.all { expect checks.count(check => check == verdict) >= 100 }
}

fn crosses_date_line(person: Person) -> Bool {
  for at in 1..person.legs.size {
    if person.legs[at].arrive < person.legs[at - 1].depart { return true }
  }

  false
}

fn spends_unnamed_visa(world: World, person: Person) -> Bool {
  person.legs.any(leg => leg.visa is not none and world.rows[leg.row].text.ends_with(","))
}

test "the made-up tours often have each awkward kind of row" {
  drawn = List.filled_by(500, seed => random_world(u64(seed)))
  expect drawn.count(world => world.people.any(person => crosses_date_line(person))) >= 50
  expect drawn.count(world => world.people.any(person => spends_unnamed_visa(world, person))) >= 50
  expect drawn.count(world => world.texts()["itinerary.csv"].contains("everyone except")) >= 50
  expect drawn.count(world => not world.rows.map(row => row.rank).is_sorted()) >= 50
}
