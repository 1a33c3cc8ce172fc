// Compares the report on made-up tours with a slow model.
import ./helpers { tour_from }
import ./model {
  Check, Halt, broken_limit, days_in, furthest, halt_in_visit, law_for, opens, visits,
}
import ./random_worlds { random_world, short_of_visas }
import ./world_files { source_of, texts_of }
import ./worlds { Gig, Leg, Person, World, area_name, date, gig_line }

table wording(check: Check) -> Str {
  :no_rule           => "No rule"
  :not_issued        => ", after entering"
  :expires           => ", before leaving"
  :short_after_entry => " after entering"
  :short_after_exit  => " after leaving"
  :too_old           => " old on entering"
  :visa              => "isa"
  :long_visit        => "of a visit"
  :over_limit        => "out of the last"
}

fn is_at_risk(gig: Gig, person: Person, halt: Halt) -> Bool {
  for at, leg in person.legs {
    is_there = leg.country == gig.country and leg.arrive <= gig.day <= leg.depart
    if is_there and (at > halt.leg or (at == halt.leg and gig.day >= halt.day)) { return true }
  }

  false
}

fn gigs_at_risk(world: World, player: Int, halt: Halt) -> List<Gig> {
  world.gigs
    .sorted_by(gig => gig.day)
    .filter(gig => gig.players.has(player) and is_at_risk(gig, world.people[player], halt))
}

fn place_of(leg: Leg) -> Text {
  if leg.country == 3 { "C3" } else { "C{leg.country} ({area_name(leg.area())})" }
}

// `lines` is the player's part of the report, with no indents.
fn check_problem(world: World, player: Int, halt: Halt, lines: [Text]) {
  person = world.people[player]
  leg = person.legs[halt.leg]
  label = if halt.check is :no_rule { "UNKNOWN" } else { "PROBLEM" }
  expect lines[0] == "{person.name}: {label} on {date(halt.day)} in {place_of(leg)}"
  expect lines[1].contains(wording(halt.check))
  expect lines[1].starts_with("Passport P{player}{person.legs[halt.entry].passport} ")
    == (Int(Check.not_issued) <= Int(halt.check) <= Int(Check.too_old))

  at_risk = gigs_at_risk(world, player, halt).map(gig => gig_line(gig))
  title: Text = if at_risk.is_empty() { "No concerts are at risk." } else { "Concerts at risk:" }
  trips_end = lines.size - at_risk.size - 1
  expect lines[trips_end..] == [title] + at_risk
  expect lines[2] == "Trips that contribute:"
  check_trips(
    world,
    person,
    halt,
    lines[1],
    lines[3..trips_end].map(line => line.words().list().join(" ")),
  )
}

fn trip_line(world: World, leg: Leg, share: Str = "") -> Text {
  "{date(leg.arrive)} to {date(leg.depart)} C{leg.country} {share}{source_of(world, leg)} Trip {leg.row}"
}

// Each date from `first` to `last` counts for the first leg that has it.
fn lines_with_days(world: World, legs: [Leg], first: Int, last: Int) -> List<Text> {
  var seen = Set<Int>(), lines = List<Text>()
  for leg in legs {
    before = seen.size
    for day in max(leg.arrive, first)..=min(leg.depart, last) { _ = seen.add(day) }
    share = "adds {(seen.size - before).with_noun("day", "days")} "
    if leg.depart >= first { lines.push(trip_line(world, leg, share)) }
  }

  lines
}

fn check_trips(world: World, person: Person, halt: Halt, sentence: Str, listed: [Text]) {
  entry = person.legs[halt.entry]
  so_far = person.legs[halt.entry..halt.leg + 1]
  if halt.check is :visa { check_blame(world, person, halt, listed) }
  match halt.check {
    :over_limit => {
      law = law_for(world, person, entry) else panic("there's a limit")
      (most, window) = broken_limit(person, law, entry.area(), halt.day) else panic("one is broken")
      expect sentence.starts_with("This makes {days_in(person, entry.area(), halt.day, window)} ")
      expect sentence.ends_with(" out of the last {window}. The limit is {most}.")
      in_area = person.legs[..halt.leg + 1].filter(leg => leg.area() == entry.area())
      expect listed == lines_with_days(world, in_area, halt.day - window + 1, halt.day)
    }
    :long_visit => {
      expect sentence.starts_with("This is day {halt.day - entry.arrive + 1} ")
      expect listed == lines_with_days(world, so_far, entry.arrive, halt.day)
    }
    :visa if sentence.ends_with("has none left.") => {
      others = listed.filter(line => line.contains(" takes an entry of "))
      own = listed.filter(line => not others.has(line))
      check_entries(world, person, halt, visa_named(sentence), own)
      check_other_entries(world, person, halt, others)
    }
    :visa if sentence.contains(" expires on ") => {
      entries = listed.size - so_far.size
      expect listed[entries..] == so_far.map(leg => trip_line(world, leg))
      check_other_entries(world, person, halt, listed[..entries])
    }
    :no_rule | :visa => expect listed == so_far.map(leg => trip_line(world, leg))
    :not_issued | :expires | :short_after_entry | :short_after_exit | :too_old => {
      expect listed == person.legs[halt.entry..halt.exit + 1].map(leg => trip_line(world, leg))
    }
  }
}

// The visits that are listed bring about a visa's problem by themselves, whichever visas are used.
// And canceling any one of them gets past it, unless earlier.csv has overspent a visa.
fn check_blame(world: World, person: Person, halt: Halt, listed: [Text]) {
  all = visits(person)
  blamed = all.filter(visit => {
    visit.0 < halt.entry and listed.any(line => line.ends_with(" Trip {person.legs[visit.0].row}"))
  })

  stopped = (halt.entry, halt.exit)
  expect furthest(world, person, blamed + [stopped], []) == halt

  for at, permit in person.permits {
    recorded = all.count(visit => person.legs[visit.0].visa == at)
    if permit.entries is some(allowed) and recorded > allowed { return }
  }

  for canceled in blamed {
    expect furthest(world, person, all.filter(visit => visit != canceled), []) != halt
  }
}

// Reads the 3 from "Visa V3 allows" or "visa V3 on".
fn visa_named(text: Str) -> Int {
  text.words().get(1)?.trim_prefix("V").to_int() else panic("no visa is named in {text}")
}

// Which of several visas a planned entry took is the checker's choice. But the visa has to suit
// each entry that's listed, and there have to be just enough of them to use it up.
fn check_entries(world: World, person: Person, halt: Halt, visa: Int, listed: [Text]) {
  permit = person.permits[visa]
  entries = visits(person).filter(visit => visit.0 <= halt.entry).map(visit => person.legs[visit.0])
  taken = entries.filter(leg => listed.has(trip_line(world, leg, "takes an entry ")))
  expect listed == taken.map(leg => trip_line(world, leg, "takes an entry "))
  expect taken.all(leg => opens(permit, leg)) and taken.last() == person.legs[halt.entry]

  recorded = entries.filter(leg => leg.visa == visa)
  expect taken.filter(leg => leg.is_earlier) == recorded
  allowed = permit.entries else panic("a visa with no limit can't be used up")
  expect taken.size > allowed
  expect taken.size == max(allowed, recorded.size) + Int(not person.legs[halt.entry].is_earlier)
}

// Each line is an entry before the problem's, and each visa that they name is used up by them.
fn check_other_entries(world: World, person: Person, halt: Halt, listed: [Text]) {
  var lines = List<Text>(), taken = Map<Int, Int>()
  for (first, _) in visits(person).filter(visit => visit.0 < halt.entry) {
    leg = person.legs[first]
    for at, permit in person.permits {
      line = trip_line(world, leg, "takes an entry of V{at} ")
      if not listed.has(line) { continue }
      expect opens(permit, leg) and (not leg.is_earlier or leg.visa == at)
      lines.push(line)
      taken.increment(at)
    }
  }

  expect listed == lines
  for at, count in taken {
    expect person.permits[at].entries is some(allowed) and count >= allowed
  }
}

// Makes the journey again, on just the visas that the player's line under "Cleared" names.
fn check_cleared(world: World, person: Person, line: Str) {
  (name, rest) = line.cut_text(", using ")
  expect name == person.name

  var named = Deque<Str>(), used = List<Int>()
  if rest is some(list) {
    for item in list.split_text(", ") { named.push_back(item) }
  }

  for visit in visits(person) {
    entry = person.legs[visit.0]
    var visa = entry.visa
    if not entry.is_earlier and law_for(world, person, entry)?.needs_visa == true {
      item = named.pop_front() else panic("{line} names too few visas")
      expect item.ends_with(" on {date(entry.arrive)}")
      visa = visa_named(item)
    }

    if visa is some(at) { used.push(at) }
    expect halt_in_visit(world, person, visit, visa, used) is none
  }

  expect named.is_empty()
}

fn missing_rules(world: World) -> List<Text> {
  var names = Map<Text, List<Text>>()
  for person in world.people {
    for (first, last) in visits(person) {
      entry = person.legs[first]
      if person.legs[last].is_earlier or law_for(world, person, entry) is not none { continue }
      scope = "N{person.papers[entry.passport].nationality} passports in {area_name(entry.area())}"
      names.get_or_insert(scope, []).push_unique(person.name)
    }
  }

  names.map((scope, needy) => "{scope}: {needy.join("; ")}")
}

fn uncounted_places(world: World) -> List<Text> {
  legs = world.people.flat_map(person => person.legs)
  var places = List<Text>()
  for leg in legs.sorted_by(leg => (world.rows[leg.row].sort_key, leg.row)) {
    has_law = world.laws.has((0, leg.area())) or world.laws.has((1, leg.area()))
    if leg.is_earlier and not has_law { places.push_unique(place_of(leg)) }
  }

  places
}

// Takes the next block, unless it should have no lines, and returns what's under its title.
fn take_section(edit blocks: Deque<List<Text>>, title: Str, size: Int) -> List<Text> {
  if size == 0 { return [] }
  lines = blocks.pop_front() else []
  expect lines.first() == "{title}:" and lines.size == size + 1
  copy lines[1..]
}

// Returns the check that stopped each player who has an itinerary, or none if they were cleared.
fn compare_with_model(world: World) -> List<Check?> {
  written = write(tour_from(texts_of(world)))
  var blocks = Deque<List<Text>>(), verdicts = List<Check?>()
  for block in written.text.split_text("\n\n") {
    blocks.push_back(block.lines().map(line => copy line.trim()))
  }

  var cleared = List<Person>(), absent = Map<Gig, List<Text>>()
  for player, person in world.people {
    if person.legs.all(leg => leg.is_earlier) {
      expect blocks.pop_front() == ["{person.name}: NOT CHECKED, with no stay in itinerary.csv"]
      continue
    }

    found = furthest(world, person, visits(person), [])
    verdicts.push(found?.check)
    if found is some(halt) {
      check_problem(world, player, halt, blocks.pop_front() else [])
      for gig in gigs_at_risk(world, player, halt) {
        absent.get_or_insert(gig, []).push(person.name)
      }
    } else {
      cleared.push(person)
    }
  }

  missing = missing_rules(world)
  expect take_section(edit blocks, "Missing rules", missing.size) == missing

  at_risk = world.gigs
    .sorted_by(gig => gig.day)
    .filter_map(gig => "{gig_line(gig)}: {(try absent.get(gig)).join("; ")}")
  expect take_section(edit blocks, "Concerts at risk", at_risk.size) == at_risk

  for at, line in take_section(edit blocks, "Cleared", cleared.size) {
    check_cleared(world, cleared[at], line)
  }

  uncounted = uncounted_places(world)
  expect take_section(edit blocks, "Earlier stays that no rule counts", uncounted.size) == uncounted

  unknown = verdicts.count(check => check == :no_rule)
  totals = "{world.people.size.with_noun("player", "players")}: {cleared.size} cleared, "
    + "{verdicts.size - cleared.size - unknown} with a problem, {unknown} unknown, "
    + "{world.people.size - verdicts.size} not checked."
  expect blocks.pop_front() == [totals] and blocks.is_empty()
  expect written.is_all_clear == (cleared.size == world.people.size)
  verdicts
}

test "the report agrees with the model" (seed: u64) { _ = compare_with_model(random_world(seed)) }

test "the made-up tours often reach each verdict" {
  set_time_limit(120s)
  checks = List.filled_by(3000, seed => compare_with_model(random_world(u64(seed)))).flatten()
  expect checks.count(check => check is none) >= 100
  for verdict in Check.all { expect checks.count(check => check == verdict) >= 100 }
}

test "the report agrees with the model when trips compete for visas" {
  set_time_limit(120s)
  var competing = 0
  for seed in 0..3000 {
    world = short_of_visas(u64(seed))
    _ = compare_with_model(world)
    competing += Int(write(tour_from(texts_of(world))).text.contains(" takes an entry of "))
  }

  expect competing >= 100
}

test "the report agrees with the model when many rules are missing" {
  var several = 0
  for seed in 0..640 {
    var world = random_world(u64(seed))
    world.laws.retain(((nationality, area), _) => ((seed >> (area * 2 + nationality)) & 1) == 0)
    _ = compare_with_model(world)
    several += Int(uncounted_places(world).size > 1)
  }

  expect several >= 30
}

// The same tour, with nothing under "replaces" and every passport named on its row.
fn named_by_hand(take world: World) -> World {
  for edit person in world.people {
    for edit paper in person.papers { paper.replaces = none }
    for edit leg in person.legs { leg.is_named = true }
  }

  world
}

test "with renewals, the report agrees with the model, and with naming each passport by hand" {
  set_time_limit(120s)
  var checks = List<Check?>(), renewed_in_visit = 0
  for seed in 0..2000 {
    world = random_world(u64(seed), with_renewals: true)
    checks += compare_with_model(world)
    expect write(tour_from(texts_of(world))) == write(tour_from(texts_of(named_by_hand(world))))
    renewed_in_visit += Int(has_step(world, is_renewed_in_visit))
  }

  expect checks.count(check => check is none) >= 100
  for verdict in Check.all { expect checks.count(check => check == verdict) >= 10 }
  expect renewed_in_visit >= 50
}

fn is_renewed_in_visit(from: Leg, to: Leg) -> Bool {
  is_one_visit = from.area() == to.area() and from.depart == to.arrive
  is_one_visit and not from.is_named and not to.is_named and from.passport != to.passport
}

test "a blank column of renewals is the same as none" (seed: u64) {
  var texts = texts_of(random_world(seed))
  with_column = write(tour_from(texts), with_breaks: true)
  texts["passports.csv"] = texts["passports.csv"].replace(",replaces", "").replace(",\n", "\n")
  expect write(tour_from(texts), with_breaks: true) == with_column
}

// Whether anyone has a leg, and one straight after it, that pass the test.
fn has_step(world: World, passes: fn(Leg, Leg) -> Bool) -> Bool {
  for person in world.people {
    for at in 1..person.legs.size {
      if passes(person.legs[at - 1], person.legs[at]) { return true }
    }
  }

  false
}

fn spends_unnamed_visa(world: World, person: Person) -> Bool {
  person.legs.any(leg => leg.visa is not none and world.rows[leg.row].visa_cell is :blank)
}

test "the made-up tours often have each awkward kind of row" {
  drawn = List.filled_by(500, seed => random_world(u64(seed)))
  expect drawn.count(world => has_step(world, (from, to) => to.arrive < from.depart)) >= 50
  expect drawn.count(world => has_step(world, (from, to) => to.arrive < from.arrive)) >= 50
  expect drawn.count(world => has_step(world, (from, to) => to.depart < from.depart)) >= 50
  expect drawn.count(world => world.people.any(person => spends_unnamed_visa(world, person))) >= 50
  expect drawn.count(world => texts_of(world)["itinerary.csv"].contains("everyone except")) >= 50
  expect drawn.count(world => not world.rows.map(row => row.sort_key).is_sorted()) >= 50
}
