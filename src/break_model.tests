// Compares the report's breaks with a slow model, which lists every break, sorts them, and takes
// the first that works. Each is then written into the files, where it has to clear the player.
import random
import ./helpers { tour_from }
import ./model { furthest, has_room_for, passport_by_date, visits }
import ./random_worlds { random_world, short_of_visas }
import ./report
import ./world_files { source_of, texts_of }
import ./worlds { Gig, Leg, Person, World, date, gig_line }

// `leave` and `join` are each a leg and a day.
data Option {
  first: Int,
  size: Int,
  leave: (Leg, Int)?,
  join: (Leg, Int)?,
  remaining: List<Leg>,  // These are just the planned ones.
  missed: List<Gig>,
}

fn gigs_of(world: World, player: Int) -> List<Gig> {
  world.gigs.sorted_by(gig => gig.day).filter(gig => gig.players.has(player))
}

// Joins days into legs again. One that names no passport is on the one for its new arrival.
fn legs_of(person: Person, days: [(Leg, Int)]) -> List<Leg> {
  var legs = List<Leg>()
  for (leg, day) in days {
    if legs.last() is some(last) and last.row == leg.row {
      legs[legs.size - 1].depart = day
    } else {
      passport = if leg.is_named {
        leg.passport
      } else {
        passport_by_date(person, day) else panic("only a chain goes unnamed")
      }

      legs.push(Leg { ..leg, arrive: day, depart: day, passport })
    }
  }

  legs
}

fn all_options(person: Person, gigs: [Gig]) -> List<Option> {
  var days = List<(Leg, Int)>(), options = List<Option>()
  for leg in person.legs.filter(leg => not leg.is_earlier) {
    for day in leg.arrive..=leg.depart { days.push((leg, day)) }
  }

  for size in 1..days.size {
    for first in 0..=days.size - size {
      (before, after) = (days[..first], days[first + size..])
      remaining = legs_of(person, before) + legs_of(person, after)
      missed = gigs.filter(gig => {
        not remaining.any(leg => leg.country == gig.country and leg.arrive <= gig.day <= leg.depart)
      })

      options.push(Option {
        first,
        size,
        leave: before.last(),
        join: after.first(),
        remaining,
        missed,
      })
    }
  }

  options
}

fn Option.is_in_middle(self) -> Bool { @leave is not none and @join is not none }

fn Option.works(self, world: World, person: Person) -> Bool {
  var changed = Person { ..person, legs: person.legs.filter(leg => leg.is_earlier) }
  for leg in @remaining {
    if not has_room_for(changed, leg) { return false }
    changed.legs.push(leg)
  }

  furthest(world, changed, visits(changed), []) is none
}

fn best_option(world: World, player: Int) -> Option? {
  person = world.people[player]
  options = all_options(person, gigs_of(world, player))
    .sorted_by(option => (option.missed.size, option.is_in_middle(), option.size, -option.first))
  try options.first_where(option => option.works(world, person))
}

// Writes the break into the files, with nobody else on the tour. Returns the visas that the player
// is then cleared on.
fn write_back(world: World, player: Int, option: Option) -> List<Text> {
  name = world.people[player].name
  var texts = texts_of(world)
  texts["itinerary.csv"] = "players,country,arrive,depart,date_line,passports\n"
  for leg in option.remaining {
    named = if leg.is_named { "P{player}{leg.passport}" } else { "" }
    texts["itinerary.csv"] += "{name},C{leg.country},{date(leg.arrive)},{date(leg.depart)},"
      + "{if leg.is_marked { "yes" } else { "no" }},{named}\n"
  }

  texts["concerts.csv"] = "concert,date,country,players\n"
  for gig in gigs_of(world, player).filter(gig => not option.missed.has(gig)) {
    texts["concerts.csv"] += "{gig.name},{date(gig.day)},C{gig.country},{name}\n"
  }

  text = report.write(tour_from(texts)).text
  (_, some(cleared)) = text.cut_text("Cleared:\n  {name}") else panic("not cleared: {text}")
  (_, some(visas)) = cleared.cut('\n').0.cut_text(", using ") else return []
  visas.split_text(", ").map(visa => copy visa)
}

fn break_text(world: World, player: Int, option: Option) -> Text {
  var text = "\n  Best break:"
  for (verb, kept) in [("Leave", option.leave), ("Join in", option.join)] {
    (leg, day) = kept else continue
    text += "\n    {verb} C{leg.country} on {date(day)} ({source_of(world, leg)})"
  }

  for visa in write_back(world, player, option) { text += "\n    Use {visa}" }
  for gig in option.missed { text += "\n    Miss {gig_line(gig)}" }
  text
}

// Expects the report without breaks, with just the model's additions. Returns each stopped player's
// best break.
fn compare_with_model(world: World) -> List<Option?> {
  plan = tour_from(texts_of(world))
  plain = report.write(plan)
  var blocks = plain.text.split_text("\n\n").map(block => copy block)
  var found = List<Option?>(), absent = Map<Gig, List<Text>>()
  for player, person in world.people {
    if furthest(world, person, visits(person), []) is none { continue }
    edit block = blocks.first_where(block => block.starts_with("{person.name}: "))
      else panic("a stopped player has a block")
    best = best_option(world, player)
    missed = if best is some(option) {
      block += break_text(world, player, option)
      option.missed
    } else {
      block += "\n  No single break would do."
      world.gigs.filter(gig => block.contains(gig_line(gig)))
    }

    for gig in missed { absent.get_or_insert(gig, []).push(person.name) }
    found.push(best)
  }

  deputies = world.gigs
    .sorted_by(gig => gig.day)
    .filter_map(gig => "\n  {gig_line(gig)}: {(try absent.get(gig)).join("; ")}")
  if not deputies.is_empty() {
    later = blocks.count(block => block.starts_with("Cleared:") or block.starts_with("Earlier "))
    blocks.insert(blocks.size - 1 - later, "Deputies needed:{deputies.join("")}")
  }

  expect report.write(plan, with_breaks: true)
    == report.Report { text: blocks.join("\n\n"), is_all_clear: plain.is_all_clear }
  found
}

// With fewer concerts, more breaks are tied.
fn with_fewer_gigs(take world: World, seed: u64) -> World {
  var rng = random.new(seed)
  one_in = rng.between(1, 4)
  world.gigs.retain(_ => rng.below(one_in) == 0)
  world
}

test "the breaks agree with the model" (seed: u64) {
  _ = compare_with_model(with_fewer_gigs(random_world(seed), seed))
}

test "the made-up tours often have each kind of break" {
  set_time_limit(120s)
  var found = List<Option?>()
  for seed in 0..1500 {
    found += compare_with_model(with_fewer_gigs(random_world(u64(seed)), u64(seed)))
  }

  options = found.filter_map(option => option)
  expect found.size - options.size >= 100
  expect options.count(option => option.leave is none) >= 100
  expect options.count(option => option.join is none) >= 100
  expect options.count(option => option.is_in_middle()) >= 100
  expect options.count(option => option.missed.is_empty()) >= 100
  expect options.count(option => option.is_in_middle() and option.leave?.0 == option.join?.0) >= 10
}

test "the breaks agree with the model when trips compete for visas" {
  set_time_limit(120s)
  var in_middle = 0
  for seed in 0..500 {
    found = compare_with_model(with_fewer_gigs(short_of_visas(u64(seed)), u64(seed)))
    in_middle += found.count(option => option?.is_in_middle() == true)
  }

  expect in_middle >= 30
}

// Whether the player joins a leg so late that it's on another passport.
fn Option.joins_on_renewal(self) -> Bool {
  (planned, _) = @join else return false
  @remaining.any(leg => leg.row == planned.row and leg.passport != planned.passport)
}

test "the breaks agree with the model when passports are renewed" {
  set_time_limit(120s)
  var on_renewal = 0
  for seed in 0..1000 {
    world = random_world(u64(seed), with_renewals: true)
    found = compare_with_model(with_fewer_gigs(world, u64(seed)))
    on_renewal += found.count(option => option?.joins_on_renewal() == true)
  }

  expect on_renewal >= 20
}
