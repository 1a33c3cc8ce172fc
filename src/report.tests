// Compares the report on made-up tours with a slow model, which shares no code with the checker.
// The model walks the journey a day at a time, and tries every choice of visa.
import random
import time
import ./load

// Countries 0 and 1 make up area 0, and country 2 is area 1. Days count from 1 January 2027.
// The player has passports 0 and 1, whose nationalities have the same numbers.
data Leg { country: Int, arrive: Int, depart: Int, passport: Int, is_earlier: Bool, visa: Int? }
data Permit { passport: Int, area: Int, from: Int, until: Int, entries: Int? }
data Law { needs_visa: Bool, per_visit: Int, most: Int, window: Int, months: Int }

data World {
  legs: List<Leg>,
  permits: List<Permit>,
  laws: Map<(Int, Int), Law>,
  expiries: List<Int>,
}

// `check` is a position in `wording`, which is the order in which a day is checked.
data Halt { leg: Int, day: Int, check: Int }

const wording: List<Text> = ["No rule", "Passport P", "isa", "of a visit", "out of the last"]

fn area_of(leg: Leg) -> Int { leg.country / 2 }

fn date(day: Int) -> time.Date {
  time.Date.of(2027, 1, 1)?.plus_days(day) else panic("it's near 2027")
}

fn random_world(seed: u64) -> World {
  var rng = random.new(seed)
  permits = List.filled_by(rng.below(7), _ => {
    from = max(rng.below(40) - 25, 0)
    entries: Int? = if rng.below(5) == 0 { none } else { 1 + rng.below(2) }
    Permit {
      passport: rng.below(4) / 3,
      area: rng.below(3) / 2,
      from,
      until: from + rng.below(60),
      entries,
    }
  })

  var laws = Map<(Int, Int), Law>()
  for key in [(0, 0), (0, 1), (1, 0), (1, 1)] {
    most = 4 + rng.below(14)
    law = Law {
      needs_visa: rng.below(2) == 0,
      per_visit: 3 + rng.below(20),
      most,
      window: most + rng.below(20),
      months: rng.below(2),
    }

    if rng.below(15) > 0 { laws[key] = law }
  }

  var legs = List<Leg>(), today = 0
  earlier_count = rng.below(4)
  for at in 0..earlier_count + 1 + rng.below(6) {
    arrive = today + if rng.below(3) == 0 { 2 + rng.below(6) } else { 0 }
    today = arrive + rng.below(6)
    var leg = Leg {
      country: rng.below(3),
      arrive,
      depart: today,
      passport: rng.below(4) / 3,
      is_earlier: at < earlier_count,
      visa: none,
    }

    if leg.is_earlier {
      leg.visa = permits.find_where(permit => opens(permit, leg) and rng.below(3) > 0)
    }

    legs.push(leg)
  }

  World { legs, permits, laws, expiries: List.filled_by(2, _ => 10 + rng.below(250)) }
}

fn opens(permit: Permit, leg: Leg) -> Bool {
  permit.passport == leg.passport
    and permit.area == area_of(leg)
    and permit.from <= leg.arrive <= permit.until
}

// There's a concert on each day of each planned leg.
fn World.files(self) -> load.Files {
  var files = load.Files {
    countries: "country,area\nC0,A0\nC1,A0\nC2,A1\n",
    rules: "nationality,destination,visa,days_per_visit,limits,months_after_exit\n",
    passports: "player,passport,nationality,issued,expires\n",
    visas: "visa,passport,destination,from,until,entries\n",
    earlier: "players,country,arrive,depart,passports,visa\n",
    itinerary: "players,country,arrive,depart,passports\n",
    concerts: "concert,date,country,players\n",
  }

  for (nationality, area), law in @laws {
    visa = if law.needs_visa { "yes" } else { "no" }
    files.rules += "N{nationality},A{area},{visa},{law.per_visit},{law.most} in {law.window},{law.months}\n"
  }

  for at, expiry in @expiries {
    files.passports += "Ann,P{at},N{at},2020-01-01,{date(expiry)}\n"
  }

  for at, permit in @permits {
    entries = if permit.entries is some(count) { "{count}" } else { "multiple" }
    files.visas += "V{at},P{permit.passport},A{permit.area},{date(permit.from)},{date(permit.until)},{entries}\n"
  }

  for leg in @legs {
    row = "Ann,C{leg.country},{date(leg.arrive)},{date(leg.depart)},P{leg.passport}"
    if leg.is_earlier {
      files.earlier += if leg.visa is some(at) { "{row},V{at}\n" } else { "{row},none\n" }
      continue
    }

    files.itinerary += "{row}\n"
    for day in leg.arrive..=leg.depart { files.concerts += "Gig,{date(day)},C{leg.country},Ann\n" }
  }

  files
}

// Returns the furthest that the player can get from leg `first`, which enters an area, or none if
// they can finish. `used` has a visa for each entry so far.
fn World.furthest(self, first: Int, used: [Int]) -> Halt? {
  if first == @legs.size { return none }
  entry = @legs[first]
  var last = first
  while @legs.get(last + 1) is some(next)
      and area_of(next) == area_of(entry)
      and next.arrive == @legs[last].depart {
    last += 1
  }

  var choices: List<Int?> = [entry.visa], halts = List<Halt>()
  for at, permit in @permits {
    if not entry.is_earlier and opens(permit, entry) { choices.push(at) }
  }

  for choice in choices {
    var now_used = copy used
    if choice is some(at) { now_used.push(at) }
    halts.push(
      try (@halt_in_visit(first, last, choice, now_used) else @furthest(last + 1, now_used))
    )
  }

  try halts.max_by(halt => (halt.leg, halt.day, halt.check))
}

fn World.halt_in_visit(self, first: Int, last: Int, visa: Int?, used: [Int]) -> Halt? {
  entry = @legs[first]
  for leg in first..=last {
    if @legs[leg].is_earlier { continue }
    for day in @legs[leg].arrive..=@legs[leg].depart {
      law = @laws.get((entry.passport, area_of(entry))) else return Halt { leg, day, check: 0 }
      needed = date(@legs[last].depart).plus_months(law.months) else panic("it's near 2027")
      if date(@expiries[entry.passport]) < needed { return Halt { leg, day, check: 1 } }

      has_visa = visa is some(at)
        and day <= @permits[at].until
        and used.count(other => other == at) <= (@permits[at].entries else used.size)
      if law.needs_visa and not has_visa { return Halt { leg, day, check: 2 } }
      if day - entry.arrive >= law.per_visit { return Halt { leg, day, check: 3 } }
      if @days_in(area_of(entry), day, law.window) > law.most { return Halt { leg, day, check: 4 } }
    }
  }

  none
}

fn World.days_in(self, area: Int, today: Int, window: Int) -> Int {
  var seen = Set<Int>()
  for leg in @legs {
    for day in leg.arrive..=leg.depart {
      if area_of(leg) == area and today - window < day <= today { _ = seen.add(day) }
    }
  }

  seen.size
}

// Returns the check that stopped the player, or none if they were cleared.
fn compare_with_model(world: World) -> Int? {
  written = write(load.read_tour(world.files()))
  expected = world.furthest(0, [])
  expect written.is_all_clear == (expected is none)
  halt = try expected

  lines = written.text.lines()
  label = if halt.check == 0 { "UNKNOWN" } else { "PROBLEM" }
  expect lines[0].starts_with(
    "Ann: {label} on {date(halt.day)} in C{world.legs[halt.leg].country} "
  )
  expect lines[1].contains(wording[halt.check])

  // The days that the trips add have to come to the count in the sentence.
  if halt.check >= 3 {
    added = lines.filter_map(line => (try line.cut_text("adds ").1).cut(' ').0.to_int()).sum()
    expect lines[1].contains(if halt.check == 3 { "is day {added} " } else { "makes {added} " })
  }

  var at_risk = Set<Text>()
  for at, leg in world.legs {
    for day in leg.arrive..=leg.depart {
      if at >= halt.leg and day >= halt.day {
        _ = at_risk.add("  {date(day)}  Gig (C{leg.country}): Ann")
      }
    }
  }

  expect Set.of(lines.filter(line => line.ends_with("): Ann")).map(line => copy line)) == at_risk
  halt.check
}

test "the report agrees with the model" (seed: u64) { _ = compare_with_model(random_world(seed)) }

test "the made-up tours often reach each verdict" {
  checks = List.filled_by(3000, seed => compare_with_model(random_world(u64(seed))))
  for verdict in [none, 0, 1, 2, 3, 4] { expect checks.count(check => check == verdict) >= 100 }
}
