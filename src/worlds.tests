// Makes up tours, and writes them out as the manager's files. Dates are day numbers, and countries,
// areas, nationalities and a person's documents are known by their positions.
import random { Rng }
import time
import ./helpers { day }

pub data Paper { nationality: Int, issued: Int, expires: Int, replaces: Int? = none }
pub data Permit { passport: Int, area: Int, from: Int, until: Int, entries: Int? }

// Each of `limits` is the most days, and the window.
pub data Law {
  needs_visa: Bool,
  per_visit: Int?,
  limits: List<(Int, Int)>,
  after_entry: Int?,
  after_exit: Int?,
  max_years: Int?,
}

// `row` is a position in the world's rows.
pub data Leg {
  row: Int,
  country: Int,
  arrive: Int,
  depart: Int,
  is_earlier: Bool,
  is_marked: Bool,
  passport: Int = 0,
  is_named: Bool = false,  // Whether the row names the passport.
  visa: Int? = none,
}

// The legs are in the order in which they're traveled.
pub data Person { name: Text, papers: List<Paper>, permits: List<Permit>, legs: List<Leg> = [] }

// What a line of earlier.csv or itinerary.csv has that its legs don't say. Each file's lines are in
// order of `sort_key`.
pub data Row { is_earlier: Bool, players_cell: Text, visa_cell: VisaCell, sort_key: Int = 0 }

pub type VisaCell = blank | no_visa | named(Int)

pub data Gig { name: Text, day: Int, country: Int, players: List<Int>, players_cell: Text }

// A law's key is the nationality and the area.
pub data World {
  laws: Map<(Int, Int), Law>,
  people: List<Person>,
  rows: List<Row> = [],
  gigs: List<Gig> = [],
}

// Countries 0 and 1 make up area 0, country 2 is all of area 1, and country 3 is in no shared area.
pub fn Leg.area(self) -> Int { max(@country - 1, 0) }

pub fn area_name(area: Int) -> Text {
  if area == 2 { "C3" } else { "A{area}" }
}

pub fn date(number: Int) -> time.Date { time.Date.from_day_number(number) }

pub fn Permit.opens(self, leg: Leg) -> Bool {
  @passport == leg.passport and @area == leg.area() and @from <= leg.arrive <= @until
}

pub fn random_world(seed: u64, with_renewals: Bool = false) -> World {
  var rng = random.new(seed), laws = Map<(Int, Int), Law>()
  for nationality in 0..2 {
    for area in 0..3 {
      if rng.below(20) > 0 { laws[(nationality, area)] = random_law(edit rng) }
    }
  }

  // The tour may meet the end of any month, including the February of a leap year.
  start = day("2027-01-01") + rng.below(730)
  names = ["Ann", "Bo Chan", "Cy", "Di"][..rng.between(1, 4)]
  var world = World { laws, people: names.map(name => random_person(name, start, edit rng)) }
  if with_renewals {
    for edit person in world.people { person.renew(start, edit rng) }
  }

  earlier_count = rng.below(5)
  for at in 0..earlier_count + rng.between(1, 8) {
    world.add_row(start, is_earlier: at < earlier_count, edit rng)
  }

  world.scramble_rows()
  rng.shuffle(edit world.gigs)
  world
}

// A tour on which only a visa can stop anyone, and each passport has a few single entries to spend.
pub fn short_of_visas(seed: u64) -> World {
  var world = random_world(seed), rng = random.new(seed)
  for _, edit law in world.laws {
    law = Law {
      needs_visa: true,
      per_visit: none,
      limits: [],
      after_entry: none,
      after_exit: none,
      max_years: none,
    }
  }

  for edit person in world.people {
    // The new visas begin too late to have been used by an earlier stay.
    first = person.legs.first_where(leg => not leg.is_earlier)?.arrive else continue
    earlier_arrivals = person.legs.filter(leg => leg.is_earlier).map(leg => leg.arrive)
    from = max(first, (earlier_arrivals.max() else 0) + 1)
    for passport, edit paper in person.papers {
      (paper.issued, paper.expires) = (from - 999, from + 999)
      for area in [0, 0, 1, 1, 2, 2] {
        person.permits.push(Permit {
          passport,
          area,
          from,
          until: from + rng.below(30),
          entries: 1,
        })
      }
    }
  }

  world
}

fn sometimes(edit rng: Rng, one_in: Int, low: Int, high: Int) -> Int? {
  if rng.below(one_in) == 0 { rng.between(low, high) } else { none }
}

fn random_law(edit rng: Rng) -> Law {
  limits = List.filled_by(rng.below(4), _ => {
    most = rng.between(3, 17)
    (most, most + rng.below(20))
  })

  Law {
    needs_visa: rng.below(2) == 0,
    per_visit: sometimes(edit rng, 2, 0, 22),
    limits,
    after_entry: sometimes(edit rng, 2, 0, 2),
    after_exit: sometimes(edit rng, 2, 0, 2),
    max_years: sometimes(edit rng, 2, 1, 2),
  }
}

fn random_person(name: Str, start: Int, edit rng: Rng) -> Person {
  // A passport may be issued, turn one year old or expire while the tour is on.
  papers = List.filled_by(rng.between(1, 2), _ => {
    issued = start - (rng.choice([0, 365, 365, 100, 100, 100, 100, 100]) else 0) + rng.below(25)
    expires = max(issued, start + rng.below(if rng.below(3) == 0 { 90 } else { 400 }))
    Paper { nationality: rng.below(2), issued, expires }
  })

  permits = List.filled_by(rng.below(9), _ => {
    from = start + max(rng.below(50) - 35, 0)
    Permit {
      passport: random_passport(papers.size, edit rng),
      area: max(rng.below(5) - 2, 0),
      from,
      until: from + rng.below(60),
      entries: if rng.below(5) == 0 { none } else { rng.choice([0, 1, 1, 1, 1, 2, 2, 2]) },
    }
  })

  Person { name, papers, permits }
}

fn random_passport(count: Int, edit rng: Rng) -> Int { min(rng.below(4) / 3, count - 1) }

// The first passport is renewed up to three times while the tour is on. Someone who has a second
// usually loses it. The passports end up in any order, and the visas in any of them.
fn Person.renew(edit self, start: Int, edit rng: Rng) {
  var chain: List<Paper> = [@papers[0]]
  for at in 0..rng.below(4) {
    issued = max(chain[at].issued, start - 3) + rng.between(1, 9)
    chain.push(Paper { ..chain[0], issued, expires: issued + rng.below(200) })
  }

  @papers = if rng.below(3) == 0 { chain + @papers[1..] } else { chain }
  rng.shuffle(edit @papers)
  positions = chain.map(paper => @papers.find(paper) else panic("it was only shuffled"))
  for at in 1..chain.size { @papers[positions[at]].replaces = positions[at - 1] }
  for edit permit in @permits { permit.passport = rng.below(@papers.size) }
}

// Follows the renewals from the oldest passport. Returns none if they aren't all one chain.
pub fn Person.passport_by_date(self, arrive: Int) -> Int? {
  var chain: List<Int> = [try @papers.find_where(paper => paper.replaces is none)]
  while @papers.find_where(paper => paper.replaces == chain.last()) is some(next) {
    chain.push(next)
  }

  if chain.size < @papers.size { return none }
  chain.last_where(at => @papers[at].issued <= arrive) else chain[0]
}

// The same tour, with nothing under "replaces" and every passport named on its row.
pub fn World.named_by_hand(self) -> World {
  var world = copy self
  for edit person in world.people {
    for edit paper in person.papers { paper.replaces = none }
    for edit leg in person.legs { leg.is_named = true }
  }

  world
}

// A row follows on from one person's last leg, and has most of the people that it would suit.
fn World.add_row(edit self, start: Int, is_earlier: Bool, edit rng: Rng) {
  leader = rng.below(@people.size)
  gap = rng.choice([-1, -1, 0, 0, 0, 0, 0, 1, 2, 4, 7]) else 0
  arrive = (@people[leader].legs.last()?.depart else start) + gap
  depart = arrive + (rng.choice([0, 0, 1, 2, 3, 4, 5]) else 0)
  country = max(rng.below(5) - 1, 0)
  is_marked = gap < 0 or rng.below(8) == 0
  leg = Leg { row: @rows.size, country, arrive, depart, is_earlier, is_marked }
  var going = List<Int>()
  for at, edit person in @people {
    if (at != leader and rng.below(4) == 0) or not person.has_room_for(leg) { continue }
    var own = Leg { ..leg, passport: random_passport(person.papers.size, edit rng) }
    if person.passport_by_date(arrive) is some(passport) and rng.below(3) > 0 {
      own.passport = passport
    } else {
      own.is_named = true
    }

    person.legs.push(own)
    going.push(at)
  }

  if going.is_empty() { return }
  var row = Row { is_earlier, players_cell: @players_cell(going, edit rng), visa_cell: :blank }
  if is_earlier {
    row.visa_cell = @record_visas(going, edit rng)
  } else {
    @add_gigs(leg, going, edit rng)
  }

  @rows.push(row)
}

// Rows have to keep their order if they have the same dates, or are around the same marked flight.
// So they're sorted by a hash of their dates, which is the same for all such rows.
fn World.scramble_rows(edit self) {
  legs = @people.flat_map(person => person.legs)
  landings = Set.of(legs.filter(leg => leg.is_marked).map(leg => leg.arrive))
  for leg in legs {
    var first = leg.arrive
    while landings.has(first - 1) { first -= 1 }
    last = if landings.has(first) { first } else { leg.depart }
    @rows[leg.row].sort_key = hash_of_dates(first, last)
  }
}

// Any numbers would do that send nearby dates far apart. These are primes, and each weight is large
// enough to wrap around within three days.
fn hash_of_dates(first: Int, last: Int) -> Int {
  (first_weight, last_weight, key_count) = (37, 59, 101)
  (first * first_weight + last * last_weight) % key_count
}

// Whether NOTES.md lets this leg come next.
pub fn Person.has_room_for(self, leg: Leg) -> Bool {
  last = @legs.last() else return true
  if last.area() == leg.area() and leg.arrive == last.depart + 1 { return false }
  (leg.is_marked or leg.arrive >= last.depart) and @legs.all(other => {
    leg.arrive >= other.depart or (leg.arrive == other.depart - 1 and other.area() != leg.area())
  })
}

fn World.players_cell(self, players: [Int], edit rng: Rng) -> Text {
  var named = List<Text>(), others = List<Text>()
  for at, person in @people {
    name = if rng.below(4) == 0 { person.name.upper_ascii() } else { person.name }
    if players.has(at) { named.push(name) } else { others.push(name) }
  }

  rng.shuffle(edit named)
  if rng.below(2) == 0 { return named.join("; ") }
  if others.is_empty() { "everyone" } else { "everyone except {others.join("; ")}" }
}

// Gives each player's latest leg its visa, and returns the cell that says so: a name that all of
// them have, a blank if none of them has a choice, even in a replaced passport, or else "none".
// Nobody changes visas in the middle of a visit.
fn World.record_visas(edit self, going: [Int], edit rng: Rng) -> VisaCell {
  valid = going.map(at => @people[at].visas_for_latest_leg())
  named = rng.choice(valid[0].filter(visa => valid.all(own => own.has(visa))))
  is_blank = valid.all(own => own.size <= 1)
    and rng.below(3) > 0
    and going.all(at => @people[at].may_go_on(@people[at].visas_for_latest_leg().first()))
    and going.all(at => @people[at].replaced_visa(@people[at].legs.size - 1) is none)
  is_named = rng.below(4) > 0 and going.all(at => @people[at].may_go_on(named))
  visa: Int? = if is_named { named } else { none }
  for i, at in going {
    edit legs = @people[at].legs
    legs[legs.size - 1].visa = if is_blank { valid[i].first() } else { visa }
  }

  if is_blank { :blank } else if visa is some(at) { :named(at) } else { :no_visa }
}

// Whether NOTES.md lets the latest leg have this visa.
fn Person.may_go_on(self, visa: Int?) -> Bool {
  entry = @entry_of(@legs.size - 1)
  visa is none or entry == @legs.size - 1 or @legs[entry].visa == visa
}

// Returns the leg that began this one's visit.
pub fn Person.entry_of(self, at: Int) -> Int {
  var entry = at
  while entry > 0
      and @legs[entry - 1].area() == @legs[entry].area()
      and @legs[entry - 1].depart == @legs[entry].arrive {
    entry -= 1
  }

  entry
}

// Returns the visa in a replaced passport that NOTES.md refuses an earlier leg for, if its row
// leaves "visa" blank.
pub fn Person.replaced_visa(self, at: Int) -> Int? {
  leg = @legs[at]
  if leg.is_named or @entry_of(at) != at { return none }
  var older = List<Int>()
  while @papers[older.last() else leg.passport].replaces is some(passport) { older.push(passport) }
  try @permits.find_where(permit => {
    permit.entries is not none and older.any(passport => permit.opens(Leg { ..leg, passport }))
  })
}

fn Person.visas_for_latest_leg(self) -> List<Int> {
  var valid = List<Int>()
  for at, permit in @permits {
    if permit.opens(@legs[@legs.size - 1]) { valid.push(at) }
  }

  valid
}

// There's a concert on each day of each planned row, and a few people sit each one out.
fn World.add_gigs(edit self, leg: Leg, going: [Int], edit rng: Rng) {
  for today in leg.arrive..=leg.depart {
    players = going.filter(at => at == going[0] or rng.below(5) > 0)
    players_cell = @players_cell(players, edit rng)
    name = "Gig {@gigs.size}"
    @gigs.push(Gig { name, day: today, country: leg.country, players, players_cell })
  }
}

// Says where a leg was written, as in "earlier.csv:2".
pub fn World.source(self, leg: Leg) -> Text {
  own = @rows[leg.row]
  var line = 2
  for at, row in @rows {
    if row.is_earlier == own.is_earlier and (row.sort_key, at) < (own.sort_key, leg.row) {
      line += 1
    }
  }

  "{if own.is_earlier { "earlier" } else { "itinerary" }}.csv:{line}"
}

fn cell(number: Int?) -> Text {
  if number is some(value) { "{value}" } else { "" }
}

fn World.row_text(self, at: Int) -> Text {
  var legs = List<Leg>(), numbers = List<Text>()
  for owner, person in @people {
    own = person.legs.first_where(leg => leg.row == at) else continue
    legs.push(own)
    if own.is_named { numbers.push("P{owner}{own.passport}") }
  }

  (row, leg) = (@rows[at], legs[0])
  text = "{row.players_cell},C{leg.country},{date(leg.arrive)},{date(leg.depart)},"
    + "{if leg.is_marked { "yes" } else { "" }},{numbers.join("; ")},Trip {at}"
  if not row.is_earlier { return text }
  match row.visa_cell {
    :blank => "{text},"
    :no_visa => "{text},none"
    :named(visa) => "{text},V{visa}"
  }
}

// Returns the text of each file, by its name.
pub fn World.texts(self) -> Map<Text, Text> {
  var texts = Map<Text, Text>()
  texts["countries.csv"] = "country,area\nC0,A0\nC1,A0\nC2,A1\nC3,\n"

  // An earlier stay is refused in an area that only one row names.
  if not @laws.has((0, 1)) and not @laws.has((1, 1)) { texts["countries.csv"] += "C4,A1\n" }

  texts["rules.csv"] = "nationality,destination,visa,days_per_visit,limits,months_after_entry,"
    + "months_after_exit,max_passport_years\n"
  texts["passports.csv"] = "player,passport,nationality,issued,expires,replaces\n"
  texts["visas.csv"] = "visa,passport,destination,from,until,entries\n"
  texts["earlier.csv"] = "players,country,arrive,depart,date_line,passports,trip,visa\n"
  texts["itinerary.csv"] = "players,country,arrive,depart,date_line,passports,trip\n"
  texts["concerts.csv"] = "concert,date,country,players\n"

  for (nationality, area), law in @laws {
    visa = if law.needs_visa { "yes" } else { "no" }
    limits = law.limits.map(((most, window)) => "{most} in {window}").join("; ")
    texts["rules.csv"] += "N{nationality},{area_name(area)},{visa},{cell(law.per_visit)},{limits},"
      + "{cell(law.after_entry)},{cell(law.after_exit)},{cell(law.max_years)}\n"
  }

  for owner, person in @people {
    for at, paper in person.papers {
      replaces = if paper.replaces is some(other) { "p{owner}{other}" } else { "" }
      texts["passports.csv"] += "{person.name},P{owner}{at},N{paper.nationality},"
        + "{date(paper.issued)},{date(paper.expires)},{replaces}\n"
    }

    for at, permit in person.permits {
      entries = if permit.entries is some(count) { "{count}" } else { "multiple" }
      texts["visas.csv"] += "V{at},P{owner}{permit.passport},{area_name(permit.area)},"
        + "{date(permit.from)},{date(permit.until)},{entries}\n"
    }
  }

  for at in List.filled_by(@rows.size, at => at).sorted_by(at => @rows[at].sort_key) {
    texts[if @rows[at].is_earlier { "earlier.csv" } else { "itinerary.csv" }] += "{@row_text(at)}\n"
  }

  for gig in @gigs {
    texts["concerts.csv"] += "{gig.name},{date(gig.day)},C{gig.country},{gig.players_cell}\n"
  }

  texts
}
