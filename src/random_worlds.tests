// Draws made-up tours whose files have no mistake in them.
import random { Rng }
import ./helpers { day }
import ./model { has_room_for, may_go_on, opens, passport_by_date, replaced_visa }
import ./worlds { Gig, Law, Leg, Paper, Permit, Person, Row, VisaCell, World }

pub fn random_world(seed: u64, with_renewals: Bool = false) -> World {
  var rng = random.new(seed), laws = Map<(Int, Int), Law>()
  for nationality in 0..2 {
    for area in 0..3 {
      if rng.below(20) > 0 { laws[(nationality, area)] = random_law(edit rng) }
    }
  }

  // The tour may meet the end of any month, including the February of a leap year.
  start = day("2027-01-01") + rng.below(730)
  names = ["Ann", "Bo Chan", "Cy", "Di"][..rng.between(1, 4)]
  var world = World { laws, people: names.map(name => random_person(name, start, edit rng)) }
  if with_renewals {
    for edit person in world.people { person.renew(start, edit rng) }
  }

  earlier_count = rng.below(5)
  for at in 0..earlier_count + rng.between(1, 8) {
    world.add_row(start, is_earlier: at < earlier_count, edit rng)
  }

  world.scramble_rows()
  rng.shuffle(edit world.gigs)
  world
}

// A tour on which only a visa can stop anyone, and each passport has a few single entries to spend.
pub fn short_of_visas(seed: u64) -> World {
  var world = random_world(seed), rng = random.new(seed)
  for _, edit law in world.laws {
    law = Law {
      needs_visa: true,
      per_visit: none,
      limits: [],
      after_entry: none,
      after_exit: none,
      max_years: none,
    }
  }

  for edit person in world.people {
    // The new visas begin too late to have been used by an earlier stay.
    first = person.legs.first_where(leg => not leg.is_earlier)?.arrive else continue
    earlier_arrivals = person.legs.filter(leg => leg.is_earlier).map(leg => leg.arrive)
    from = max(first, (earlier_arrivals.max() else 0) + 1)
    for passport, edit paper in person.papers {
      (paper.issued, paper.expires) = (from - 999, from + 999)
      for area in [0, 0, 1, 1, 2, 2] {
        person.permits.push(Permit {
          passport,
          area,
          from,
          until: from + rng.below(30),
          entries: 1,
        })
      }
    }
  }

  world
}

fn sometimes(edit rng: Rng, one_in: Int, low: Int, high: Int) -> Int? {
  if rng.below(one_in) == 0 { rng.between(low, high) } else { none }
}

fn random_law(edit rng: Rng) -> Law {
  limits = List.filled_by(rng.below(4), _ => {
    most = rng.between(3, 17)
    (most, most + rng.below(20))
  })

  Law {
    needs_visa: rng.below(2) == 0,
    per_visit: sometimes(edit rng, 2, 0, 22),
    limits,
    after_entry: sometimes(edit rng, 2, 0, 2),
    after_exit: sometimes(edit rng, 2, 0, 2),
    max_years: sometimes(edit rng, 2, 1, 2),
  }
}

fn random_person(name: Str, start: Int, edit rng: Rng) -> Person {
  // A passport may be issued, turn one year old or expire while the tour is on.
  papers = List.filled_by(rng.between(1, 2), _ => {
    issued = start - (rng.choice([0, 365, 365, 100, 100, 100, 100, 100]) else 0) + rng.below(25)
    expires = max(issued, start + rng.below(if rng.below(3) == 0 { 90 } else { 400 }))
    Paper { nationality: rng.below(2), issued, expires }
  })

  permits = List.filled_by(rng.below(9), _ => {
    from = start + max(rng.below(50) - 35, 0)
    Permit {
      passport: random_passport(papers.size, edit rng),
      area: max(rng.below(5) - 2, 0),
      from,
      until: from + rng.below(60),
      entries: if rng.below(5) == 0 { none } else { rng.choice([0, 1, 1, 1, 1, 2, 2, 2]) },
    }
  })

  Person { name, papers, permits }
}

fn random_passport(count: Int, edit rng: Rng) -> Int { min(rng.below(4) / 3, count - 1) }

// The first passport is renewed up to three times while the tour is on. Someone who has a second
// usually loses it. The passports end up in any order, and the visas in any of them.
fn Person.renew(edit self, start: Int, edit rng: Rng) {
  var chain: List<Paper> = [@papers[0]]
  for at in 0..rng.below(4) {
    issued = max(chain[at].issued, start - 3) + rng.between(1, 9)
    chain.push(Paper { ..chain[0], issued, expires: issued + rng.below(200) })
  }

  @papers = if rng.below(3) == 0 { chain + @papers[1..] } else { chain }
  rng.shuffle(edit @papers)
  positions = chain.map(paper => @papers.find(paper) else panic("it was only shuffled"))
  for at in 1..chain.size { @papers[positions[at]].replaces = positions[at - 1] }
  for edit permit in @permits { permit.passport = rng.below(@papers.size) }
}

// A row follows on from one person's last leg, and has most of the people that it would suit.
fn World.add_row(edit self, start: Int, is_earlier: Bool, edit rng: Rng) {
  leader = rng.below(@people.size)
  gap = rng.choice([-1, -1, 0, 0, 0, 0, 0, 1, 2, 4, 7]) else 0
  arrive = (@people[leader].legs.last()?.depart else start) + gap
  depart = arrive + (rng.choice([0, 0, 1, 2, 3, 4, 5]) else 0)
  country = max(rng.below(5) - 1, 0)
  is_marked = gap < 0 or rng.below(8) == 0
  leg = Leg { row: @rows.size, country, arrive, depart, is_earlier, is_marked }
  var going = List<Int>()
  for at, edit person in @people {
    if (at != leader and rng.below(4) == 0) or not has_room_for(person, leg) { continue }
    var own = Leg { ..leg, passport: random_passport(person.papers.size, edit rng) }
    if passport_by_date(person, arrive) is some(passport) and rng.below(3) > 0 {
      own.passport = passport
    } else {
      own.is_named = true
    }

    person.legs.push(own)
    going.push(at)
  }

  if going.is_empty() { return }
  var row = Row { is_earlier, players_cell: @players_cell(going, edit rng), visa_cell: :blank }
  if is_earlier {
    row.visa_cell = @record_visas(going, edit rng)
  } else {
    @add_gigs(leg, going, edit rng)
  }

  @rows.push(row)
}

// Rows have to keep their order if they have the same dates, or are around the same marked flight.
// So they're sorted by a hash of their dates, which is the same for all such rows.
fn World.scramble_rows(edit self) {
  legs = @people.flat_map(person => person.legs)
  landings = Set.of(legs.filter(leg => leg.is_marked).map(leg => leg.arrive))
  for leg in legs {
    var first = leg.arrive
    while landings.has(first - 1) { first -= 1 }
    last = if landings.has(first) { first } else { leg.depart }
    @rows[leg.row].sort_key = hash_of_dates(first, last)
  }
}

// Any numbers would do that send nearby dates far apart. These are primes, and each weight is large
// enough to wrap around within three days.
fn hash_of_dates(first: Int, last: Int) -> Int {
  (first_weight, last_weight, key_count) = (37, 59, 101)
  (first * first_weight + last * last_weight) % key_count
}

fn World.players_cell(self, players: [Int], edit rng: Rng) -> Text {
  var named = List<Text>(), others = List<Text>()
  for at, person in @people {
    name = if rng.below(4) == 0 { person.name.upper_ascii() } else { person.name }
    if players.has(at) { named.push(name) } else { others.push(name) }
  }

  rng.shuffle(edit named)
  if rng.below(2) == 0 { return named.join("; ") }
  if others.is_empty() { "everyone" } else { "everyone except {others.join("; ")}" }
}

// Gives each player's latest leg its visa, and returns the cell that says so: a name that all of
// them have, a blank if none of them has a choice, even in a replaced passport, or else "none".
// Nobody changes visas in the middle of a visit.
fn World.record_visas(edit self, going: [Int], edit rng: Rng) -> VisaCell {
  valid = going.map(at => @people[at].visas_for_latest_leg())
  named = rng.choice(valid[0].filter(visa => valid.all(own => own.has(visa))))
  is_blank = valid.all(own => own.size <= 1)
    and rng.below(3) > 0
    and going.all(at => may_go_on(@people[at], @people[at].visas_for_latest_leg().first()))
    and going.all(at => replaced_visa(@people[at], @people[at].legs.size - 1) is none)
  is_named = rng.below(4) > 0 and going.all(at => may_go_on(@people[at], named))
  visa: Int? = if is_named { named } else { none }
  for i, at in going {
    edit legs = @people[at].legs
    legs[legs.size - 1].visa = if is_blank { valid[i].first() } else { visa }
  }

  if is_blank { :blank } else if visa is some(at) { :named(at) } else { :no_visa }
}

fn Person.visas_for_latest_leg(self) -> List<Int> {
  var valid = List<Int>()
  for at, permit in @permits {
    if opens(permit, @legs[@legs.size - 1]) { valid.push(at) }
  }

  valid
}

// There's a concert on each day of each planned row, and a few people sit each one out.
fn World.add_gigs(edit self, leg: Leg, going: [Int], edit rng: Rng) {
  for today in leg.arrive..=leg.depart {
    players = going.filter(at => at == going[0] or rng.below(5) > 0)
    players_cell = @players_cell(players, edit rng)
    name = "Gig {@gigs.size}"
    @gigs.push(Gig { name, day: today, country: leg.country, players, players_cell })
  }
}
