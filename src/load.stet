// Puts the manager's files together as a Tour.
import ./atlas { Atlas, Place }
import ./bookings { book_concerts, concerts_file, has_concerts }
import ./days { date_of }
import ./journey { Journey }
import ./passports { Choices, is_in_use }
import ./refusals
import ./roster { Member, Roster }
import ./sheet { Layout, Mistake, Row, key_of }
import ./stays { Stay, entry_of, is_entry }
import ./tour { Player, Tour }
import ./visas { Visa }

pub const itinerary_file = Layout {
  file: "itinerary.csv",
  required: ["players", "country", "arrive", "depart"],
  optional: ["passports", "trip", "date_line"],
}

pub const earlier_file = Layout {
  file: "earlier.csv",
  required: ["players", "country", "arrive", "depart"],
  optional: ["passports", "trip", "visa", "date_line"],
}

// The text of each file.
pub data Files {
  countries: Text,
  rules: Text,
  passports: Text,
  visas: Text,
  earlier: Text,
  itinerary: Text,
  concerts: Text,
}

pub fn read_tour(files: Files) -> Tour {
  // No player, visa, stay or concert is lost between its row and the check.
  claim if succeeds {
    read_names(files) returns (_, people)
      and is_roster(result.players, people.members)
      and earlier_file.rows(files.earlier) returns earlier
      and has_stays(routes_of(result.players), earlier, people, false)
      and itinerary_file.rows(files.itinerary) returns planned
      and has_stays(routes_of(result.players), planned, people, true)
      and concerts_file.rows(files.concerts) returns concerts
      and has_concerts(result.players, concerts, people)
  }

  // No entry that an earlier visit may have spent is given back, unless its row says so.
  claim if succeeds {
    read_names(files) returns (_, people)
      and earlier_file.rows(files.earlier) returns earlier
      and counts_entries(result.players, earlier, people)
  }

  (named, people) = read_names(files)
  var places = named, routes = List.filled(people.members.size, List<Stay>())
  earlier_places = add_earlier(edit routes, earlier_file.rows(files.earlier), places, people)
  add_planned(edit routes, itinerary_file.rows(files.itinerary), edit places, people)
  var players = players_on(routes, people.members)
  concerts = book_concerts(edit players, concerts_file.rows(files.concerts), edit places, people)
  Tour { players, concerts, rules: places.rules, earlier_places }
}

fn read_names(files: Files) -> (Atlas, Roster) {
  var places = Atlas.read(files.countries, files.rules)
  people = Roster.read(files.passports, files.visas, edit places)
  (places, people)
}

// Returns each country that the rows name, in the order of its first row.
fn add_earlier(
  edit routes: List<List<Stay>>,
  rows: [Row],
  places: Atlas,
  people: Roster,
) -> List<Place> {
  claim if succeeds {
    has_stays(routes, rows, people, false) and keeps_stays(old routes, routes)
  }

  var visited = Set<Place>()
  for row in rows {
    place = earlier_place(row, places)
    add_row(edit routes, row, place, people, is_planned: false)
    _ = visited.add(place)
  }

  visited.keys()
}

// A country that nothing lists has no rule, so here it's left to be marked unknown.
fn add_planned(edit routes: List<List<Stay>>, rows: [Row], edit places: Atlas, people: Roster) {
  claim if succeeds {
    has_stays(routes, rows, people, true) and keeps_stays(old routes, routes)
  }

  for row in rows {
    add_row(edit routes, row, places.find_or_add(row.text("country")), people, is_planned: true)
  }
}

fn add_row(
  edit routes: List<List<Stay>>,
  row: Row,
  place: Place,
  people: Roster,
  is_planned: Bool,
) {
  claim if succeeds {
    people.travelers_in(row) returns travelers
      and has_row(routes, row, travelers, people.members, is_planned)
      and keeps_stays(old routes, routes)
  }

  span = row.span("arrive", "depart")
  is_across_date_line = is_marked(row)
  travelers = people.travelers_in(row)
  for done, (at, choices) in travelers {
    invariant has_row(routes, row, travelers[..done], people.members, is_planned)
      and keeps_stays(old routes, routes)

    var stay = Stay {
      kind: :planned,
      country: place.country,
      area: place.area,
      days: span,
      is_across_date_line,
      passport: passports.choose(choices, span.first),
      renewals: choices.filter(passport => span.first < passport.valid.first <= span.last),
      trip: row.cell("trip"),
      source: row.source,
      is_shared: travelers.size > 1,
    }

    if not is_planned { record_visa(edit stay, row, people.members[at], choices) }
    prove is_from(stay, row, choices, is_planned)
    spec before = routes
    routes[at].push(stay)
    prove keeps_stays(before, routes)
    prove has_row(routes, row, travelers[..done], people.members, is_planned)
  }
}

fn is_marked(row: Row) -> Bool {
  row.cell("date_line") is not none and row.is_yes("date_line")
}

fn players_on(take routes: List<List<Stay>>, members: [Member]) -> List<Player> {
  require routes.size == members.size
  claim if succeeds {
    is_roster(result, members)
      and keeps_stays(old routes, routes_of(result))
      and every player in result { has_no_entry_in_doubt(player.journey.stays) }
  }

  var players = List<Player>()
  for at, stays in take routes {
    member = members[at]
    route = Journey(stays, member.visas) catch e {
      fail refusals.conflict_mistake(member.name, e, e.after.is_shared)
    }

    check_no_entry_in_doubt(member.name, route)
    players.push(Player(member.name, route))
  }

  players
}

// If the country or its area were misspelled, or it were left out of its area, its days would go
// uncounted.
fn earlier_place(row: Row, places: Atlas) -> Place {
  name = row.text("country")
  place = places.find_listed(name)
    else fail row.mistake("add {name} to countries.csv, with its shared area if it's in one")
  if places.is_alone_in_area(place) {
    fail row.mistake(
      "{place.country} is in \"{place.area}\", which no other country and no rule names; "
        + "check its spelling in countries.csv, or leave it blank"
    )
  }

  place
}

// Makes the stay an earlier one, with the visa that it used and any other that it may have.
fn record_visa(edit stay: Stay, row: Row, member: Member, choices: Choices) {
  claim if succeeds {
    stay.kind is :earlier(_)
      and stay == Stay { ..old stay, kind: stay.kind, visa_in_doubt: stay.visa_in_doubt }
      and accounts_for_visas(stay, row, choices, member.visas)
  }

  stay.kind = :earlier(visa_used(row, member, stay))
  if row.cell("visa") is none {
    stay.visa_in_doubt = replaced_visa(member.visas, choices, stay)
  }
}

// Unless the row says otherwise, an earlier stay used the visa that was valid for it.
fn visa_used(row: Row, member: Member, stay: Stay) -> Size? {
  claim if succeeds and row.cell("visa") is none {
    every at, visa in member.visas {
      if visa.is_for(stay) and visa.valid.has(stay.days.first) { result == at }
    }
  }

  var valid = List<Size>()
  for at, visa in member.visas {
    if visa.is_for(stay) and visa.valid.has(stay.days.first) { valid.push(at) }
  }

  if row.cell("visa") is some(name) {
    if key_of(name) == "none" { return none }
    for at in valid {
      if key_of(member.visas[at].name) == key_of(name) { return at }
    }

    fail row.mistake(
      "passport {stay.passport.number} has no visa {name} for {stay.area} on {date_of(stay.days.first)}"
    )
  }

  if valid.size > 1 {
    fail row.mistake(refusals.several_visas(member.name, stay.area, stay.is_shared))
  }

  try valid.first()
}

// Returns the first limited visa that was good for the stay's arrival, in a passport that had been
// replaced by then.
fn replaced_visa(held: [Visa], choices: Choices, stay: Stay) -> Size? {
  held.find_where(visa => {
    visa.valid.has(stay.days.first)
      and visa.area == stay.area
      and visa.entries is not none
      and visa.passport != stay.passport.number
      and choices.any(
        older => older.number == visa.passport and older.valid.first <= stay.days.first
      )
  })
}

// Only a stay that begins a visit spends an entry, so this needs the stays in the order of travel.
fn check_no_entry_in_doubt(name: Str, route: Journey) {
  for at, stay in route.stays {
    if stay.visa_in_doubt is some(held) and entry_of(route.stays, at) == at {
      message = refusals.visa_in_doubt(name, route.visas[held])
      fail Mistake { source: stay.source, message }
    }
  }
}

// The rest is the terms that the claims above are stated in.

// Whether the stay has the row's line, dates and mark, and the passport for its arrival.
spec fn is_from(stay: Stay, row: Row, choices: Choices, is_planned: Bool) -> Bool {
  stay.source == row.source
    and (stay.kind is :planned) == is_planned
    and row.span("arrive", "depart") returns span
    and stay.days == span
    and has_passports(stay, choices)
    and is_marked(row) returns mark
    and stay.is_across_date_line == mark
}

// Whether the stay is on the right passport, and still would be if a break put off its arrival.
spec fn has_passports(stay: Stay, choices: Choices) -> Bool {
  is_in_use(stay.passport, choices, stay.days.first)
    and every day in stay.days.first..=stay.days.last {
      is_in_use(stay.passport_from(day), choices, day)
    }
}

// Whether each row is a stay on the route of each of its players. `routes` is in the roster's
// order.
spec fn has_stays(routes: [List<Stay>], rows: [Row], people: Roster, is_planned: Bool) -> Bool {
  every row in rows {
    people.travelers_in(row) returns travelers
      and has_row(routes, row, travelers, people.members, is_planned)
  }
}

spec fn has_row(
  routes: [List<Stay>],
  row: Row,
  travelers: [(Size, Choices)],
  members: [Member],
  is_planned: Bool,
) -> Bool {
  every (at, choices) in travelers {
    at < routes.size and any stay in routes[at] {
      is_from(stay, row, choices, is_planned)
        and (is_planned
          or (at < members.size and accounts_for_visas(stay, row, choices, members[at].visas)))
    }
  }
}

// Whether each row that begins a visit has its entry counted, for each of its players.
spec fn counts_entries(players: [Player], rows: [Row], people: Roster) -> Bool {
  every row in rows {
    people.travelers_in(row) returns travelers and every (at, choices) in travelers {
      at < players.size and counts_entry(players[at].journey, row, choices)
    }
  }
}

spec fn counts_entry(route: Journey, row: Row, choices: Choices) -> Bool {
  any at, stay in route.stays {
    is_from(stay, row, choices, false)
      and if is_entry(route.stays, at) { spends_visas(stay, row, choices, route.visas) }
  }
}

// Unless its row has something under "visa", a stay has to have spent every visa that it could
// have. It can only spend one, so with two, the files have to be refused.
spec fn spends_visas(stay: Stay, row: Row, choices: Choices, held: [Visa]) -> Bool {
  row.cell("visa") is not none or every at, visa in held {
    if could_spend(stay, choices, visa) { stay.kind is :earlier(some(used)) and used == at }
  }
}

// Whether the visa has a limit, was good for the arrival, and is in any of the choices that had
// been issued by then, whether or not it had been replaced.
spec fn could_spend(stay: Stay, choices: Choices, visa: Visa) -> Bool {
  visa.entries is not none
    and visa.area == stay.area
    and visa.valid.first <= stay.days.first <= visa.valid.last
    and any passport in choices {
      passport.number == visa.passport and passport.valid.first <= stay.days.first
    }
}

// What's known of an earlier stay before it's known whether it begins a visit.
spec fn accounts_for_visas(stay: Stay, row: Row, choices: Choices, held: [Visa]) -> Bool {
  stay.visa_in_doubt is not none or spends_visas(stay, row, choices, held)
}

spec fn has_no_entry_in_doubt(route: [Stay]) -> Bool {
  every at, stay in route {
    if is_entry(route, at) { stay.visa_in_doubt is none }
  }
}

spec fn routes_of(players: [Player]) -> [List<Stay>] { players.map(player => player.journey.stays) }

spec fn is_roster(players: [Player], members: [Member]) -> Bool {
  players.size == members.size and every at, player in players {
    player.name == members[at].name and player.journey.visas == members[at].visas
  }
}

// Whether every stay that was on a route still is.
spec fn keeps_stays(before: [List<Stay>], after: [List<Stay>]) -> Bool {
  before.size == after.size and every at, route in before {
    every stay in route { after[at].has(stay) }
  }
}
