// Puts the manager's files together as a Tour.
import ./atlas { Atlas, Place }
import ./days { date_of }
import ./journey { Journey }
import ./roster { Member, Roster }
import ./sheet { Layout, Mistake, Row, key_of }
import ./stays { Conflict, Stay }
import ./tour { Concert, Player, Tour }

pub const itinerary_file = Layout {
  file: "itinerary.csv",
  required: ["players", "country", "arrive", "depart"],
  optional: ["passports", "trip"],
}

pub const earlier_file = Layout {
  file: "earlier.csv",
  required: ["players", "country", "arrive", "depart"],
  optional: ["passports", "trip", "visa"],
}

pub const concerts_file = Layout {
  file: "concerts.csv",
  required: ["concert", "date", "country", "players"],
}

// The text of each file.
pub data Files {
  countries: Text,
  rules: Text,
  passports: Text,
  visas: Text,
  earlier: Text,
  itinerary: Text,
  concerts: Text,
}

pub fn read_tour(files: Files) -> Tour {
  var places = Atlas.read(files.countries, files.rules)
  people = Roster.read(files.passports, files.visas, edit places)
  var routes = List.filled(people.members.size, List<Stay>())
  for row in earlier_file.rows(files.earlier) {
    for (at, stay) in read_stays(row, earlier_place(row, places), people) {
      visa = visa_used(row, people.members[at], stay)
      routes[at].push(Stay { ..stay, kind: :earlier(visa) })
    }
  }

  // A country that nothing lists has no rule, so here it's left to be marked unknown.
  for row in itinerary_file.rows(files.itinerary) {
    for (at, stay) in read_stays(row, places.find_or_add(row.text("country")), people) {
      routes[at].push(stay)
    }
  }

  var players = List<Player>()
  for at, member in people.members {
    route = Journey(replace(edit routes[at], []), member.visas) catch e {
      fail conflict_mistake(member.name, e)
    }

    players.push(Player(member.name, route))
  }

  var concerts = List<Concert>()
  for row in concerts_file.rows(files.concerts) {
    country = places.find_or_add(row.text("country")).country
    concert = Concert {
      name: row.text("concert"),
      day: row.day("date"),
      country,
      source: row.source,
    }

    for at in people.players_in(row) { book(edit players[at], concert) }
    concerts.push(concert)
  }

  concerts.sort_by(concert => concert.day)
  Tour { players, concerts, rules: places.rules }
}

// Returns a planned stay for each of the row's players, with their position in the roster.
fn read_stays(row: Row, place: Place, people: Roster) -> List<(Size, Stay)> {
  span = row.span("arrive", "depart")
  people.travelers_in(row).map(((at, passport)) => {
    (
      at,
      Stay {
        kind: :planned,
        country: place.country,
        area: place.area,
        days: span,
        passport,
        trip: row.cell("trip"),
        source: row.source,
      },
    )
  })
}

// If the country were misspelled, or left out of its area, its days would go uncounted.
fn earlier_place(row: Row, places: Atlas) -> Place {
  name = row.text("country")
  places.find_listed(name)
    else fail row.mistake("add {name} to countries.csv, with its shared area if it's in one")
}

// Unless the row says otherwise, an earlier stay used the visa that was valid for it.
fn visa_used(row: Row, member: Member, stay: Stay) -> Size? {
  var valid = List<Size>()
  for at, visa in member.visas {
    if visa.is_for(stay) and visa.valid.has(stay.days.first) { valid.push(at) }
  }

  if row.cell("visa") is some(name) {
    if key_of(name) == "none" { return none }
    for at in valid {
      if key_of(member.visas[at].name) == key_of(name) { return at }
    }

    fail row.mistake(
      "passport {stay.passport.number} has no visa {name} for {stay.area} on {date_of(stay.days.first)}"
    )
  }

  if valid.size > 1 {
    fail row.mistake("{member.name} had several visas for {stay.area}, so name one under \"visa\"")
  }

  try valid.first()
}

fn conflict_mistake(name: Str, conflict: Conflict) -> Mistake {
  Conflict { before, after, reason } = conflict
  other = "{before.country} ({before.source.file}:{before.source.line})"
  message = match reason {
    :overlap => "{name} is still in {other} until {date_of(before.days.last)}"
    :unclear_night => "{name} leaves {other} the day before this; make the dates meet if "
      + "the night is spent in {after.area}, or add a stay for where it's spent"
    :earlier_too_late =>
      "{name}'s journey has already reached {other}, so this stay " + "belongs in itinerary.csv"
  }

  Mistake { source: after.source, message }
}

fn book(edit player: Player, concert: Concert) {
  if not player.book(concert) {
    message = "{player.name}'s itinerary has no stay in {concert.country} on {date_of(concert.day)}"
    fail Mistake { source: concert.source, message }
  }
}
