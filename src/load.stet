// Puts the manager's files together as a Tour.
import ./atlas { Atlas }
import ./bookings { book_concerts, concerts_file, has_concerts }
import ./drafts {
  Draft, add_earlier, add_planned, earlier_file, is_from, is_roster, itinerary_file, players_from,
}
import ./earlier_visas { spends_own_visas, spends_visas }
import ./journey { Journey }
import ./passports { Choices }
import ./roster { Roster }
import ./sheet { Row }
import ./stays { is_entry }
import ./tour { Player, Tour }

// The text of each file.
pub data Files {
  countries: Text,
  rules: Text,
  passports: Text,
  visas: Text,
  earlier: Text,
  itinerary: Text,
  concerts: Text,
}

pub fn read_tour(files: Files) -> Tour {
  // No player, visa, stay or concert is lost between its row and the check.
  claim if succeeds {
    read_names(files) returns (_, people)
      and is_roster(result.players, people.members)
      and earlier_file.rows(files.earlier) returns earlier
      and has_stays(result.players, earlier, people, false)
      and itinerary_file.rows(files.itinerary) returns planned
      and has_stays(result.players, planned, people, true)
      and concerts_file.rows(files.concerts) returns concerts
      and has_concerts(result.players, concerts, people)
  }

  // No entry that an earlier visit may have spent is given back, unless its row says so.
  claim if succeeds {
    read_names(files) returns (_, people)
      and earlier_file.rows(files.earlier) returns earlier
      and counts_entries(result.players, earlier, people)
  }

  (named, people) = read_names(files)
  var places = named, drafts = List.filled(people.members.size, Draft {})
  earlier_places = add_earlier(edit drafts, earlier_file.rows(files.earlier), places, people)
  add_planned(edit drafts, itinerary_file.rows(files.itinerary), edit places, people)
  var players = players_from(drafts, people.members)
  concerts = book_concerts(edit players, concerts_file.rows(files.concerts), edit places, people)
  Tour { players, concerts, rules: places.rules, earlier_places }
}

fn read_names(files: Files) -> (Atlas, Roster) {
  var places = Atlas.read(files.countries, files.rules)
  people = Roster.read(files.passports, files.visas, edit places)
  (places, people)
}

// The rest is the terms that the claims above are stated in.

// Whether each row is a stay on the journey of each of its players.
spec fn has_stays(players: [Player], rows: [Row], people: Roster, is_planned: Bool) -> Bool {
  every row in rows {
    people.travelers_in(row) returns travelers and every (at, choices) in travelers {
      at < players.size and any stay in players[at].journey.stays {
        is_from(stay, row, choices, is_planned)
          and (is_planned or spends_own_visas(stay, row, choices, players[at].journey.visas))
      }
    }
  }
}

// Whether each row that begins a visit has its entry counted, for each of its players.
spec fn counts_entries(players: [Player], rows: [Row], people: Roster) -> Bool {
  every row in rows {
    people.travelers_in(row) returns travelers and every (at, choices) in travelers {
      at < players.size and counts_entry(players[at].journey, row, choices)
    }
  }
}

spec fn counts_entry(route: Journey, row: Row, choices: Choices) -> Bool {
  any at, stay in route.stays {
    is_from(stay, row, choices, false)
      and if is_entry(route.stays, at) { spends_visas(stay, row, choices, route.visas) }
  }
}
