// Reads concerts.csv, and books each concert for its players.
import ./atlas { Atlas }
import ./days { date_of }
import ./roster { Roster }
import ./sheet { Layout, Mistake, Row }
import ./tour { Concert, Player }

pub const concerts_file = Layout {
  file: "concerts.csv",
  required: ["concert", "date", "country", "players"],
}

// Returns the concerts in order of date.
pub fn book_concerts(
  edit players: List<Player>,
  rows: [Row],
  edit places: Atlas,
  people: Roster,
) -> List<Concert> {
  claim if succeeds {
    has_concerts(players, rows, people) and only_books(old players, players)
  }

  var concerts = List<Concert>()
  for done, row in rows {
    invariant has_concerts(players, rows[..done], people) and only_books(old players, players)

    country = places.find_or_add(row.text("country")).country
    concert = Concert {
      name: row.text("concert"),
      day: row.day("date"),
      country,
      source: row.source,
    }

    book(edit players, people.players_in(row), concert)
    concerts.push(concert)
  }

  concerts.sort_by(concert => concert.day)
  concerts
}

fn book(edit players: List<Player>, booked: [Size], concert: Concert) {
  claim if succeeds {
    only_books(old players, players)
      and every at in booked { at < players.size and players[at].concerts.has(concert) }
  }

  for at in booked {
    if not players[at].book(concert) {
      name = players[at].name
      message = "{name}'s itinerary has no stay in {concert.country} on {date_of(concert.day)}"
      fail Mistake { source: concert.source, message }
    }
  }
}

// The rest is the terms that the claims above are stated in.

// Whether each row is a concert of each of its players.
pub spec fn has_concerts(players: [Player], rows: [Row], people: Roster) -> Bool {
  every row in rows {
    people.players_in(row) returns booked and has_concert(players, row, booked)
  }
}

spec fn has_concert(players: [Player], row: Row, booked: [Size]) -> Bool {
  row.day("date") returns day and every at in booked {
    at < players.size and any concert in players[at].concerts {
      concert.source == row.source and concert.day == day
    }
  }
}

// Whether the players are the same, but for concerts that were added.
spec fn only_books(before: [Player], after: [Player]) -> Bool {
  before.size == after.size and every at, player in before {
    after[at].name == player.name
      and after[at].journey == player.journey
      and every concert in player.concerts { after[at].concerts.has(concert) }
  }
}
