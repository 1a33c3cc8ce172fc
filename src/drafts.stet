// Reads the rows of earlier.csv and itinerary.csv as each player's stays, and makes a journey of
// them.
import ./atlas { Atlas, Place }
import ./earlier_visas {
  Arrival, Doubts, VisaUse, check_no_entry_in_doubt, has_no_entry_in_doubt, spends_own_visas,
  spends_visas,
}
import ./journey { Journey }
import ./passports { Choices, is_in_use }
import ./refusals
import ./roster { Member, Roster }
import ./sheet { Layout, Row }
import ./source { Source }
import ./stays { Kind, Stay }
import ./tour { Player }
import ./visas { Visa }

pub const itinerary_file = Layout {
  file: "itinerary.csv",
  required: ["players", "country", "arrive", "depart"],
  optional: ["passports", "trip", "date_line"],
}

pub const earlier_file = Layout {
  file: "earlier.csv",
  required: ["players", "country", "arrive", "depart"],
  optional: ["passports", "trip", "visa", "date_line"],
}

// What the rows say of one player, until their stays are put in the order of travel.
pub data Draft {
  stays: List<Stay> = [],  // These are in the order of their rows.
  doubts: Doubts = Map(),
  shared_rows: List<Source> = [],  // The rows of earlier.csv that have other players too.
}

// Returns each country that the rows name, in the order of its first row.
pub fn add_earlier(
  edit drafts: List<Draft>,
  rows: [Row],
  places: Atlas,
  people: Roster,
) -> List<Place> {
  claim if succeeds {
    has_rows(drafts, rows, people, false) and only_adds(old drafts, drafts)
  }

  var visited = Set<Place>()
  for row in rows {
    place = places.earlier_place(row)
    add_row(edit drafts, row, place, people, is_planned: false)
    _ = visited.add(place)
  }

  visited.keys()
}

// A country that nothing lists has no rule, so here it's left to be marked unknown.
pub fn add_planned(edit drafts: List<Draft>, rows: [Row], edit places: Atlas, people: Roster) {
  claim if succeeds {
    has_rows(drafts, rows, people, true) and only_adds(old drafts, drafts)
  }

  for row in rows {
    add_row(edit drafts, row, places.find_or_add(row.text("country")), people, is_planned: true)
  }
}

fn add_row(edit drafts: List<Draft>, row: Row, place: Place, people: Roster, is_planned: Bool) {
  claim if succeeds {
    people.travelers_in(row) returns travelers
      and has_row(drafts, row, travelers, people.members, is_planned)
      and only_adds(old drafts, drafts)
  }

  span = row.span("arrive", "depart")
  is_across_date_line = is_marked(row)
  travelers = people.travelers_in(row)
  is_row_shared = travelers.size > 1
  for done, (at, choices) in travelers {
    invariant has_row(drafts, row, travelers[..done], people.members, is_planned)
      and only_adds(old drafts, drafts)

    spec before = drafts
    passport = passports.choose(choices, span.first)
    kind: Kind = if is_planned {
      :planned
    } else {
      member = people.members[at]
      arrival = Arrival {
        member,
        area: place.area,
        day: span.first,
        passport,
        choices,
        is_row_shared,
      }

      VisaUse { used, in_doubt } = arrival.visa_use(row)
      if in_doubt is some(visa) { drafts[at].doubts[row.source] = visa }
      if is_row_shared { drafts[at].shared_rows.push(row.source) }
      :earlier(used)
    }

    stay = Stay {
      kind,
      country: place.country,
      area: place.area,
      days: span,
      is_across_date_line,
      passport,
      renewals: choices.filter(renewal => span.first < renewal.valid.first <= span.last),
      trip: row.cell("trip"),
      source: row.source,
    }

    prove is_from(stay, row, choices, is_planned)
    drafts[at].stays.push(stay)
    prove only_adds(before, drafts)
    prove has_row(drafts, row, travelers[..done], people.members, is_planned)
  }
}

fn is_marked(row: Row) -> Bool {
  row.cell("date_line") is not none and row.is_yes("date_line")
}

pub fn players_from(take drafts: List<Draft>, members: [Member]) -> List<Player> {
  require drafts.size == members.size
  claim if succeeds {
    is_roster(result, members)
      and every at, draft in old drafts { is_made_from(result[at].journey, draft) }
  }

  var players = List<Player>()
  for at, draft in take drafts {
    member = members[at]
    players.push(Player(member.name, journey_from(draft, member)))
  }

  players
}

fn journey_from(take draft: Draft, member: Member) -> Journey {
  claim if succeeds {
    is_made_from(result, old draft) and result.visas == member.visas
  }

  Draft { stays, doubts, shared_rows } = take draft
  route = Journey(stays, member.visas) catch e {
    fail refusals.conflict_mistake(member.name, e, is_shared: shared_rows.has(e.after.source))
  }

  check_no_entry_in_doubt(member.name, route, doubts)
  route
}

// The rest is the terms that the claims above are stated in.

// Whether the stay has the row's line, dates and mark, and the passport for its arrival.
pub spec fn is_from(stay: Stay, row: Row, choices: Choices, is_planned: Bool) -> Bool {
  stay.source == row.source
    and (stay.kind is :planned) == is_planned
    and row.span("arrive", "depart") returns span
    and stay.days == span
    and has_passports(stay, choices)
    and is_marked(row) returns mark
    and stay.is_across_date_line == mark
}

// Whether the stay is on the right passport, and still would be if a break put off its arrival.
spec fn has_passports(stay: Stay, choices: Choices) -> Bool {
  is_in_use(stay.passport, choices, stay.days.first)
    and every day in stay.days.first..=stay.days.last {
      is_in_use(stay.passport_from(day), choices, day)
    }
}

pub spec fn is_roster(players: [Player], members: [Member]) -> Bool {
  players.size == members.size and every at, player in players {
    player.name == members[at].name and player.journey.visas == members[at].visas
  }
}

// Whether each row is a stay in the draft of each of its players.
spec fn has_rows(drafts: [Draft], rows: [Row], people: Roster, is_planned: Bool) -> Bool {
  every row in rows {
    people.travelers_in(row) returns travelers
      and has_row(drafts, row, travelers, people.members, is_planned)
  }
}

spec fn has_row(
  drafts: [Draft],
  row: Row,
  travelers: [(Size, Choices)],
  members: [Member],
  is_planned: Bool,
) -> Bool {
  every (at, choices) in travelers {
    at < drafts.size and any stay in drafts[at].stays {
      is_from(stay, row, choices, is_planned)
        and (is_planned
          or (at < members.size
            and accounts_for_visas(stay, row, choices, members[at].visas, drafts[at].doubts)))
    }
  }
}

// What's known of an earlier stay before it's known whether it begins a visit.
spec fn accounts_for_visas(
  stay: Stay,
  row: Row,
  choices: Choices,
  held: [Visa],
  doubts: Doubts,
) -> Bool {
  spends_own_visas(stay, row, choices, held)
    and (doubts.has(row.source) or spends_visas(stay, row, choices, held))
}

// Whether every stay and every doubt that was in a draft still is.
spec fn only_adds(before: [Draft], after: [Draft]) -> Bool {
  before.size == after.size and every at, draft in before {
    (every stay in draft.stays { after[at].stays.has(stay) })
      and every source, _ in draft.doubts { after[at].doubts.has(source) }
  }
}

spec fn is_made_from(route: Journey, draft: Draft) -> Bool {
  (every stay in draft.stays { route.stays.has(stay) })
    and has_no_entry_in_doubt(route.stays, draft.doubts)
}
