// Writes a made-up tour out as the manager's files.
import ./worlds { Leg, Row, World, area_name, date }

// Returns the text of each file, by its name.
pub fn texts_of(world: World) -> Map<Text, Text> {
  var texts = Map<Text, Text>()
  texts["countries.csv"] = "country,area\nC0,A0\nC1,A0\nC2,A1\nC3,\n"

  // An earlier stay is refused in an area that only one row names.
  if not world.laws.has((0, 1)) and not world.laws.has((1, 1)) {
    texts["countries.csv"] += "C4,A1\n"
  }

  texts["rules.csv"] = "nationality,destination,visa,days_per_visit,limits,months_after_entry,"
    + "months_after_exit,max_passport_years\n"
  texts["passports.csv"] = "player,passport,nationality,issued,expires,replaces\n"
  texts["visas.csv"] = "visa,passport,destination,from,until,entries\n"
  texts["earlier.csv"] = "players,country,arrive,depart,date_line,passports,trip,visa\n"
  texts["itinerary.csv"] = "players,country,arrive,depart,date_line,passports,trip\n"
  texts["concerts.csv"] = "concert,date,country,players\n"

  for (nationality, area), law in world.laws {
    visa = if law.needs_visa { "yes" } else { "no" }
    limits = law.limits.map(((most, window)) => "{most} in {window}").join("; ")
    texts["rules.csv"] += "N{nationality},{area_name(area)},{visa},{cell(law.per_visit)},{limits},"
      + "{cell(law.after_entry)},{cell(law.after_exit)},{cell(law.max_years)}\n"
  }

  for owner, person in world.people {
    for at, paper in person.papers {
      replaces = if paper.replaces is some(other) { "p{owner}{other}" } else { "" }
      texts["passports.csv"] += "{person.name},P{owner}{at},N{paper.nationality},"
        + "{date(paper.issued)},{date(paper.expires)},{replaces}\n"
    }

    for at, permit in person.permits {
      entries = if permit.entries is some(count) { "{count}" } else { "multiple" }
      texts["visas.csv"] += "V{at},P{owner}{permit.passport},{area_name(permit.area)},"
        + "{date(permit.from)},{date(permit.until)},{entries}\n"
    }
  }

  for at in List.filled_by(world.rows.size, at => at).sorted_by(at => world.rows[at].sort_key) {
    texts[file_of(world.rows[at])] += "{row_text(world, at)}\n"
  }

  for gig in world.gigs {
    texts["concerts.csv"] += "{gig.name},{date(gig.day)},C{gig.country},{gig.players_cell}\n"
  }

  texts
}

fn file_of(row: Row) -> Text {
  if row.is_earlier { "earlier.csv" } else { "itinerary.csv" }
}

fn row_text(world: World, at: Int) -> Text {
  var legs = List<Leg>(), numbers = List<Text>()
  for owner, person in world.people {
    own = person.legs.first_where(leg => leg.row == at) else continue
    legs.push(own)
    if own.is_named { numbers.push("P{owner}{own.passport}") }
  }

  (row, leg) = (world.rows[at], legs[0])
  text = "{row.players_cell},C{leg.country},{date(leg.arrive)},{date(leg.depart)},"
    + "{if leg.is_marked { "yes" } else { "" }},{numbers.join("; ")},Trip {at}"
  if not row.is_earlier { return text }
  match row.visa_cell {
    :blank => "{text},"
    :no_visa => "{text},none"
    :named(visa) => "{text},V{visa}"
  }
}

fn cell(number: Int?) -> Text {
  if number is some(value) { "{value}" } else { "" }
}

// Says where a leg was written, as in "earlier.csv:2".
pub fn source_of(world: World, leg: Leg) -> Text {
  own = world.rows[leg.row]
  var line = 2
  for at, row in world.rows {
    if row.is_earlier == own.is_earlier and (row.sort_key, at) < (own.sort_key, leg.row) {
      line += 1
    }
  }

  "{file_of(own)}:{line}"
}
