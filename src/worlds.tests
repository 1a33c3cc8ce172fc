// A made-up tour, as the slow models see it. random_worlds.tests draws one, and world_files.tests
// writes it out as the manager's files. Dates are day numbers, and countries, areas, nationalities
// and a person's documents are known by their positions.
import time

pub data Paper { nationality: Int, issued: Int, expires: Int, replaces: Int? = none }
pub data Permit { passport: Int, area: Int, from: Int, until: Int, entries: Int? }

// Each of `limits` is the most days, and the window.
pub data Law {
  needs_visa: Bool,
  per_visit: Int?,
  limits: List<(Int, Int)>,
  after_entry: Int?,
  after_exit: Int?,
  max_years: Int?,
}

// `row` is a position in the world's rows.
pub data Leg {
  row: Int,
  country: Int,
  arrive: Int,
  depart: Int,
  is_earlier: Bool,
  is_marked: Bool,
  passport: Int = 0,
  is_named: Bool = false,  // Whether the row names the passport.
  visa: Int? = none,
}

// The legs are in the order in which they're traveled.
pub data Person { name: Text, papers: List<Paper>, permits: List<Permit>, legs: List<Leg> = [] }

// What a line of earlier.csv or itinerary.csv has that its legs don't say. Each file's lines are in
// order of `sort_key`.
pub data Row { is_earlier: Bool, players_cell: Text, visa_cell: VisaCell, sort_key: Int = 0 }

pub type VisaCell = blank | no_visa | named(Int)

pub data Gig { name: Text, day: Int, country: Int, players: List<Int>, players_cell: Text }

// A law's key is the nationality and the area.
pub data World {
  laws: Map<(Int, Int), Law>,
  people: List<Person>,
  rows: List<Row> = [],
  gigs: List<Gig> = [],
}

// Countries 0 and 1 make up area 0, country 2 is all of area 1, and country 3 is in no shared area.
pub fn Leg.area(self) -> Int { max(@country - 1, 0) }

pub fn area_name(area: Int) -> Text {
  if area == 2 { "C3" } else { "A{area}" }
}

pub fn date(number: Int) -> time.Date { time.Date.from_day_number(number) }

// A concert as the report names it.
pub fn gig_line(gig: Gig) -> Text { "{date(gig.day)}  {gig.name} (C{gig.country})" }
