// Reads the countries and their entry rules. Each name is kept as it was first spelled, so that
// the rest of the program can compare names exactly.
import ./days { DayCount, Limit, calendar_days }
import ./entry_rules { Rule, Rules, Scope }
import ./passports { Demands, max_months, max_years }
import ./sheet { Layout, Row, items, key_of }

pub const countries_file = Layout { file: "countries.csv", required: ["country", "area"] }

pub const rules_file = Layout {
  file: "rules.csv",
  required: ["nationality", "destination", "visa"],
  optional: [
    "limits", "days_per_visit", "months_after_entry", "months_after_exit", "max_passport_years",
  ],
}

// Where a stay or a concert is. A country that's in no shared area is an area by itself.
pub data Place { country: Text, area: Text }

// What a name stands for. It can't be both, so areas don't nest.
type Meaning =
  | area(Text)     // A shared area, or a country that's in none.
  | member(Place)  // A country in a shared area.

// What countries.csv and rules.csv say of one area.
data Listing { countries: Set<Text> = Set(), has_rule: Bool = false }

pub type Atlas {
  meanings: Map<Text, Meaning> = Map(),  // By the key of each name that any file has used.
  listings: Map<Text, Listing> = Map(),  // By the name of each area that has a country or a rule.
  nationalities: Map<Text, Text> = Map(),
  pub readonly rules: Rules = Map(),
}

pub fn Atlas.read(countries: Str, rules: Str) -> Atlas {
  var atlas = Atlas {}
  for row in countries_file.rows(countries) { atlas.add_country(row) }
  for row in rules_file.rows(rules) { atlas.add_rule(row) }
  atlas
}

// Reads the country of an earlier stay. If it or its area were misspelled, or it were left out of
// its area, its days would go uncounted.
pub fn Atlas.earlier_place(self, row: Row) -> Place {
  name = row.text("country")
  place = @find_listed(name)
    else fail row.mistake("add {name} to countries.csv, with its shared area if it's in one")
  if @is_alone_in_area(place) {
    fail row.mistake(
      "{place.country} is in \"{place.area}\", which no other country and no rule names; "
        + "check its spelling in countries.csv, or leave it blank"
    )
  }

  place
}

// Finds a place that countries.csv or rules.csv names.
fn Atlas.find_listed(self, name: Str) -> Place? {
  place = (try @meanings.get(key_of(name))).place()
  if @listings.has(place.area) { place } else { none }
}

// Whether the country is in a shared area that no other country and no rule names, which is how a
// misspelled one looks.
fn Atlas.is_alone_in_area(self, place: Place) -> Bool {
  listing = @listings[place.area]
  place.country != place.area
    and not listing.has_rule
    and listing.countries.all(country => country == place.country)
}

pub fn Atlas.find_or_add(edit self, name: Str) -> Place { @meaning_of(name).place() }

// A name that's new becomes an area.
fn Atlas.meaning_of(edit self, name: Str) -> edit Meaning {
  @meanings.get_or_insert_by(key_of(name), () => :area(name))
}

fn Meaning.place(self) -> Place {
  match self {
    :area(name) => Place { country: name, area: name }
    :member(place) => place
  }
}

pub fn Atlas.nationality(edit self, name: Str) -> Text {
  @nationalities.get_or_insert(key_of(name), name)
}

// Reads the area that a rule or a visa is for. Stays are checked by area, so one that was for a
// single member of an area would never be used.
pub fn Atlas.destination(edit self, row: Row) -> Text {
  match @meaning_of(row.text("destination")) {
    :area(name) => name
    :member(Place { country, area }) =>
      fail row.mistake("{country} is in {area}, so the destination must be {area}")
  }
}

fn Atlas.add_country(edit self, row: Row) {
  country = row.text("country")
  if row.cell("area") is some(name) and name.has(';') {
    fail row.bad_cell("area", "one name, with no semicolon")
  }

  // A row's area can't be a country that's in another.
  area: Text = match @meaning_of(row.cell("area") else country) {
    :area(name) => name
    :member(other) => fail row.mistake(already_in(other))
  }

  // Nor can its country have been put anywhere else, by a row above.
  meaning = @meanings.get_or_insert(key_of(country), :member(Place { country, area }))
  match meaning {
    :area(name) => if name != area { fail row.mistake("{name} is already an area of its own") }
    :member(place) => if place.area != area { fail row.mistake(already_in(place)) }
  }

  _ = @listings.get_or_insert(area, Listing {}).countries.add(meaning.place().country)
}

fn already_in(place: Place) -> Text { "{place.country} is already in {place.area}" }

fn Atlas.add_rule(edit self, row: Row) {
  area = @destination(row)
  @listings.get_or_insert(area, Listing {}).has_rule = true
  rule = read_rule(row)
  for name in row.list("nationality") {
    scope = Scope { nationality: @nationality(name), area }
    if @rules.has(scope) {
      fail row.mistake("there's already a rule for {scope.nationality} passports in {area}")
    }

    @rules[scope] = rule
  }
}

fn read_rule(row: Row) -> Rule {
  needs_visa = row.is_yes("visa")
  limits = items(row.cell("limits") else "").map(item => {
    parse_limit(item)
      else fail row.bad_cell("limits", "days in a window that can hold them, such as \"90 in 180\"")
  })

  Rule {
    needs_visa,
    limits,
    days_per_visit: row.number("days_per_visit", calendar_days),
    passport: Demands {
      months_after_entry: row.number("months_after_entry", max_months) else 0,
      months_after_exit: row.number("months_after_exit", max_months) else 0,
      max_years: row.number("max_passport_years", max_years),
    },
  }
}

fn parse_limit(text: Str) -> Limit? {
  key = key_of(text)
  [allowed, "in", out_of] = key.words().list() else return none
  most = try DayCount.of(try allowed.to_int())
  window = try DayCount.of(try out_of.to_int())
  if window == 0 or most > window { return none }
  Limit { days: most, window }
}
