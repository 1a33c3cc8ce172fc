// Reads the countries and their entry rules. Each name is kept as it was first spelled, so that
// the rest of the program can compare names exactly.
import ./days { DayCount, Limit, calendar_days }
import ./entry_rules { Rule, Rules, Scope }
import ./passports { Demands, max_months, max_years }
import ./sheet { Layout, Row, items, key_of }

pub const countries_file = Layout { file: "countries.csv", required: ["country", "area"] }

pub const rules_file = Layout {
  file: "rules.csv",
  required: ["nationality", "destination", "visa"],
  optional: [
    "limits", "days_per_visit", "months_after_entry", "months_after_exit", "max_passport_years",
  ],
}

// An area is a place too, whose country and area are both its name.
pub data Place { country: Text, area: Text }

pub type Atlas {
  places: Map<Text, Place> = Map(),
  listed: Set<Text> = Set(),  // The keys of the places that countries.csv or rules.csv names.
  countries: Set<Text> = Set(),  // The keys of the countries that have a row in countries.csv.
  mentions: Map<Text, Int> = Map(),  // How many countries and rules name each area.
  nationalities: Map<Text, Text> = Map(),
  pub readonly rules: Rules = Map(),
}

pub fn Atlas.read(countries: Str, rules: Str) -> Atlas {
  var atlas = Atlas {}
  for row in countries_file.rows(countries) { atlas.add_country(row) }
  for row in rules_file.rows(rules) { atlas.add_rule(row) }
  atlas.listed = Set.of(atlas.places.keys())
  atlas
}

pub fn Atlas.find_listed(self, name: Str) -> Place? {
  key = key_of(name)
  if @listed.has(key) { @places[key] } else { none }
}

// Whether the country is in a shared area that no other country and no rule names, which is how a
// misspelled one looks.
pub fn Atlas.is_alone_in_area(self, place: Place) -> Bool {
  place.country != place.area and @mentions.get(place.area) == 1
}

// A name that's new becomes a country in no shared area.
pub fn Atlas.find_or_add(edit self, name: Str) -> Place {
  @places.get_or_insert(key_of(name), Place { country: name, area: name })
}

pub fn Atlas.nationality(edit self, name: Str) -> Text {
  @nationalities.get_or_insert(key_of(name), name)
}

// Reads the area that a rule or a visa is for. Stays are checked by area, so one that was for a
// single member of an area would never be used.
pub fn Atlas.destination(edit self, row: Row) -> Text {
  place = @find_or_add(row.text("destination"))
  if place.country != place.area {
    fail row.mistake("{place.country} is in {place.area}, so the destination must be {place.area}")
  }

  place.area
}

fn Atlas.add_country(edit self, row: Row) {
  country = row.text("country")
  if row.cell("area") is some(name) and name.has(';') {
    fail row.bad_cell("area", "one name, with no semicolon")
  }

  area = @find_or_add(row.cell("area") else country)
  if @countries.add(key_of(country)) { @mentions.increment(area.area) }
  if area.country != area.area { fail row.mistake("{area.country} is already in {area.area}") }

  place = @places.get_or_insert(key_of(country), Place { country, area: area.area })
  if place.area != area.area {
    fail row.mistake(
      if place.country == place.area {
        "{place.country} is already an area of its own"
      } else {
        "{place.country} is already in {place.area}"
      }
    )
  }
}

fn Atlas.add_rule(edit self, row: Row) {
  area = @destination(row)
  @mentions.increment(area)
  rule = read_rule(row)
  for name in row.list("nationality") {
    scope = Scope { nationality: @nationality(name), area }
    if @rules.has(scope) {
      fail row.mistake("there's already a rule for {scope.nationality} passports in {area}")
    }

    @rules[scope] = rule
  }
}

fn read_rule(row: Row) -> Rule {
  needs_visa = row.is_yes("visa")
  limits = items(row.cell("limits") else "").map(item => {
    parse_limit(item)
      else fail row.bad_cell("limits", "days in a window that can hold them, such as \"90 in 180\"")
  })

  Rule {
    needs_visa,
    limits,
    days_per_visit: row.number("days_per_visit", calendar_days),
    passport: Demands {
      months_after_entry: row.number("months_after_entry", max_months) else 0,
      months_after_exit: row.number("months_after_exit", max_months) else 0,
      max_years: row.number("max_passport_years", max_years),
    },
  }
}

fn parse_limit(text: Str) -> Limit? {
  key = key_of(text)
  [allowed, "in", out_of] = key.words().list() else return none
  most = try DayCount.of(try allowed.to_int())
  window = try DayCount.of(try out_of.to_int())
  if window == 0 or most > window { return none }
  Limit { days: most, window }
}
