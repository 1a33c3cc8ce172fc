// Damages the example a byte at a time. Either that's refused, or the tour has just what the files
// now say, as it's read by a plain reader that shares no code with the real one.
import unicode
import ./days { Span, date_of }
import ./helpers { tour_from }
import ./report
import ./tour { Tour }

const example = embed "../example/"

const reading_order: List<Text> = [
  "countries.csv", "rules.csv", "passports.csv", "visas.csv", "earlier.csv", "itinerary.csv",
  "concerts.csv",
]

// A row's cells, in lower case. Its line number is under "line".
data Line { cells: Map<Text, Text> }

fn plain(text: Str) -> Text { unicode.lower(unicode.words(text).join(" ")) }

fn Line.cell(self, column: Str) -> Text { @cells.get(column) else "" }

// Joins the cells of some columns, whose names have spaces between them.
fn Line.joined(self, columns: Str) -> Text {
  columns.words().map(column => number_in(@cell(column))).join(" ")
}

fn list_in(text: Str) -> List<Text> {
  text.split(';').map(item => plain(item)).filter(item => item != "")
}

// A cell that isn't a number is kept as it is, so that it can't match.
fn number_in(text: Str) -> Text {
  if text.to_int() is some(number) { "{number}" } else { text }
}

// The example has no quotes, and a single one is refused, so every comma ends a cell.
fn lines_in(texts: Map<Text, Text>, file: Str) -> List<Line> {
  var columns = List<Text>(), found = List<Line>()
  for at, line in texts[file].lines() {
    cells = line.split(',').map(cell => plain(cell))
    if cells.all(cell => cell == "") { continue }
    if columns.is_empty() {
      columns = cells
      continue
    }

    expect cells.size == columns.size
    var row = Line { cells: Map.of_pairs([("line", "{file}:{at + 1}")]) }
    for i, column in columns { row.cells[column] = cells[i] }
    found.push(row)
  }

  found
}

fn players_in(cell: Str, everyone: [Text]) -> List<Text> {
  if cell == "everyone" { return copy everyone }
  others = list_in(cell.strip_prefix("everyone except ") else return list_in(cell))
  expect others.all(name => everyone.has(name))
  everyone.filter(name => not others.has(name))
}

fn rule_facts(row: Line) -> List<Text> {
  limits =
    list_in(row.cell("limits")).map(limit => limit.words().map(word => number_in(word)).join(" "))
  months = ["months_after_entry", "months_after_exit"].map(column => {
    if row.cell(column) == "" { "0" } else { row.joined(column) }
  })

  rest = row.joined("destination visa days_per_visit max_passport_years")
  list_in(row.cell("nationality")).map(nationality => "{nationality} in {limits} {months} {rest}")
}

fn stay_fact(row: Line, name: Str, passports: [Line], countries: [Line]) -> Text {
  listed = countries.first_where(other => other.cell("country") == row.cell("country"))
  area = if listed is some(own) and own.cell("area") != "" {
    own.cell("area")
  } else {
    row.cell("country")
  }

  held = passports.filter(other => other.cell("player") == name)
  named = list_in(row.cell("passports"))
  [used] = held.filter(other => held.size == 1 or named.has(other.cell("passport")))
    else panic("{row.cell("line")} doesn't say which passport {name} uses")

  "{name} stays {area} {row.joined("line country arrive depart trip")} on "
    + used.joined("passport nationality issued expires")
}

// Each fact is one sentence, about a rule or about a player.
fn facts_in_files(texts: Map<Text, Text>) -> Set<Text> {
  passports = lines_in(texts, "passports.csv")
  names = passports.map(row => row.cell("player"))
  var facts = names + lines_in(texts, "rules.csv").flat_map(row => rule_facts(row))
  for row in lines_in(texts, "visas.csv") {
    holder = passports.first_where(other => other.cell("passport") == row.cell("passport"))
    name = holder?.cell("player") else "nobody"
    facts.push("{name} holds {row.joined("visa passport destination from until entries")}")
  }

  countries = lines_in(texts, "countries.csv")
  for row in lines_in(texts, "earlier.csv") + lines_in(texts, "itinerary.csv") {
    for name in players_in(row.cell("players"), names) {
      facts.push(stay_fact(row, name, passports, countries))
    }
  }

  for row in lines_in(texts, "concerts.csv") {
    for name in players_in(row.cell("players"), names) {
      facts.push("{name} plays {row.joined("line concert date country")}")
    }
  }

  Set.of(facts.map(fact => plain(fact)))
}

fn ends_of(span: Span) -> Text { "{date_of(span.first)} {date_of(span.last)}" }

fn number_or(number: Int?, blank: Str) -> Text {
  if number is some(value) { "{value}" } else { blank }
}

fn facts_in_tour(plan: Tour) -> Set<Text> {
  var facts = List<Text>()
  for scope, rule in plan.rules {
    visa = if rule.needs_visa { "yes" } else { "no" }
    limits = rule.limits.map(limit => "{limit.days} in {limit.window}")
    demands = rule.passport
    months = [demands.months_after_entry, demands.months_after_exit].map(count => "{count}")
    most = "{number_or(rule.days_per_visit, "")} {number_or(demands.max_years, "")}"
    facts.push("{scope.nationality} in {limits} {months} {scope.area} {visa} {most}")
  }

  for player in plan.players {
    name = player.name
    facts.push(name)
    for visa in player.journey.visas {
      terms = "{ends_of(visa.valid)} {number_or(visa.entries, "multiple")}"
      facts.push("{name} holds {visa.name} {visa.passport} {visa.area} {terms}")
    }

    for stay in player.journey.stays {
      row = "{stay.source} {stay.country} {ends_of(stay.days)} {stay.trip else ""}"
      used = "{stay.passport.number} {stay.passport.nationality} {ends_of(stay.passport.valid)}"
      facts.push("{name} stays {stay.area} {row} on {used}")
    }

    for gig in player.concerts {
      facts.push("{name} plays {gig.source} {gig.name} {date_of(gig.day)} {gig.country}")
    }
  }

  Set.of(facts.map(fact => plain(fact)))
}

// Puts `new_bytes` in place of one byte of a file, or with none, cuts the file off there. Returns
// whether the files were accepted.
fn check_damage(file: Int, index: Int, new_bytes: List<u8>?) -> Bool {
  var texts = Map<Text, Text>()
  for (name, contents) in example { texts[name] = contents.utf8_lossy() }
  (damaged, bytes) = example[file]
  rest = if new_bytes is some(put) { concat([put, bytes[index + 1..]]) } else { List<u8>() }
  texts[damaged] = concat([bytes[..index], rest]).utf8_lossy()

  plan = tour_from(texts) catch e {
    // The mistake is on a real line, and isn't blamed on one that was read before the damage,
    // unless it names the damaged one too.
    line = bytes[..index].count(byte => byte == '\n') + 1
    expect 1 <= e.source.line <= max(texts[e.source.file].lines().size, 1)
    expect (reading_order.find(e.source.file) else -1, e.source.line)
        >= (reading_order.find(damaged) else -1, line)
      or e.message.contains("({damaged}:{line})")
      or e.message == "there are no players"
    return false
  }

  (said, loaded) = (facts_in_files(texts), facts_in_tour(plan))
  expect said.difference(loaded).keys() == [] and loaded.difference(said).keys() == []
  expect report.write(plan).text.ends_with(" not checked.\n")
  true
}

test "damaged input is refused, or read as it stands" (file: u8, position: u16, new_byte: u8?) {
  at = Int(file) % example.size
  new_bytes: List<u8>? = if new_byte is some(byte) { [byte] } else { none }
  _ = check_damage(at, Int(position) % example[at].1.size, new_bytes)
}

test "each likely slip, at every byte, is refused or read as it stands" {
  set_time_limit(120s)
  var accepted = 0
  for file, (_, contents) in example {
    for index in 0..contents.size {
      accepted += Int(check_damage(file, index, none))
      for slip in ["", " ", ",", ";", "\"", "\n", "\r", "0", "9", "x"] {
        accepted += Int(check_damage(file, index, copy slip.bytes))
      }
    }
  }

  expect accepted >= 1000
}
