// Reads the players and their documents, and works out whom and what a row refers to.
import unicode
import ./atlas { Atlas }
import ./passports { Choices, Passport }
import ./sheet { Layout, Row, items, key_of }
import ./visas { Entries, Visa }

pub const passports_file = Layout {
  file: "passports.csv",
  required: ["player", "passport", "nationality", "issued", "expires"],
  optional: ["replaces"],
}

pub const visas_file = Layout {
  file: "visas.csv",
  required: ["visa", "passport", "destination", "from", "until", "entries"],
}

pub data Member { name: Text, passports: List<Passport> = [], visas: List<Visa> = [] }

// `holder` is a position in the roster's members.
data Held { holder: Size, passport: Passport }

pub type Roster {
  pub readonly members: List<Member> = [],
  positions: Map<Text, Size> = Map(),
  by_number: Map<Text, Held> = Map(),
  replaced_by: Map<Text, Text> = Map(),  // Both numbers are spelled as in their own rows.
}

pub fn Roster.read(passports: Str, visas: Str, edit atlas: Atlas) -> Roster {
  var roster = Roster {}
  rows = passports_file.rows(passports)
  for row in rows { roster.add_passport(row, edit atlas) }
  if roster.members.is_empty() {
    fail passports_file.header_mistake(passports, "there are no players")
  }

  for row in rows { roster.add_renewal(row) }
  for row in visas_file.rows(visas) { roster.add_visa(row, edit atlas) }
  roster
}

fn Roster.add_passport(edit self, row: Row, edit atlas: Atlas) {
  for column in ["player", "passport", "nationality"] {
    if row.text(column).has(';') { fail row.bad_cell(column, "one name, with no semicolon") }
  }

  name = row.text("player")
  if key_of(name).words().first() == "everyone" { fail row.bad_cell("player", "one player's name") }
  number = row.text("passport")
  if @by_number.has(key_of(number)) { fail row.mistake("there's already a passport {number}") }

  nationality = atlas.nationality(row.text("nationality"))
  passport = Passport { number, nationality, valid: row.span("issued", "expires") }
  holder = @positions.get_or_insert(key_of(name), @members.size)
  if holder == @members.size { @members.push(Member { name }) }
  @members[holder].passports.push(passport)
  @by_number[key_of(number)] = Held { holder, passport }
}

// A renewal may be above the passport that it replaces, so they all have to be added first.
fn Roster.add_renewal(edit self, row: Row) {
  number = row.cell("replaces") else return
  Held { holder, passport: renewal } = @find_passport(row, row.text("passport"))
  Held { holder: owner, passport: replaced } = @find_passport(row, number)
  refusal = "passport {renewal.number} can't replace {replaced.number}"
  if owner != holder {
    fail row.mistake("{refusal}, which is {@members[owner].name}'s")
  }

  if replaced.nationality != renewal.nationality {
    fail row.mistake("{refusal}, whose nationality is {replaced.nationality}")
  }

  if replaced.valid.first >= renewal.valid.first {
    fail row.mistake("{refusal}, which wasn't issued before it")
  }

  if @replaced_by.get(replaced.number) is some(other) {
    fail row.mistake("{refusal}, which {other} already replaces")
  }

  @replaced_by[replaced.number] = renewal.number
}

fn Roster.add_visa(edit self, row: Row, edit atlas: Atlas) {
  name = row.text("visa")
  if key_of(name) == "none" { fail row.bad_cell("visa", "the visa's number or name") }
  Held { holder, passport } = @find_passport(row, row.text("passport"))
  if @members[holder].visas.any(visa => key_of(visa.name) == key_of(name)) {
    fail row.mistake("{@members[holder].name} already has a visa {name}")
  }

  area = atlas.destination(row)
  @members[holder].visas.push(Visa {
    name,
    passport: passport.number,
    area,
    valid: row.span("from", "until"),
    entries: read_entries(row),
  })
}

fn read_entries(row: Row) -> Entries? {
  text = row.text("entries")
  if key_of(text) == "multiple" { return none }
  if text.to_int() is some(entries) and entries >= 0 { return entries }
  fail row.bad_cell("entries", "a whole number or \"multiple\"")
}

fn Roster.find_passport(self, row: Row, number: Str) -> Held {
  @by_number.get(key_of(number))
    else fail row.mistake("there's no passport {number} in passports.csv")
}

// Reads "Ann; Bo", "everyone" or "everyone except Ann; Bo", as positions in `members`.
pub fn Roster.players_in(self, row: Row) -> List<Size> {
  text = row.text("players")
  words = unicode.words(text)
  is_everyone = key_of(words[0]) == "everyone"
  names = if not is_everyone {
    row.list("players").map(name => copy name)
  } else if words.size == 1 {
    List<Text>()
  } else {
    rest = words[2..].join(" ")
    if key_of(words[1]) != "except" or items(rest).is_empty() {
      fail row.bad_cell("players", "names, \"everyone\", or \"everyone except\" and names")
    }

    items(rest).map(name => copy name)
  }

  var is_named = List.filled(@members.size, false)
  for name in names {
    at = @positions.get(key_of(name))
      else fail row.mistake("there's no player {name} in passports.csv")
    is_named[at] = true
  }

  var players = List<Size>()
  for at in 0..@members.size {
    if is_named[at] != is_everyone { players.push(at) }
  }

  players
}

// Returns each of a row's players with the passports that they may travel on.
pub fn Roster.travelers_in(self, row: Row) -> List<(Size, Choices)> {
  claim if succeeds {
    @players_in(row) returns players and result.map(found => found.0) == players
  }

  players = @players_in(row)
  var chosen = Map<Size, Choices>()
  for number in items(row.cell("passports") else "") {
    Held { holder, passport } = @find_passport(row, number)
    name = @members[holder].name
    if not players.has(holder) {
      fail row.mistake("passport {number} is {name}'s, who isn't in this row")
    }

    if chosen.has(holder) { fail row.mistake("{name} can only enter on one passport") }
    chosen[holder] = [passport]
  }

  players.map(at => {
    if chosen.get(at) is some(named) { return (at, named) }
    member = @members[at]
    if not @is_one_chain(member.passports) {
      fail row.mistake("{member.name} has several passports, so name one under \"passports\"")
    }

    (at, member.passports)
  })
}

// Renewals can't fork or go round in a circle, so each chain has just one passport that's not
// replaced.
fn Roster.is_one_chain(self, held: [Passport]) -> Bool {
  held.count(passport => not @replaced_by.has(passport.number)) == 1
}
