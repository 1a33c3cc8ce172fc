const passport_rows = """
  player,passport,nationality,issued,expires
  Ann Lee,A1,UK,2020-01-01,2030-01-01
  Bo,B1,UK,2020-01-01,2030-01-01
  Cy,C1,uk,2020-01-01,2030-01-01
  BO,B2,Brazil,2020-01-01,2030-01-01

  """

fn roster_with(more_passports: Str, visa_rows: Str) -> Roster {
  var atlas = Atlas.read("country,area\nFrance,Schengen", "nationality,destination,visa")
  visa_header = "visa,passport,destination,from,until,entries\n"
  Roster.read(passport_rows + more_passports, visa_header + visa_rows, edit atlas)
}

fn mistake_in(more_passports: Str, visa_rows: Str) -> Text {
  _ = roster_with(more_passports, visa_rows) catch e { return e.message }
  "no mistake"
}

fn numbers_of(choices: Choices) -> Text { choices.map(passport => passport.number).join("/") }

fn passports_for(cells: Str) -> Text { choices_in(roster_with("", ""), cells) }

// Gives the numbers of the passports that a row's players may travel on.
fn choices_in(people: Roster, cells: Str) -> Text {
  {
    rows =
      Layout { file: "f", required: ["players", "passports"] }.rows("players,passports\n{cells}")
    people.travelers_in(rows[0]).map(((_, choices)) => numbers_of(choices)).join(" ")
  } catch e {
    e.message
  }
}

test "a player has each passport and visa that's theirs" {
  members = roster_with(
    "",
    "V,b2,schengen,2027-01-01,2027-02-01,2\nW,B1,US,2027-01-01,2027-02-01,Multiple",
  ).members
  expect members.map(member => member.name) == ["Ann Lee", "Bo", "Cy"]
  expect members[2].passports[0].nationality == "UK"
  expect members[1].visas.map(visa => "{visa.passport} {visa.area}") == ["B2 Schengen", "B1 US"]
  expect members[1].visas.map(visa => visa.entries) == [2, none]
}

test "a document that's unclear is refused" {
  dates = "2020-01-01,2030-01-01"
  expect mistake_in("Di,a1,UK,{dates}", "") == "there's already a passport a1"
  expect mistake_in("Everyone,D1,UK,{dates}", "").starts_with(`"player" must be`)
  expect mistake_in("Di,D1,UK; Brazil,{dates}", "").starts_with(`"nationality" must be`)
  expect mistake_in("", "V,Z9,US,{dates},1") == "there's no passport Z9 in passports.csv"
  expect mistake_in("", "V,B1,US,{dates},1\nv,B2,US,{dates},1") == "Bo already has a visa v"
  expect mistake_in("", "V,B1,France,{dates},1").starts_with("France is in Schengen")
  expect mistake_in("", "None,B1,US,{dates},1").starts_with(`"visa" must be`)
  expect mistake_in("", "V,B1,US,{dates},") == `"entries" is blank`
  expect mistake_in("", "V,B1,US,{dates},{each("-1", "two")}").starts_with(`"entries" must be`)
}

test "a row is for some players, for everyone, or for everyone else" {
  expect passports_for("cy; ann  lee; Cy,") == "A1 C1"
  expect passports_for("Everyone,B2") == "A1 B2 C1"
  expect passports_for("everyone except Bo; Ann Lee,") == "C1"
  expect passports_for("everyone except Bob,") == "there's no player Bob in passports.csv"
  expect passports_for(each("everyone but Bo,", "everyone except,", "everyone except ;,"))
    .starts_with(`"players" must be`)
}

test "the choice of a passport is never guessed" {
  expect passports_for("Bo,") == `Bo has several passports, so name one under "passports"`
  expect passports_for("Bo,B1; B2") == "Bo can only enter on one passport"
  expect passports_for("Cy,B1") == "passport B1 is Bo's, who isn't in this row"
}

// Each row ends with "replaces".
fn renewed_roster(rows: [Str], visa_rows: Str = "") -> Roster {
  var atlas = Atlas.read("country,area", "nationality,destination,visa")
  Roster.read(
    "player,passport,nationality,issued,expires,replaces\n{rows.join("\n")}",
    "visa,passport,destination,from,until,entries\n{visa_rows}",
    edit atlas,
  )
}

fn renewal_mistake(rows: [Str], visa_rows: Str = "") -> Text {
  _ = renewed_roster(rows, visa_rows) catch e { return "{e.source.line}: {e.message}" }
  "no mistake"
}

const anns_first = "Ann,A1,UK,2020-01-01,2030-01-01,"

test "a renewal may come in any order and any case" {
  expect renewal_mistake(["ANN,A2,uk,2020-01-02,2030-01-01,a1", anns_first]) == "no mistake"
}

test "a passport only replaces an older one of the same player and nationality" {
  expect renewal_mistake([anns_first, "Ann,A2,UK,2027-01-01,2037-01-01,A9"])
    == "3: there's no passport A9 in passports.csv"
  expect renewal_mistake([anns_first, "Bo,B1,UK,2027-01-01,2037-01-01,A1"])
    == "3: passport B1 can't replace A1, which is Ann's"
  expect renewal_mistake([anns_first, "Ann,A2,Ireland,2027-01-01,2037-01-01,A1"])
    == "3: passport A2 can't replace A1, whose nationality is UK"
  expect renewal_mistake([anns_first, "Ann,A2,UK,{each("2020-01-01", "2019-12-31")},2037-01-01,A1"])
    == "3: passport A2 can't replace A1, which wasn't issued before it"
}

test "renewals can't fork or go round in a circle" {
  second = "Ann,A2,UK,2027-01-01,2037-01-01,A1"
  expect renewal_mistake([second, anns_first, "Ann,A3,UK,2026-01-01,2036-01-01,a1"])
    == "4: passport A3 can't replace A1, which A2 already replaces"
  expect renewal_mistake(["Ann,A1,UK,2020-01-01,2030-01-01,A1"])
    == "2: passport A1 can't replace A1, which wasn't issued before it"
  expect renewal_mistake([second, "Ann,A1,UK,2020-01-01,2030-01-01,A2"])
    == "3: passport A1 can't replace A2, which wasn't issued before it"
}

test "renewals are checked row by row, after the rest of their file and before the visas" {
  wrong = "Bo,B1,UK,2027-01-01,2037-01-01,A1"
  expect renewal_mistake([wrong, anns_first, anns_first]) == "4: there's already a passport A1"
  expect renewal_mistake([anns_first, wrong, "Ann,A2,UK,2027-01-01,2037-01-01,A9"], "V,Z9")
    == "3: passport B1 can't replace A1, which is Ann's"
}

test "a passport needn't be named only if all of the player's are one chain" {
  chain: List<Str> = [anns_first, "Ann,A2,UK,2027-01-01,2037-01-01,A1"]
  expect choices_in(renewed_roster(chain), "Ann,") == "A1/A2"
  expect choices_in(renewed_roster(chain), "Ann,a1") == "A1"

  others: List<Str> = ["Ann,A3,UK,2021-01-01,2031-01-01,", "Ann,A4,UK,2028-01-01,2038-01-01,A3"]
  expect choices_in(renewed_roster(chain + others[..each(1, 2)]), "Ann,")
    == `Ann has several passports, so name one under "passports"`
}
