const countries = "country,area\nFrance,Schengen\nSpain,SCHENGEN\nThailand,\n"
const header = "nationality,destination,visa,limits\n"

fn mistake_in(country_rows: Str, rule_rows: Str) -> Text {
  _ = Atlas.read(countries + country_rows, header + rule_rows) catch e { return "{e}" }
  "no mistake"
}

test "a place is found however it's capitalized" {
  atlas = Atlas.read(countries, header + "UK,Japan,no,")
  expect atlas.find_listed("spain") == Place { country: "Spain", area: "Schengen" }
  expect atlas.find_listed("schengen") == Place { country: "Schengen", area: "Schengen" }
  expect atlas.find_listed("THAILAND") == Place { country: "Thailand", area: "Thailand" }
  expect atlas.find_listed("japan") == Place { country: "Japan", area: "Japan" }
  expect atlas.find_listed("Peru") is none
}

test "each column of a rule is read, for each of its nationalities" {
  text = "nationality,destination,visa,limits,days_per_visit,months_after_entry,months_after_exit,"
    + "max_passport_years\nUK; Brazil,schengen,Yes,90 in 180; 100 IN 365,30,6,3,10\n"
  rules = Atlas.read(countries, text).rules
  expect rules.size == 2
  expect rules.get(Scope { nationality: each("UK", "Brazil"), area: "Schengen" }) == Rule {
    needs_visa: true,
    days_per_visit: 30,
    limits: [Limit { days: 90, window: 180 }, Limit { days: 100, window: 365 }],
    passport: Demands { months_after_entry: 6, months_after_exit: 3, max_years: 10 },
  }
}

test "a country is in one area, and areas don't nest" {
  expect mistake_in("france,Alps", "") == "countries.csv:5: France is already in Schengen"
  expect mistake_in("France,", "") == "countries.csv:5: France is already in Schengen"
  expect mistake_in("Monaco,France", "") == "countries.csv:5: France is already in Schengen"
  expect mistake_in("Schengen,Europe", "")
    == "countries.csv:5: Schengen is already an area of its own"
}

test "an area is taken as meant once a second country or a rule names it" {
  atlas = Atlas.read(countries + "Kenya,EAC\nPeru,Andes", header + "UK,eac,no,")
  names = ["France", "Schengen", "Thailand", "Kenya", "Peru"]
  places = names.filter_map(name => atlas.find_listed(name))
  expect places.map(place => atlas.is_alone_in_area(place)) == [false, false, false, false, true]
}

test "a row for the area itself is a second one that names it" {
  own_row = each("Andes,", "andes,ANDES")
  atlas = Atlas.read(countries + "Peru,Andes\n{own_row}", header)
  expect not atlas.is_alone_in_area(Place { country: "Peru", area: "Andes" })
}

test "a rule that would be ignored is refused" {
  expect mistake_in("", "UK,France,no,")
    == "rules.csv:2: France is in Schengen, so the destination must be Schengen"
  expect mistake_in("", "UK,Japan,no,\nuk,JAPAN,yes,")
    == "rules.csv:3: there's already a rule for UK passports in Japan"
  expect mistake_in("", ";,Japan,no,") == `rules.csv:2: "nationality" is blank`
  expect mistake_in("", "UK,Japan,maybe,") == `rules.csv:2: "visa" must be yes or no, not "maybe"`
  limit = each("180 in 90", "0 in 0", "-1 in 5", "90", "90/180", "1 in 99999999")
  expect mistake_in("", "UK,Japan,no,{limit}").starts_with(`rules.csv:2: "limits" must be`)
}
