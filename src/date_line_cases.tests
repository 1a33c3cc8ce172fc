// Cases for flights across the date line.
import server/scenarios
import ./cases { Case, all_cleared, not_all_cleared, refused }

const chinese_passport =
  "player,passport,nationality,issued,expires\nAnn,P1,China,2022-01-01,2032-01-01"

// Ann may go to four countries around the Pacific, and needs a visa for at most one.
fn pacific(visa_for: Str = "") -> Case {
  rules = ["Japan", "Korea", "USA", "Canada"].map(
    country => "China,{country},{if country == visa_for { "yes" } else { "no" }},\n"
  )
  Case {
    countries: "country,area",
    rules: "nationality,destination,visa,limits\n{rules.join("")}",
    passports: chinese_passport,
  }
}

test "a side trip isn't taken for a flight across the date line" with scenarios {
  files = Case {
    rules: "nationality,destination,visa,limits\nChina,Schengen,yes,\nChina,UK,no,",
    passports: chinese_passport,
    visas: "visa,passport,destination,from,until,entries\nV1,P1,Schengen,2027-01-01,2027-12-31,1",
    itinerary: """
      players,country,arrive,depart
      Ann,France,2027-03-01,2027-03-05
      Ann,UK,2027-03-04,2027-03-05
      """,
    concerts: "concert,date,country,players\nParis,2027-03-05,France,Ann",
  }

  message = "itinerary.csv:3: Ann is still in France (itinerary.csv:2) until 2027-03-05; "
    + `for a flight east across the date line, write "yes" under "date_line", `
    + "or for a side trip, split the stay in France around it"
  expect files.run() == refused(message)
}

test "a problem just before the date line puts the concerts beyond it at risk" with scenarios {
  files = Case {
    ..pacific(visa_for: "Korea"),
    itinerary: """
      players,country,arrive,depart,date_line
      Ann,Japan,2027-03-01,2027-03-05,
      Ann,Korea,2027-03-05,2027-03-05,no
      Ann,USA,2027-03-04,2027-03-05,yes
      """,
    concerts: "concert,date,country,players\nHonolulu,2027-03-04,USA,Ann",
  }

  report = """
    Ann: PROBLEM on 2027-03-05 in Korea
      Korea needs a visa, and passport P1 has none for it.
      Trips that contribute:
        2027-03-05 to 2027-03-05  Korea  itinerary.csv:3
      Concerts at risk:
        2027-03-04  Honolulu (USA)

    Concerts at risk:
      2027-03-04  Honolulu (USA): Ann

    1 player: 0 cleared, 1 with a problem, 0 unknown, 0 not checked.
    """
  expect files.run() == not_all_cleared(report)
}

test "a problem just after the date line leaves the concerts before it safe" with scenarios {
  files = Case {
    ..pacific(visa_for: "USA"),
    itinerary: """
      players,country,arrive,depart,date_line
      Ann,Japan,2027-03-01,2027-03-05,
      Ann,Korea,2027-03-05,2027-03-05,
      Ann,USA,2027-03-04,2027-03-04,Yes
      Ann,Canada,2027-03-04,2027-03-09,
      """,
    concerts: """
      concert,date,country,players
      Tokyo,2027-03-05,Japan,Ann
      Vancouver,2027-03-06,Canada,Ann
      """,
  }

  report = """
    Ann: PROBLEM on 2027-03-04 in USA
      USA needs a visa, and passport P1 has none for it.
      Trips that contribute:
        2027-03-04 to 2027-03-04  USA  itinerary.csv:4
      Concerts at risk:
        2027-03-06  Vancouver (Canada)

    Concerts at risk:
      2027-03-06  Vancouver (Canada): Ann

    1 player: 0 cleared, 1 with a problem, 0 unknown, 0 not checked.
    """
  expect files.run() == not_all_cleared(report)
}

test "rows away from a marked flight may be in any order" with scenarios {
  files = Case {
    ..pacific(visa_for: "USA"),
    visas: "visa,passport,destination,from,until,entries\nV1,P1,USA,2027-01-01,2027-12-31,2",
    earlier: """
      players,country,arrive,depart,date_line
      Ann,USA,2027-01-09,2027-01-09,yes
      Ann,Canada,2027-01-09,2027-01-15,
      Ann,Japan,2027-01-02,2027-01-10,
      """,
    itinerary: """
      players,country,arrive,depart,date_line
      Ann,Canada,2027-03-09,2027-03-12,
      Ann,USA,2027-03-05,2027-03-09,yes
      Ann,Japan,2027-03-01,2027-03-05,
      """,
  }

  report = """
    Cleared:
      Ann, using visa V1 on 2027-03-05

    1 player: 1 cleared, 0 with a problem, 0 unknown, 0 not checked.
    """
  expect files.run() == all_cleared(report)
}

test "a marked flight can't lead back into a stay that hasn't ended" with scenarios {
  files = Case {
    ..pacific(),
    itinerary: """
      players,country,arrive,depart,date_line
      Ann,Japan,2027-03-01,2027-03-05,
      Ann,USA,2027-03-04,2027-03-04,yes
      Ann,Japan,2027-03-04,2027-03-09,
      """,
  }

  expect files.run()
    == refused("itinerary.csv:4: Ann is still in Japan (itinerary.csv:2) until 2027-03-05")
}
