// Cases for shared areas: which one a country is in, and moving inside one.
import server/scenarios
import ./cases { Case, all_cleared, refused }

test "a misspelled area is refused, however often its row is repeated" with scenarios {
  repeats = each("", "Spain,Shengen", "Spain,Shengen\nSPAIN,shengen")
  files = Case {
    countries: "country,area\nFrance,Schengen\nSpain,Shengen\n{repeats}",
    rules: "nationality,destination,visa,limits\nUK,Schengen,no,90 in 180",
    earlier: "players,country,arrive,depart\nAnn,Spain,2026-11-01,2027-01-29",
  }

  message = `earlier.csv:2: Spain is in "Shengen", which no other country and no rule names; `
    + "check its spelling in countries.csv, or leave it blank"
  expect files.run() == refused(message)
}

test "earlier stays that no rule counts are listed, and change no verdict" with scenarios {
  files = Case {
    countries: "country,area\nFrance,Schengen\nItaly,Schengn\nMalta,Schengn\nSpain,",
    rules: "nationality,destination,visa,limits\nUK,Schengen,no,90 in 180\nChina,Serbia,no,",
    earlier: """
      players,country,arrive,depart
      Ann,spain,2026-11-01,2027-01-28
      Ann,Italy,2026-10-01,2026-10-03
      Ann,Serbia,2026-10-10,2026-10-12
      Ann,Spain,2027-02-05,2027-02-06
      Ann,France,2027-02-10,2027-02-12
      """,
    concerts: "concert,date,country,players\nParis,2027-03-05,France,Ann",
  }

  report = """
    Cleared:
      Ann

    Earlier stays that no rule counts:
      Spain
      Italy (Schengn)

    1 player: 1 cleared, 0 with a problem, 0 unknown, 0 not checked.
    """
  expect files.run() == all_cleared(report)
}

test "an earlier stay is accepted once a rule or a second country names its area" with scenarios {
  files = Case {
    countries: """
      country,area
      France,Schengen
      Spain,Schengen
      Kenya,EAC
      Peru,Andes
      Chile,andes
      """,
    rules: """
      nationality,destination,visa,limits
      UK,Schengen,no,90 in 180
      Brazil,eac,no,
      Brazil,Japan,no,
      """,
    earlier: """
      players,country,arrive,depart
      Ann,Kenya,2026-10-01,2026-10-05
      Ann,PERU,2026-11-01,2026-11-05
      Ann,Japan,2026-12-01,2026-12-05
      """,
  }

  report = """
    Cleared:
      Ann

    Earlier stays that no rule counts:
      Peru (Andes)

    1 player: 1 cleared, 0 with a problem, 0 unknown, 0 not checked.
    """
  expect files.run() == all_cleared(report)
}

test "a visa for a country doesn't stand in for its row in countries.csv" with scenarios {
  files = Case {
    rules: "nationality,destination,visa,limits\nUK,Schengen,no,90 in 180",
    visas: "visa,passport,destination,from,until,entries\nV,P1,Italy,2027-01-01,2027-06-30,1",
    earlier: "players,country,arrive,depart\nAnn,Italy,2027-01-05,2027-01-10",
  }

  expect files.run()
    == refused("earlier.csv:2: add Italy to countries.csv, with its shared area if it's in one")
}

test "a night between two stays in one area is refused as unclear" with scenarios {
  files = Case {
    rules: "nationality,destination,visa,limits\nUK,Schengen,no,90 in 180",
    itinerary: """
      players,country,arrive,depart
      Ann,France,2027-03-01,2027-03-05
      Ann,Spain,2027-03-06,2027-03-09
      """,
  }

  message = "itinerary.csv:3: Ann leaves France (itinerary.csv:2) the day before this; "
    + "make the dates meet if the night is spent in Schengen, "
    + "or add a stay for where it's spent"
  expect files.run() == refused(message)
}
