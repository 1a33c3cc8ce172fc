// Cases for which area a country is in, and for the countries that may have been left out of one.
import server/scenarios
import ./cases { Case, all_cleared, refused }

test "a misspelled area is refused, however often its row is repeated" with scenarios {
  repeats = each("", "Spain,Shengen", "Spain,Shengen\nSPAIN,shengen")
  files = Case {
    countries: "country,area\nFrance,Schengen\nSpain,Shengen\n{repeats}",
    rules: "nationality,destination,visa,limits\nUK,Schengen,no,90 in 180",
    earlier: "players,country,arrive,depart\nAnn,Spain,2026-11-01,2027-01-29",
  }

  message = `earlier.csv:2: Spain is in "Shengen", which no other country and no rule names; `
    + "check its spelling in countries.csv, or leave it blank"
  expect files.run() == refused(message)
}

test "earlier stays that no rule counts are listed, and change no verdict" with scenarios {
  files = Case {
    countries: "country,area\nFrance,Schengen\nItaly,Schengn\nMalta,Schengn\nSpain,",
    rules: "nationality,destination,visa,limits\nUK,Schengen,no,90 in 180\nChina,Serbia,no,",
    earlier: """
      players,country,arrive,depart
      Ann,spain,2026-11-01,2027-01-28
      Ann,Italy,2026-10-01,2026-10-03
      Ann,Serbia,2026-10-10,2026-10-12
      Ann,Spain,2027-02-05,2027-02-06
      Ann,France,2027-02-10,2027-02-12
      """,
    concerts: "concert,date,country,players\nParis,2027-03-05,France,Ann",
  }

  report = """
    Cleared:
      Ann

    Earlier stays that no rule counts:
      Spain
      Italy (Schengn)

    1 player: 1 cleared, 0 with a problem, 0 unknown, 0 not checked.
    """
  expect files.run() == all_cleared(report)
}
