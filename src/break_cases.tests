// Cases for --breaks.
import server/scenarios
import ./cases { Case, not_all_cleared }

test "a break may put off joining, and miss a concert that wasn't at risk" with scenarios {
  files = Case {
    countries: "country,area\nFrance,Schengen\nGermany,Schengen\nSpain,Schengen",
    rules: "nationality,destination,visa,limits\nUK,Schengen,no,90 in 180",
    passports: """
      player,passport,nationality,issued,expires
      Ann,PA,UK,2022-01-01,2032-01-01
      Bo,PB,UK,2022-01-01,2032-01-01
      """,
    earlier: "players,country,arrive,depart\nAnn,Spain,2026-11-01,2027-01-24",
    itinerary: """
      players,country,arrive,depart
      Ann,France,2027-03-01,2027-03-04
      Ann,Germany,2027-03-04,2027-03-10
      Bo,France,2027-03-01,2027-03-04
      Bo,Germany,2027-03-04,2027-03-10
      """,
    concerts: """
      concert,date,country,players
      Paris,2027-03-02,France,Ann; Bo
      Berlin,2027-03-07,Germany,Ann; Bo
      Munich,2027-03-09,Germany,Ann; Bo
      """,
  }

  report = """
    Ann: PROBLEM on 2027-03-06 in Germany (Schengen)
      This makes 91 days in Schengen out of the last 180. The limit is 90.
      Trips that contribute:
        2026-11-01 to 2027-01-24  Spain    adds 85 days  earlier.csv:2
        2027-03-01 to 2027-03-04  France   adds 4 days   itinerary.csv:2
        2027-03-04 to 2027-03-10  Germany  adds 2 days   itinerary.csv:3
      Concerts at risk:
        2027-03-07  Berlin (Germany)
        2027-03-09  Munich (Germany)
      Best break:
        Join in Germany on 2027-03-06 (itinerary.csv:3)
        Miss 2027-03-02  Paris (France)

    Concerts at risk:
      2027-03-07  Berlin (Germany): Ann
      2027-03-09  Munich (Germany): Ann

    Deputies needed:
      2027-03-02  Paris (France): Ann

    Cleared:
      Bo

    2 players: 1 cleared, 1 with a problem, 0 unknown, 0 not checked.
    """
  expect files.run("--breaks tour") == not_all_cleared(report)
}

test "coming back after a break spends another entry" with scenarios {
  files = Case {
    countries: "country,area\nFrance,Schengen\nItaly,Schengen\nTurkey,",
    rules: """
      nationality,destination,visa
      China,Schengen,yes
      China,Turkey,yes
      """,
    passports: """
      player,passport,nationality,issued,expires
      Ann,PA,China,2022-01-01,2032-01-01
      Bo,PB,China,2022-01-01,2032-01-01
      """,
    visas: """
      visa,passport,destination,from,until,entries
      V1,PA,Schengen,2027-01-01,2027-12-31,2
      V2,PB,Schengen,2027-01-01,2027-12-31,1
      """,
    itinerary: """
      players,country,arrive,depart
      Ann,France,2027-03-01,2027-03-05
      Ann,Turkey,2027-03-05,2027-03-08
      Ann,Italy,2027-03-08,2027-03-12
      Bo,France,2027-03-01,2027-03-05
      Bo,Turkey,2027-03-05,2027-03-08
      Bo,Italy,2027-03-08,2027-03-12
      """,
    concerts: """
      concert,date,country,players
      Paris,2027-03-05,France,Ann; Bo
      Istanbul,2027-03-06,Turkey,Ann; Bo
      Milan,2027-03-08,Italy,Ann; Bo
      """,
  }

  report = """
    Ann: PROBLEM on 2027-03-05 in Turkey
      Turkey needs a visa, and passport PA has none for it.
      Trips that contribute:
        2027-03-05 to 2027-03-08  Turkey  itinerary.csv:3
      Concerts at risk:
        2027-03-06  Istanbul (Turkey)
        2027-03-08  Milan (Italy)
      Best break:
        Leave France on 2027-03-05 (itinerary.csv:2)
        Join in Italy on 2027-03-08 (itinerary.csv:4)
        Use visa V1 on 2027-03-01
        Use visa V1 on 2027-03-08
        Miss 2027-03-06  Istanbul (Turkey)

    Bo: PROBLEM on 2027-03-05 in Turkey
      Turkey needs a visa, and passport PB has none for it.
      Trips that contribute:
        2027-03-05 to 2027-03-08  Turkey  itinerary.csv:6
      Concerts at risk:
        2027-03-06  Istanbul (Turkey)
        2027-03-08  Milan (Italy)
      Best break:
        Leave France on 2027-03-05 (itinerary.csv:5)
        Use visa V2 on 2027-03-01
        Miss 2027-03-06  Istanbul (Turkey)
        Miss 2027-03-08  Milan (Italy)

    Concerts at risk:
      2027-03-06  Istanbul (Turkey): Ann; Bo
      2027-03-08  Milan (Italy): Ann; Bo

    Deputies needed:
      2027-03-06  Istanbul (Turkey): Ann; Bo
      2027-03-08  Milan (Italy): Bo

    2 players: 0 cleared, 2 with a problem, 0 unknown, 0 not checked.
    """
  expect files.run("--breaks tour") == not_all_cleared(report)
}

test "a break that misses no concert needs no deputy" with scenarios {
  files = Case {
    countries: "country,area\nFrance,Schengen\nGermany,Schengen",
    rules: "nationality,destination,visa,days_per_visit\nUK,Schengen,no,5",
    passports: "player,passport,nationality,issued,expires\nAnn,PA,UK,2022-01-01,2032-01-01",
    itinerary: """
      players,country,arrive,depart
      Ann,France,2027-03-01,2027-03-04
      Ann,Germany,2027-03-04,2027-03-07
      """,
    concerts: """
      concert,date,country,players
      Paris,2027-03-01,France,Ann
      Berlin,2027-03-07,Germany,Ann
      """,
  }

  report = """
    Ann: PROBLEM on 2027-03-06 in Germany (Schengen)
      This is day 6 of a visit to Schengen. The limit is 5 days a visit.
      Trips that contribute:
        2027-03-01 to 2027-03-04  France   adds 4 days  itinerary.csv:2
        2027-03-04 to 2027-03-07  Germany  adds 2 days  itinerary.csv:3
      Concerts at risk:
        2027-03-07  Berlin (Germany)
      Best break:
        Leave Germany on 2027-03-05 (itinerary.csv:3)
        Join in Germany on 2027-03-07 (itinerary.csv:3)

    Concerts at risk:
      2027-03-07  Berlin (Germany): Ann

    1 player: 0 cleared, 1 with a problem, 0 unknown, 0 not checked.
    """
  expect files.run("--breaks tour") == not_all_cleared(report)
}

test "a break may end a visit early for a passport, or begin it late for a visa" with scenarios {
  files = Case {
    countries: "country,area\nFrance,Schengen\nGermany,Schengen",
    rules: """
      nationality,destination,visa,months_after_exit
      UK,Schengen,no,3
      China,Schengen,yes,
      """,
    passports: """
      player,passport,nationality,issued,expires
      Ann,PA,UK,2022-01-01,2027-06-07
      Bo,PB,China,2022-01-01,2032-01-01
      """,
    visas: "visa,passport,destination,from,until,entries\nV1,PB,Schengen,2027-03-04,2027-12-31,1",
    itinerary: """
      players,country,arrive,depart
      Ann,France,2027-03-01,2027-03-04
      Ann,Germany,2027-03-04,2027-03-10
      Bo,France,2027-03-01,2027-03-04
      Bo,Germany,2027-03-04,2027-03-10
      """,
    concerts: """
      concert,date,country,players
      Paris,2027-03-02,France,Ann; Bo
      Berlin,2027-03-06,Germany,Ann; Bo
      Munich,2027-03-09,Germany,Ann; Bo
      """,
  }

  report = """
    Ann: PROBLEM on 2027-03-01 in France (Schengen)
      Passport PA expires on 2027-06-07. It must last until 2027-06-10, 3 months after leaving Schengen on 2027-03-10.
      Trips that contribute:
        2027-03-01 to 2027-03-04  France   itinerary.csv:2
        2027-03-04 to 2027-03-10  Germany  itinerary.csv:3
      Concerts at risk:
        2027-03-02  Paris (France)
        2027-03-06  Berlin (Germany)
        2027-03-09  Munich (Germany)
      Best break:
        Leave Germany on 2027-03-07 (itinerary.csv:3)
        Miss 2027-03-09  Munich (Germany)

    Bo: PROBLEM on 2027-03-01 in France (Schengen)
      Visa V1 is valid from 2027-03-04 to 2027-12-31, and not on entering Schengen on 2027-03-01.
      Trips that contribute:
        2027-03-01 to 2027-03-04  France  itinerary.csv:4
      Concerts at risk:
        2027-03-02  Paris (France)
        2027-03-06  Berlin (Germany)
        2027-03-09  Munich (Germany)
      Best break:
        Join in France on 2027-03-04 (itinerary.csv:4)
        Use visa V1 on 2027-03-04
        Miss 2027-03-02  Paris (France)

    Concerts at risk:
      2027-03-02  Paris (France): Ann; Bo
      2027-03-06  Berlin (Germany): Ann; Bo
      2027-03-09  Munich (Germany): Ann; Bo

    Deputies needed:
      2027-03-02  Paris (France): Bo
      2027-03-09  Munich (Germany): Ann

    2 players: 0 cleared, 2 with a problem, 0 unknown, 0 not checked.
    """
  expect files.run("--breaks tour") == not_all_cleared(report)
}

test "a break may part the journey from a visit that began earlier" with scenarios {
  files = Case {
    countries: "country,area\nFrance,Schengen",
    rules: "nationality,destination,visa,days_per_visit\nUK,Schengen,no,30",
    passports: "player,passport,nationality,issued,expires\nAnn,PA,UK,2022-01-01,2032-01-01",
    earlier: "players,country,arrive,depart\nAnn,France,2027-01-31,2027-03-01",
    itinerary: "players,country,arrive,depart\nAnn,France,2027-03-01,2027-03-06",
    concerts: """
      concert,date,country,players
      Paris,2027-03-02,France,Ann
      Lyon,2027-03-05,France,Ann
      """,
  }

  report = """
    Ann: PROBLEM on 2027-03-02 in France (Schengen)
      This is day 31 of a visit to Schengen. The limit is 30 days a visit.
      Trips that contribute:
        2027-01-31 to 2027-03-01  France  adds 30 days  earlier.csv:2
        2027-03-01 to 2027-03-06  France  adds 1 day    itinerary.csv:2
      Concerts at risk:
        2027-03-02  Paris (France)
        2027-03-05  Lyon (France)
      Best break:
        Join in France on 2027-03-03 (itinerary.csv:2)
        Miss 2027-03-02  Paris (France)

    Concerts at risk:
      2027-03-02  Paris (France): Ann
      2027-03-05  Lyon (France): Ann

    Deputies needed:
      2027-03-02  Paris (France): Ann

    1 player: 0 cleared, 1 with a problem, 0 unknown, 0 not checked.
    """
  expect files.run("--breaks tour") == not_all_cleared(report)
}

test "an unknown player gets a break if one would do, and an unchecked one gets nothing"
    with scenarios {
  files = Case {
    countries: "country,area\nFrance,Schengen\nSerbia,",
    rules: "nationality,destination,visa,limits\nUK,Schengen,no,90 in 180",
    passports: """
      player,passport,nationality,issued,expires
      Ann,PA,UK,2022-01-01,2032-01-01
      Bo,PB,Brazil,2022-01-01,2032-01-01
      Cy,PC,UK,2022-01-01,2032-01-01
      """,
    itinerary: """
      players,country,arrive,depart
      Ann,France,2027-03-01,2027-03-04
      Ann,Serbia,2027-03-04,2027-03-06
      Bo,France,2027-03-01,2027-03-04
      Bo,Serbia,2027-03-04,2027-03-06
      """,
    concerts: """
      concert,date,country,players
      Paris,2027-03-02,France,Ann; Bo
      Belgrade,2027-03-05,Serbia,Ann; Bo
      """,
  }

  report = """
    Ann: UNKNOWN on 2027-03-04 in Serbia
      No rule was supplied for UK passports in Serbia.
      Trips that contribute:
        2027-03-04 to 2027-03-06  Serbia  itinerary.csv:3
      Concerts at risk:
        2027-03-05  Belgrade (Serbia)
      Best break:
        Leave France on 2027-03-04 (itinerary.csv:2)
        Miss 2027-03-05  Belgrade (Serbia)

    Bo: UNKNOWN on 2027-03-01 in France (Schengen)
      No rule was supplied for Brazil passports in Schengen.
      Trips that contribute:
        2027-03-01 to 2027-03-04  France  itinerary.csv:4
      Concerts at risk:
        2027-03-02  Paris (France)
        2027-03-05  Belgrade (Serbia)
      No single break would do.

    Cy: NOT CHECKED, with no stay in itinerary.csv

    Missing rules:
      UK passports in Serbia: Ann
      Brazil passports in Schengen: Bo
      Brazil passports in Serbia: Bo

    Concerts at risk:
      2027-03-02  Paris (France): Bo
      2027-03-05  Belgrade (Serbia): Ann; Bo

    Deputies needed:
      2027-03-02  Paris (France): Bo
      2027-03-05  Belgrade (Serbia): Ann; Bo

    3 players: 0 cleared, 0 with a problem, 2 unknown, 1 not checked.
    """
  expect files.run("--breaks tour") == not_all_cleared(report)
}

test "a break that takes a date-line flight also takes the day that it gained" with scenarios {
  files = Case {
    countries: "country,area\nJapan,\nUSA,\nCanada,",
    rules: """
      nationality,destination,visa
      China,Japan,no
      China,USA,yes
      China,Canada,no
      """,
    passports: "player,passport,nationality,issued,expires\nAnn,PA,China,2022-01-01,2032-01-01",
    itinerary: """
      players,country,arrive,depart,date_line
      Ann,Japan,2027-03-01,2027-03-05,
      Ann,USA,2027-03-04,2027-03-04,yes
      Ann,Canada,2027-03-04,2027-03-09,
      """,
    concerts: """
      concert,date,country,players
      Tokyo,2027-03-05,Japan,Ann
      Vancouver,2027-03-06,Canada,Ann
      """,
  }

  report = """
    Ann: PROBLEM on 2027-03-04 in USA
      USA needs a visa, and passport PA has none for it.
      Trips that contribute:
        2027-03-04 to 2027-03-04  USA  itinerary.csv:3
      Concerts at risk:
        2027-03-06  Vancouver (Canada)
      Best break:
        Leave Japan on 2027-03-05 (itinerary.csv:2)
        Join in Canada on 2027-03-05 (itinerary.csv:4)

    Concerts at risk:
      2027-03-06  Vancouver (Canada): Ann

    1 player: 0 cleared, 1 with a problem, 0 unknown, 0 not checked.
    """
  expect files.run("--breaks tour") == not_all_cleared(report)
}

test "a break is searched for in 400 days, and not in 401" with scenarios {
  files = Case {
    countries: "country,area\nFrance,Schengen",
    rules: "nationality,destination,visa,limits\nUK,Schengen,no,399 in 500",
    passports: """
      player,passport,nationality,issued,expires
      Ann,PA,UK,2022-01-01,2032-01-01
      Bo,PB,UK,2022-01-01,2032-01-01
      """,
    itinerary: """
      players,country,arrive,depart
      Ann,France,2027-01-01,2028-02-04
      Bo,France,2027-01-01,2028-02-05
      """,
    concerts: """
      concert,date,country,players
      Paris,2027-01-10,France,Ann; Bo
      Lyon,2027-12-01,France,Ann; Bo
      Nice,2028-02-05,France,Bo
      """,
  }

  report = """
    Ann: PROBLEM on 2028-02-04 in France (Schengen)
      This makes 400 days in Schengen out of the last 500. The limit is 399.
      Trips that contribute:
        2027-01-01 to 2028-02-04  France  adds 400 days  itinerary.csv:2
      No concerts are at risk.
      Best break:
        Leave France on 2028-02-03 (itinerary.csv:2)

    Bo: PROBLEM on 2028-02-04 in France (Schengen)
      This makes 400 days in Schengen out of the last 500. The limit is 399.
      Trips that contribute:
        2027-01-01 to 2028-02-05  France  adds 400 days  itinerary.csv:3
      Concerts at risk:
        2028-02-05  Nice (France)
      Too long to search for a break.

    Concerts at risk:
      2028-02-05  Nice (France): Bo

    Deputies needed:
      2028-02-05  Nice (France): Bo

    2 players: 0 cleared, 2 with a problem, 0 unknown, 0 not checked.
    """
  expect files.run("--breaks tour") == not_all_cleared(report)
}
