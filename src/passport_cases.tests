// Cases for a passport's dates, and for renewals.
import server/scenarios
import ./cases { Case, all_cleared, not_all_cleared, refused }

const schengen_and_turkey = Case {
  countries: "country,area\nFrance,Schengen\nSpain,Schengen\nTurkey,",
  rules: """
    nationality,destination,visa,limits,months_after_entry,months_after_exit
    UK; Ireland,Schengen,no,90 in 180,,3
    China,Schengen,yes,90 in 180,,3
    UK,Turkey,no,,6,
    """,
}

test "a renewal needn't be named on any row" with scenarios {
  files = Case {
    ..schengen_and_turkey,
    passports: """
      player,passport,nationality,issued,expires,replaces
      Ann,A1,UK,2017-06-01,2027-06-01,
      Bo,B1,UK,2022-01-01,2032-01-01,
      Ann,A2,UK,2027-02-10,2037-02-10,A1
      """,
    earlier: "players,country,arrive,depart,passports,visa\nAnn,Spain,2026-12-01,2026-12-10,,",
    itinerary: "players,country,arrive,depart,passports\neveryone,France,2027-03-01,2027-03-08,",
    concerts: "concert,date,country,players\nParis,2027-03-02,France,everyone",
  }

  report = """
    Cleared:
      Ann
      Bo

    2 players: 2 cleared, 0 with a problem, 0 unknown, 0 not checked.
    """
  expect files.run() == all_cleared(report)
}

test "a renewal is used from the day of its issue" with scenarios {
  files = Case {
    ..schengen_and_turkey,
    passports: """
      player,passport,nationality,issued,expires,replaces
      Ann,A1,UK,2017-08-01,2027-08-01,
      Ann,A2,UK,2027-03-10,2037-03-10,A1
      Bo,B1,UK,2017-08-01,2027-08-01,
      Bo,B2,UK,2027-03-11,2037-03-11,B1
      """,
    itinerary: """
      players,country,arrive,depart,passports
      everyone,France,2027-03-01,2027-03-04,
      everyone,Turkey,2027-03-10,2027-03-10,
      """,
    concerts: """
      concert,date,country,players
      Paris,2027-03-02,France,everyone
      Istanbul,2027-03-10,Turkey,everyone
      """,
  }

  report = """
    Bo: PROBLEM on 2027-03-10 in Turkey
      Passport B1 expires on 2027-08-01. It must last until 2027-09-10, 6 months after entering Turkey on 2027-03-10.
      Trips that contribute:
        2027-03-10 to 2027-03-10  Turkey  itinerary.csv:3
      Concerts at risk:
        2027-03-10  Istanbul (Turkey)

    Concerts at risk:
      2027-03-10  Istanbul (Turkey): Bo

    Cleared:
      Ann

    2 players: 1 cleared, 1 with a problem, 0 unknown, 0 not checked.
    """
  expect files.run() == not_all_cleared(report)
}

test "a renewal may be renewed, and each passport has its own visas" with scenarios {
  files = Case {
    ..schengen_and_turkey,
    passports: """
      player,passport,nationality,issued,expires,replaces
      Chen,C3,China,2027-04-01,2037-04-01,c2
      Chen,C1,China,2017-02-01,2027-02-01,
      Chen,C2,China,2027-01-05,2028-01-05,c1
      Bo,B2,UK,2027-06-01,2037-06-01,B1
      Bo,B1,UK,2027-04-01,2028-04-01,
      """,
    visas: """
      visa,passport,destination,from,until,entries
      V1,C1,Schengen,2026-09-01,2026-10-31,1
      V2,C2,Schengen,2027-02-20,2027-03-20,1
      V3,C3,Schengen,2027-04-20,2027-05-20,1
      """,
    earlier: "players,country,arrive,depart,passports,visa\nChen,Spain,2026-10-01,2026-10-05,,V1",
    itinerary: """
      players,country,arrive,depart,passports
      everyone,France,2027-03-01,2027-03-08,
      Chen,Spain,2027-05-01,2027-05-04,
      """,
  }

  report = """
    Bo: PROBLEM on 2027-03-01 in France (Schengen)
      Passport B1 has the issue date 2027-04-01, after entering Schengen on 2027-03-01.
      Trips that contribute:
        2027-03-01 to 2027-03-08  France  itinerary.csv:2
      No concerts are at risk.

    Cleared:
      Chen, using visa V2 on 2027-03-01, visa V3 on 2027-05-01

    2 players: 1 cleared, 1 with a problem, 0 unknown, 0 not checked.
    """
  expect files.run() == not_all_cleared(report)
}

test "a passport that's named is used even if it has been replaced" with scenarios {
  files = Case {
    ..schengen_and_turkey,
    passports: """
      player,passport,nationality,issued,expires,replaces
      Ann,A1,UK,2017-06-01,2027-06-01,
      Ann,A2,UK,2027-02-10,2037-02-10,A1
      Bo,B1,UK,2017-06-01,2027-06-01,
      Bo,B2,UK,2027-02-10,2037-02-10,B1
      """,
    itinerary: "players,country,arrive,depart,passports\neveryone,France,2027-03-01,2027-03-08,A1",
  }

  report = """
    Ann: PROBLEM on 2027-03-01 in France (Schengen)
      Passport A1 expires on 2027-06-01. It must last until 2027-06-08, 3 months after leaving Schengen on 2027-03-08.
      Trips that contribute:
        2027-03-01 to 2027-03-08  France  itinerary.csv:2
      No concerts are at risk.

    Cleared:
      Bo

    2 players: 1 cleared, 1 with a problem, 0 unknown, 0 not checked.
    """
  expect files.run() == not_all_cleared(report)
}

test "a player with a passport outside the chain has to name one" with scenarios {
  files = Case {
    ..schengen_and_turkey,
    passports: """
      player,passport,nationality,issued,expires,replaces
      Ann,A1,UK,2017-06-01,2027-06-01,
      Ann,A2,UK,2027-02-10,2037-02-10,A1
      Ann,I1,Ireland,2023-07-01,2033-07-01,
      """,
    itinerary: "players,country,arrive,depart,passports\nAnn,France,2027-03-01,2027-03-08,",
  }

  expect files.run()
    == refused(`itinerary.csv:2: Ann has several passports, so name one under "passports"`)
}

test "another player's passport can't be replaced" with scenarios {
  files = Case {
    ..schengen_and_turkey,
    passports: """
      player,passport,nationality,issued,expires,replaces
      Ann,A1,UK,2017-06-01,2027-06-01,
      Ann,A2,UK,2027-02-10,2037-02-10,B1
      Bo,B1,UK,2022-01-01,2032-01-01,
      """,
    itinerary: "players,country,arrive,depart,passports\neveryone,France,2027-03-01,2027-03-08,A2",
  }

  expect files.run() == refused("passports.csv:3: passport A2 can't replace B1, which is Bo's")
}

test "a passport can't be replaced twice" with scenarios {
  files = Case {
    ..schengen_and_turkey,
    passports: """
      player,passport,nationality,issued,expires,replaces
      Ann,A2,UK,2027-02-10,2037-02-10,A1
      Ann,A1,UK,2017-06-01,2027-06-01,
      Ann,A3,UK,2027-01-10,2037-01-10,A1
      """,
    itinerary: "players,country,arrive,depart,passports\nAnn,France,2027-03-01,2027-03-08,A2",
  }

  expect files.run()
    == refused("passports.csv:4: passport A3 can't replace A1, which A2 already replaces")
}

test "a passport can't replace one that was issued on the same day" with scenarios {
  files = Case {
    ..schengen_and_turkey,
    passports: """
      player,passport,nationality,issued,expires,replaces
      Ann,A1,UK,2027-02-10,2028-02-10,
      Ann,A2,UK,2027-02-10,2037-02-10,A1
      """,
    itinerary: "players,country,arrive,depart,passports\nAnn,France,2027-03-01,2027-03-08,A2",
  }

  expect files.run()
    == refused("passports.csv:3: passport A2 can't replace A1, which wasn't issued before it")
}

test "a passport's age and its months left are counted on the calendar" with scenarios {
  files = Case {
    rules: "nationality,destination,visa,months_after_exit,max_passport_years\nUK,Schengen,no,3,10",
    passports: """
      player,passport,nationality,issued,expires
      Ann,A1,UK,2017-11-25,2028-08-25
      Bo,B1,UK,2017-11-26,2028-02-29
      Cy,C1,UK,2018-02-28,2028-02-28
      """,
    itinerary: "players,country,arrive,depart\neveryone,France,2027-11-25,2027-11-30",
  }

  report = """
    Ann: PROBLEM on 2027-11-25 in France (Schengen)
      Passport A1 has the issue date 2017-11-25. It must be under 10 years old on entering Schengen on 2027-11-25.
      Trips that contribute:
        2027-11-25 to 2027-11-30  France  itinerary.csv:2
      No concerts are at risk.

    Cy: PROBLEM on 2027-11-25 in France (Schengen)
      Passport C1 expires on 2028-02-28. It must last until 2028-02-29, 3 months after leaving Schengen on 2027-11-30.
      Trips that contribute:
        2027-11-25 to 2027-11-30  France  itinerary.csv:2
      No concerts are at risk.

    Cleared:
      Bo

    3 players: 1 cleared, 2 with a problem, 0 unknown, 0 not checked.
    """
  expect files.run() == not_all_cleared(report)
}
