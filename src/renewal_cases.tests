// The owner's cases for renewed passports, which run the real main on a simulated machine.
import server/scenarios { CommandResult, run_command, write_file }
import ./main

const rules = """
  nationality,destination,visa,limits,months_after_entry,months_after_exit
  UK; Ireland,Schengen,no,90 in 180,,3
  China,Schengen,yes,90 in 180,,3
  UK,Turkey,no,,6,
  """

// The rows of each file, without its header.
data Case {
  passports: Text,
  visas: Text = "",
  earlier: Text = "",
  itinerary: Text,
  concerts: Text = "",
}

fn Case.expect_result(self, expected: CommandResult) {
  scenarios.run(main.main, autostart: false, () => {
    write_file("tour/countries.csv", "country,area\nFrance,Schengen\nSpain,Schengen\nTurkey,")
    write_file("tour/rules.csv", rules)
    write_file(
      "tour/passports.csv",
      "player,passport,nationality,issued,expires,replaces\n{@passports}",
    )
    write_file("tour/visas.csv", "visa,passport,destination,from,until,entries\n{@visas}")
    write_file("tour/earlier.csv", "players,country,arrive,depart,passports,visa\n{@earlier}")
    write_file("tour/itinerary.csv", "players,country,arrive,depart,passports\n{@itinerary}")
    write_file("tour/concerts.csv", "concert,date,country,players\n{@concerts}")
    expect run_command("tour") == expected
  })
}

fn Case.expect_refusal(self, message: Str) {
  @expect_result(CommandResult { exit_code: 2, stderr: "tourcheck: {message}\n" })
}

test "a renewal needn't be named on any row" with scenarios {
  files = Case {
    passports: """
      Ann,A1,UK,2017-06-01,2027-06-01,
      Bo,B1,UK,2022-01-01,2032-01-01,
      Ann,A2,UK,2027-02-10,2037-02-10,A1
      """,
    earlier: "Ann,Spain,2026-12-01,2026-12-10,,",
    itinerary: "everyone,France,2027-03-01,2027-03-08,",
    concerts: "Paris,2027-03-02,France,everyone",
  }

  report = """
    Cleared:
      Ann
      Bo

    2 players: 2 cleared, 0 with a problem, 0 unknown, 0 not checked.
    """
  files.expect_result(CommandResult { exit_code: 0, stdout: "{report}\n" })
}

test "a renewal is used from the day of its issue" with scenarios {
  files = Case {
    passports: """
      Ann,A1,UK,2017-08-01,2027-08-01,
      Ann,A2,UK,2027-03-10,2037-03-10,A1
      Bo,B1,UK,2017-08-01,2027-08-01,
      Bo,B2,UK,2027-03-11,2037-03-11,B1
      """,
    itinerary: """
      everyone,France,2027-03-01,2027-03-04,
      everyone,Turkey,2027-03-10,2027-03-10,
      """,
    concerts: """
      Paris,2027-03-02,France,everyone
      Istanbul,2027-03-10,Turkey,everyone
      """,
  }

  report = """
    Bo: PROBLEM on 2027-03-10 in Turkey
      Passport B1 expires on 2027-08-01. It must last until 2027-09-10, 6 months after entering Turkey on 2027-03-10.
      Trips that contribute:
        2027-03-10 to 2027-03-10  Turkey  itinerary.csv:3
      Concerts at risk:
        2027-03-10  Istanbul (Turkey)

    Concerts at risk:
      2027-03-10  Istanbul (Turkey): Bo

    Cleared:
      Ann

    2 players: 1 cleared, 1 with a problem, 0 unknown, 0 not checked.
    """
  files.expect_result(CommandResult { exit_code: 1, stdout: "{report}\n" })
}

test "a renewal may be renewed, and each passport has its own visas" with scenarios {
  files = Case {
    passports: """
      Chen,C3,China,2027-04-01,2037-04-01,c2
      Chen,C1,China,2017-02-01,2027-02-01,
      Chen,C2,China,2027-01-05,2028-01-05,c1
      Bo,B2,UK,2027-06-01,2037-06-01,B1
      Bo,B1,UK,2027-04-01,2028-04-01,
      """,
    visas: """
      V1,C1,Schengen,2026-09-01,2026-10-31,1
      V2,C2,Schengen,2027-02-20,2027-03-20,1
      V3,C3,Schengen,2027-04-20,2027-05-20,1
      """,
    earlier: "Chen,Spain,2026-10-01,2026-10-05,,V1",
    itinerary: """
      everyone,France,2027-03-01,2027-03-08,
      Chen,Spain,2027-05-01,2027-05-04,
      """,
  }

  report = """
    Bo: PROBLEM on 2027-03-01 in France (Schengen)
      Passport B1 has the issue date 2027-04-01, after entering Schengen on 2027-03-01.
      Trips that contribute:
        2027-03-01 to 2027-03-08  France  itinerary.csv:2
      No concerts are at risk.

    Cleared:
      Chen, using visa V2 on 2027-03-01, visa V3 on 2027-05-01

    2 players: 1 cleared, 1 with a problem, 0 unknown, 0 not checked.
    """
  files.expect_result(CommandResult { exit_code: 1, stdout: "{report}\n" })
}

test "a passport that's named is used even if it has been replaced" with scenarios {
  files = Case {
    passports: """
      Ann,A1,UK,2017-06-01,2027-06-01,
      Ann,A2,UK,2027-02-10,2037-02-10,A1
      Bo,B1,UK,2017-06-01,2027-06-01,
      Bo,B2,UK,2027-02-10,2037-02-10,B1
      """,
    itinerary: "everyone,France,2027-03-01,2027-03-08,A1",
  }

  report = """
    Ann: PROBLEM on 2027-03-01 in France (Schengen)
      Passport A1 expires on 2027-06-01. It must last until 2027-06-08, 3 months after leaving Schengen on 2027-03-08.
      Trips that contribute:
        2027-03-01 to 2027-03-08  France  itinerary.csv:2
      No concerts are at risk.

    Cleared:
      Bo

    2 players: 1 cleared, 1 with a problem, 0 unknown, 0 not checked.
    """
  files.expect_result(CommandResult { exit_code: 1, stdout: "{report}\n" })
}

test "a player with a passport outside the chain has to name one" with scenarios {
  files = Case {
    passports: """
      Ann,A1,UK,2017-06-01,2027-06-01,
      Ann,A2,UK,2027-02-10,2037-02-10,A1
      Ann,I1,Ireland,2023-07-01,2033-07-01,
      """,
    itinerary: "Ann,France,2027-03-01,2027-03-08,",
  }

  files.expect_refusal(`itinerary.csv:2: Ann has several passports, so name one under "passports"`)
}

test "another player's passport can't be replaced" with scenarios {
  files = Case {
    passports: """
      Ann,A1,UK,2017-06-01,2027-06-01,
      Ann,A2,UK,2027-02-10,2037-02-10,B1
      Bo,B1,UK,2022-01-01,2032-01-01,
      """,
    itinerary: "everyone,France,2027-03-01,2027-03-08,A2",
  }

  files.expect_refusal("passports.csv:3: passport A2 can't replace B1, which is Bo's")
}

test "a passport can't be replaced twice" with scenarios {
  files = Case {
    passports: """
      Ann,A2,UK,2027-02-10,2037-02-10,A1
      Ann,A1,UK,2017-06-01,2027-06-01,
      Ann,A3,UK,2027-01-10,2037-01-10,A1
      """,
    itinerary: "Ann,France,2027-03-01,2027-03-08,A2",
  }

  files.expect_refusal("passports.csv:4: passport A3 can't replace A1, which A2 already replaces")
}

test "a passport can't replace one that was issued on the same day" with scenarios {
  files = Case {
    passports: """
      Ann,A1,UK,2027-02-10,2028-02-10,
      Ann,A2,UK,2027-02-10,2037-02-10,A1
      """,
    itinerary: "Ann,France,2027-03-01,2027-03-08,A2",
  }

  files.expect_refusal(
    "passports.csv:3: passport A2 can't replace A1, which wasn't issued before it"
  )
}
