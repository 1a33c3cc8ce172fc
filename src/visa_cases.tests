// Cases for which visa a stay uses, and for the earlier stays that leave that unclear.
import server/scenarios
import ./cases { Case, all_cleared, not_all_cleared, refused }

const used_replaced = "earlier.csv:2: Ann may have used visa V in replaced passport P1; "
  + "name the passport that was used under \"passports\""

test "a renewal doesn't make a spent visa look unused" with scenarios {
  files = Case {
    passports: """
      player,passport,nationality,issued,expires,replaces
      Ann,P1,UK,2020-01-01,2030-01-01,
      Ann,P2,UK,2027-01-01,2037-01-01,P1
      """,
    visas: "visa,passport,destination,from,until,entries\nV,P1,Schengen,2027-01-01,2027-06-30,1",
    earlier: "players,country,arrive,depart\nAnn,Spain,2027-01-10,2027-01-12",
    itinerary: "players,country,arrive,depart,passports\nAnn,France,2027-03-01,2027-03-05,P1",
  }

  expect files.run() == refused(used_replaced)
}

test "the first limited visa in any older passport is the one that's named" with scenarios {
  files = Case {
    passports: """
      player,passport,nationality,issued,expires,replaces
      Bo,Q1,UK,2020-01-01,2030-01-01,
      Ann,P1,UK,2020-01-01,2030-01-01,
      Ann,P2,UK,2026-12-01,2037-01-01,P1
      Ann,P3,UK,2027-01-10,2037-01-10,P2
      """,
    visas: """
      visa,passport,destination,from,until,entries
      M,P2,Schengen,2026-12-01,2027-06-30,multiple
      V,P1,Schengen,2026-07-01,2027-01-10,2
      W,P2,Schengen,2026-12-01,2027-06-30,1
      X,P3,Schengen,2027-01-10,2027-06-30,2
      """,
    earlier: "players,country,arrive,depart,passports\nAnn; Bo,Spain,2027-01-10,2027-01-10,Q1",
  }

  expect files.run() == refused(used_replaced)
}

test "an earlier stay after a renewal is accepted if no entry is in doubt" with scenarios {
  files = Case {
    passports: """
      player,passport,nationality,issued,expires,replaces
      Ann,A1,UK,2020-01-01,2030-01-01,
      Ann,A2,UK,2027-01-01,2037-01-01,A1
      Bo,B1,UK,2020-01-01,2030-01-01,
      Bo,B2,UK,2027-01-01,2037-01-01,B1
      Cy,C1,UK,2020-01-01,2030-01-01,
      Cy,C2,UK,2027-01-01,2037-01-01,C1
      Di,D1,UK,2020-01-01,2030-01-01,
      Di,D2,UK,2027-01-01,2037-01-01,D1
      Ed,E1,UK,2020-01-01,2030-01-01,
      Ed,E2,UK,2027-01-01,2037-01-01,E1
      Flo,F1,UK,2020-01-01,2030-01-01,
      Flo,F2,UK,2027-01-01,2037-01-01,F1
      """,
    visas: """
      visa,passport,destination,from,until,entries
      VA,A1,Schengen,2026-12-01,2027-06-30,1
      VB,B1,Schengen,2026-12-01,2027-06-30,1
      VC,C1,Schengen,2026-12-01,2027-06-30,1
      VD,D1,Schengen,2026-12-01,2027-06-30,multiple
      VE,E1,Schengen,2026-12-01,2027-06-30,2
      VF,F1,Schengen,2027-01-11,2027-06-30,1
      """,
    earlier: """
      players,country,arrive,depart,passports,visa
      Ann,Spain,2027-01-10,2027-01-12,A1,
      Bo,Spain,2027-01-10,2027-01-12,B2,
      Cy,Spain,2027-01-10,2027-01-12,,none
      Di; Flo,Spain,2027-01-10,2027-01-12,,
      Ed,Spain,2026-12-28,2027-01-03,,
      Ed,France,2027-01-03,2027-01-06,,
      """,
    itinerary: """
      players,country,arrive,depart,passports
      everyone,France,2027-03-01,2027-03-05,A1; B1; C1; D1; E1; F1
      """,
  }

  report = """
    Ann: PROBLEM on 2027-03-01 in France (Schengen)
      Visa VA allows 1 entry to Schengen, and has none left.
      Trips that contribute:
        2027-01-10 to 2027-01-12  Spain   takes an entry  earlier.csv:2
        2027-03-01 to 2027-03-05  France  takes an entry  itinerary.csv:2
      No concerts are at risk.

    Cleared:
      Bo, using visa VB on 2027-03-01
      Cy, using visa VC on 2027-03-01
      Di, using visa VD on 2027-03-01
      Ed, using visa VE on 2027-03-01
      Flo, using visa VF on 2027-03-01

    6 players: 5 cleared, 1 with a problem, 0 unknown, 0 not checked.
    """
  expect files.run() == not_all_cleared(report)
}

const ann_and_bo = Case {
  passports: """
    player,passport,nationality,issued,expires
    Ann,P1,UK,2020-01-01,2030-01-01
    Bo,Q1,UK,2020-01-01,2030-01-01
    """,
  itinerary: "players,country,arrive,depart\nAnn; Bo,France,2027-03-01,2027-03-05",
}

test "a change of visa in a shared row says to split the row first" with scenarios {
  files = Case {
    ..ann_and_bo,
    visas: """
      visa,passport,destination,from,until,entries
      A1,P1,Schengen,2026-07-01,2027-01-04,1
      A2,P1,Schengen,2027-01-05,2027-06-30,1
      B1,Q1,Schengen,2027-01-01,2027-06-30,1
      """,
    earlier: """
      players,country,arrive,depart,visa
      Ann,Spain,2027-01-01,2027-01-05,
      Ann; Bo,France,2027-01-05,2027-01-07,
      """,
  }

  message = "earlier.csv:3: this uses a visa that Ann's visit didn't begin on in Spain "
    + "(earlier.csv:2); add a stay for where they left Schengen, or if they didn't, "
    + `write "none" under "visa"; `
    + `first give Ann a row of their own, since "visa" applies to everyone in this row`
  expect files.run() == refused(message)
}

test "several visas say to split the row first, if it has several players" with scenarios {
  players = each("everyone", "everyone except Ann", "Bo; BO")
  files = Case {
    ..ann_and_bo,
    visas: """
      visa,passport,destination,from,until,entries
      A1,P1,Schengen,2027-01-01,2027-06-30,1
      B1,Q1,Schengen,2027-01-01,2027-06-30,1
      B2,Q1,Schengen,2027-01-05,2027-06-30,1
      """,
    earlier: "players,country,arrive,depart\n{players},France,2027-01-05,2027-01-07",
  }

  var message: Text = `earlier.csv:2: Bo had several visas for Schengen, so name one under "visa"`
  if players == "everyone" {
    message += `; first give Bo a row of their own, since "visa" applies to everyone in this row`
  }

  expect files.run() == refused(message)
}

test "a visa in a replaced passport is no reason to refuse a stay that continues a visit"
    with scenarios {
  files = Case {
    passports: """
      player,passport,nationality,issued,expires,replaces
      Ann,P1,UK,2020-01-01,2030-01-01,
      Ann,P2,UK,2027-01-01,2037-01-01,P1
      """,
    visas: "visa,passport,destination,from,until,entries\nV,P1,Schengen,2027-01-10,2027-06-30,1",
    earlier: """
      players,country,arrive,depart
      Ann,Spain,2027-01-05,2027-01-10
      Ann,France,2027-01-10,2027-01-12
      """,
    itinerary: "players,country,arrive,depart,passports\nAnn,France,2027-03-01,2027-03-05,P1",
  }

  report = """
    Cleared:
      Ann, using visa V on 2027-03-01

    1 player: 1 cleared, 0 with a problem, 0 unknown, 0 not checked.
    """
  expect files.run() == all_cleared(report)
}

test "a name that's written twice doesn't make a row shared" with scenarios {
  files = Case {
    visas: """
      visa,passport,destination,from,until,entries
      V,P1,Schengen,2027-01-01,2027-06-30,1
      W,P1,Schengen,2027-01-05,2027-06-30,1
      """,
    earlier: "players,country,arrive,depart\nAnn; ANN,Spain,2027-01-05,2027-01-10",
  }

  expect files.run()
    == refused(`earlier.csv:2: Ann had several visas for Schengen, so name one under "visa"`)
}

test "a multiple-entry visa is used first, and then the one that expires soonest" with scenarios {
  files = Case {
    visas: """
      visa,passport,destination,from,until,entries
      A,P1,Schengen,2027-01-01,2027-12-31,1
      B,P1,Schengen,2027-01-01,2027-04-30,1
      M,P1,Schengen,2027-03-10,2027-03-20,multiple
      """,
    itinerary: """
      players,country,arrive,depart
      Ann,France,2027-03-01,2027-03-03
      Ann,Spain,2027-03-10,2027-03-12
      Ann,France,2027-03-19,2027-03-22
      """,
  }

  report = """
    Cleared:
      Ann, using visa B on 2027-03-01, visa M on 2027-03-10, visa A on 2027-03-19

    1 player: 1 cleared, 0 with a problem, 0 unknown, 0 not checked.
    """
  expect files.run() == all_cleared(report)
}

test "a visa that expires during the visit is used if no better one is left" with scenarios {
  files = Case {
    visas: """
      visa,passport,destination,from,until,entries
      V,P1,Schengen,2027-03-09,2027-03-11,1
      W,P1,Schengen,2027-01-01,2027-06-30,1
      """,
    itinerary: """
      players,country,arrive,depart
      Ann,France,2027-03-01,2027-03-04
      Ann,Spain,2027-03-10,2027-03-13
      """,
    concerts: """
      concert,date,country,players
      Madrid,2027-03-11,Spain,Ann
      Seville,2027-03-12,Spain,Ann
      """,
  }

  report = """
    Ann: PROBLEM on 2027-03-12 in Spain (Schengen)
      Visa V expires on 2027-03-11, before leaving Schengen on 2027-03-13.
      Trips that contribute:
        2027-03-01 to 2027-03-04  France  takes an entry of W  itinerary.csv:2
        2027-03-10 to 2027-03-13  Spain                        itinerary.csv:3
      Concerts at risk:
        2027-03-12  Seville (Spain)

    Concerts at risk:
      2027-03-12  Seville (Spain): Ann

    1 player: 0 cleared, 1 with a problem, 0 unknown, 0 not checked.
    """
  expect files.run() == not_all_cleared(report)
}
