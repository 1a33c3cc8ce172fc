// Cases for how a file is read: its encoding, its header and its rows.
import server/scenarios { run_command, write_file }
import ./cases { Case, not_all_cleared, refused }

test "empty rows above a header are ignored, but count as lines" with scenarios {
  files = Case {
    countries: ",\ncountry,area\nFrance,Schengen\nSpain,Schengen\nSpain,Schengen",
    rules: "nationality,destination,visa,limits\nUK,Schengen,no,90 in 180",
    visas: ",,,,,\nvisa,passport,destination,from,until,entries",
    earlier: ";;;\n\n;;;\nplayers;country;arrive;depart\nAnn;Spain;2026-11-01;2027-01-29",
    itinerary: ",,,\nplayers,country,arrive,depart\nAnn,France,2027-03-01,2027-03-05",
  }

  report = """
    Ann: PROBLEM on 2027-03-01 in France (Schengen)
      This makes 91 days in Schengen out of the last 180. The limit is 90.
      Trips that contribute:
        2026-11-01 to 2027-01-29  Spain   adds 90 days  earlier.csv:5
        2027-03-01 to 2027-03-05  France  adds 1 day    itinerary.csv:3
      No concerts are at risk.

    1 player: 0 cleared, 1 with a problem, 0 unknown, 0 not checked.
    """
  expect files.run() == not_all_cleared(report)
}

test "a wrong header below an empty row is refused with its own line" with scenarios {
  files = Case { itinerary: ",,\nplayers,country,arrive\nAnn,France,2027-03-01" }
  expect files.run() == refused(`itinerary.csv:2: the column "depart" is missing`)
}

test "two stray quotes can't hide a row that's a cell short" with scenarios {
  files = Case {
    rules: "nationality,destination,visa,limits\nUK,Schengen,no,90 in 180",
    earlier: """
      players,country,arrive,depart,trip,note
      Ann,France,2026-09-10,2026-09-12,Holiday,"
      Ann,Spain,2026-11-01,2027-01-28,"
      """,
    concerts: "concert,date,country,players\nParis,2027-03-05,France,Ann",
  }

  ran = files.run()
  expect ran.stdout == "" and ran.exit_code == 2
  expect ran.stderr.starts_with("tourcheck: earlier.csv:2: ")
}

test "text that isn't UTF-8 is refused with its line" with scenarios {
  files = Case {}
  files.on_machine(() => {
    e_in_latin_1: List<u8> = [0xeb]
    zoe = concat(["\nZo", e_in_latin_1, ",P2,UK,2020-01-01,2030-01-01\n"])
    write_file("tour/passports.csv", concat([files.passports, zoe]))
    expect run_command("tour")
      == refused("passports.csv:3: this line isn't UTF-8 text; save the file as CSV in UTF-8")
  })
}
