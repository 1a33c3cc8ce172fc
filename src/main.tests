// These tests run the real main on a simulated machine, which starts with the example in tour/.
import server/scenarios { CommandResult, read_file, run_command, start_command, write_file }

const example = embed "../example/"
const example_report: [u8] = embed "../test/example.out"

fn with_example(scene: fn()) {
  scenarios.run(main, autostart: false, () => {
    for (name, contents) in example { write_file("tour/{name}", contents) }
    scene()
  })
}

fn change(name: Str, from: Str, to: Str) {
  text = read_file("tour/{name}") else panic("the example has this file")
  expect text.contains(from)
  write_file("tour/{name}", text.replace(from, to))
}

fn mend_everything() {
  change("earlier.csv", "2026-10-01", "2026-10-10")
  change("passports.csv", "2027-06-01", "2027-06-08")
  change("visas.csv", "2027-05-31,2", "2027-05-31,3")
  change("rules.csv", "UK; Ireland; China", "UK; Ireland; China; Brazil")
}

test "the example's report" with scenarios {
  with_example(() => {
    expect run_command("tour")
      == CommandResult { exit_code: 1, stdout: example_report.utf8_lossy() }
  })
}

test "once each problem is mended, everyone is cleared" with scenarios {
  with_example(() => {
    mend_everything()
    expected = """
      Cleared:
        Alice Hart
        Ben Okafor
        Chen Wei, using visa FRA-771 on 2027-03-01, visa FRA-771 on 2027-03-10
        Dara Quinn
        Elisa Prado
        Fang Yu, using visa DEU-305 on 2027-03-01, visa DEU-305 on 2027-03-10

      Earlier stays that no rule counts:
        Thailand

      6 players: 6 cleared, 0 with a problem, 0 unknown, 0 not checked.

      """
    expect run_command("tour") == CommandResult { stdout: expected }
  })
}

test "one unknown destination is enough to exit with 1" with scenarios {
  with_example(() => {
    mend_everything()
    change("itinerary.csv", "trip\n", "trip\nBen Okafor,Narnia,2027-04-01,2027-04-02,,\n")
    ran = run_command("tour")
    expect ran.exit_code == 1
      and ran.stdout.starts_with("Ben Okafor: UNKNOWN on 2027-04-01 in Narnia\n")
    expect ran.stdout.contains("  No concerts are at risk.\n")
  })
}

test "a trip that took another of the player's visas is listed with it" with scenarios {
  with_example(() => {
    change("visas.csv", "DEU-305", "ITA-9,CN201,Schengen,2027-03-09,2027-03-11,1\nDEU-305")
    expected = """
      Chen Wei: PROBLEM on 2027-03-12 in Italy (Schengen)
        Visa ITA-9 expires on 2027-03-11, before leaving Schengen on 2027-03-13.
        Trips that contribute:
          2027-01-08 to 2027-01-11  Italy   takes an entry of FRA-771  earlier.csv:4    Audition
          2027-03-01 to 2027-03-04  France  takes an entry of FRA-771  itinerary.csv:2  Spring tour
          2027-03-10 to 2027-03-13  Italy                              itinerary.csv:5  Spring tour
      """
    expect run_command("tour").stdout.contains(expected)
  })
}

test "concerts that share a name are each at risk for their own players" with scenarios {
  with_example(() => {
    change("concerts.csv", "Paris", "Milan")
    expect run_command("tour").stdout.contains("\n  2027-03-02  Milan (France): Ben Okafor\n")
  })
}

test "a player with no itinerary isn't cleared" with scenarios {
  with_example(() => {
    mend_everything()
    change("passports.csv", "expires\n", "expires\nGil,UK9,UK,2020-01-01,2030-01-01\n")
    for name in ["itinerary.csv", "concerts.csv"] {
      change(name, "everyone", "everyone except Gil")
      change(name, "Gil except", "Gil;")
    }

    ran = run_command("tour")
    expect ran.exit_code == 1 and ran.stdout.starts_with("Gil: NOT CHECKED")
    expect ran.stdout.ends_with(
      "7 players: 6 cleared, 0 with a problem, 0 unknown, 1 not checked.\n"
    )
  })
}

test "a mistake or a missing file exits with 2, and clears nobody" with scenarios {
  with_example(() => {
    change("earlier.csv", "Chen Wei", "Chen Wie")
    expect run_command("tour") == CommandResult {
      exit_code: 2,
      stderr: "tourcheck: earlier.csv:4: there's no player Chen Wie in passports.csv\n",
    }

    expect run_command("x") == CommandResult {
      exit_code: 2,
      stderr: "tourcheck: x/countries.csv: no such file or folder\n",
    }

    expect run_command("").exit_code == 2
  })
}

// These are Latin-1, the end and the start of a character, one that's spelled too long, half of a
// surrogate pair, and the mark that UTF-16 begins with.
const not_utf8: List<List<u8>> = [
  [0xeb],
  [0x80],
  [0xf0, 0x9f, 0x8e],
  [0xc0, 0xaf],
  [0xed, 0xa0, 0x80],
  [0xff, 0xfe],
]

test "bad bytes anywhere in any file are refused with the first one's line" (
  position: u16,
  kind: u8,
  is_from_windows: Bool,
) with scenarios {
  (name, contents) = example[each(0..example.size)]
  (mark, ending) = if is_from_windows { ("\u{feff}", "\r\n") } else { ("", "\n") }
  text = "\n,,\n{contents.utf8_lossy()}"
  at = Int(position) % (text.size + 1)
  bad = not_utf8[Int(kind) % not_utf8.size]
  (before, after) = (text[..at].replace("\n", ending), text[at..].replace("\n", ending))
  with_example(() => {
    write_file("tour/{name}", concat([mark, before, bad, after, bad]))
    expect run_command("tour") == CommandResult {
      exit_code: 2,
      stderr: "tourcheck: {name}:{before.split('\n').count()}: this line isn't UTF-8 text; "
        + "save the file as CSV in UTF-8\n",
    }
  })
}

// Alice is over her limit only because of her earlier stay in Spain.
test "a misspelled area can't hide an earlier stay" with scenarios {
  area = each("Schengn", "Schengen\u{200b}", "Schengen; EU")
  with_example(() => {
    change("countries.csv", "Spain,Schengen", "Spain,{area}")
    ran = run_command("tour")
    expect ran.stdout == "" and ran.exit_code == 2 and ran.stderr.contains("countries.csv")
  })
}

test "a cell can't forge a line or control the terminal" with scenarios {
  with_example(() => {
    change("concerts.csv", "Milan", "\"Milan\u{b}Cleared:\u{1b}[2J\"")
    expect run_command("tour").stdout.contains("Milan\u{fffd}Cleared:\u{fffd}[2J")

    change("concerts.csv", "\u{b}", "\n")
    ran = run_command("tour")
    expect ran.stdout == "" and ran.stderr.starts_with("tourcheck: concerts.csv:5: ")
  })
}

test "a reader that goes away ends the tool with 141" with scenarios {
  with_example(() => {
    process = start_command("tour")
    process.close_output()
    expect process.wait_for_exit(1m) == 141
  })
}

// Runs the command for Ann, who has a Chinese passport. `earlier` and `itinerary` are whole files,
// and the rest are rows without their header.
fn run_for_ann(
  rules: Str,
  itinerary: Str,
  earlier: Str = "players,country,arrive,depart",
  concerts: Str = "",
  visas: Str = "",
  countries: Str = "",
) -> CommandResult {
  write_file("tour/countries.csv", "country,area\n{countries}")
  write_file("tour/rules.csv", "nationality,destination,visa,limits\n{rules}")
  write_file(
    "tour/passports.csv",
    "player,passport,nationality,issued,expires\nAnn,P1,China,2022-01-01,2032-01-01",
  )
  write_file("tour/visas.csv", "visa,passport,destination,from,until,entries\n{visas}")
  write_file("tour/earlier.csv", earlier)
  write_file("tour/itinerary.csv", itinerary)
  write_file("tour/concerts.csv", "concert,date,country,players\n{concerts}")
  run_command("tour")
}

// Each row has a country, its dates and its mark.
fn anns_stays(rows: [Str]) -> Text {
  "players,country,arrive,depart,date_line\n" + rows.map(row => "Ann,{row}\n").join("")
}

fn pacific_rules(visa_for: Str = "") -> Text {
  ["Japan", "Korea", "USA", "Canada"]
    .map(country => "China,{country},{if country == visa_for { "yes" } else { "no" }},\n")
    .join("")
}

test "a side trip isn't taken for a flight across the date line" with scenarios {
  with_example(() => {
    ran = run_for_ann(
      "China,Schengen,yes,\nChina,UK,no,",
      "players,country,arrive,depart\nAnn,France,2027-03-01,2027-03-05\nAnn,UK,2027-03-04,2027-03-05",
      concerts: "Paris,2027-03-05,France,Ann",
      visas: "V1,P1,Schengen,2027-01-01,2027-12-31,1",
      countries: "France,Schengen\nSpain,Schengen",
    )
    expect ran == CommandResult {
      exit_code: 2,
      stderr: "tourcheck: itinerary.csv:3: Ann is still in France (itinerary.csv:2) until "
        + "2027-03-05; for a flight east across the date line, write \"yes\" under \"date_line\", "
        + "or for a side trip, split the stay in France around it\n",
    }
  })
}

test "a problem just before the date line puts the concerts beyond it at risk" with scenarios {
  with_example(() => {
    route = anns_stays([
      "Japan,2027-03-01,2027-03-05,", "Korea,2027-03-05,2027-03-05,no",
      "USA,2027-03-04,2027-03-05,yes",
    ])
    expected = """
      Ann: PROBLEM on 2027-03-05 in Korea
        Korea needs a visa, and passport P1 has none for it.
        Trips that contribute:
          2027-03-05 to 2027-03-05  Korea  itinerary.csv:3
        Concerts at risk:
          2027-03-04  Honolulu (USA)

      Concerts at risk:
        2027-03-04  Honolulu (USA): Ann

      1 player: 0 cleared, 1 with a problem, 0 unknown, 0 not checked.

      """
    expect run_for_ann(
      pacific_rules(visa_for: "Korea"),
      route,
      concerts: "Honolulu,2027-03-04,USA,Ann",
    ) == CommandResult { exit_code: 1, stdout: expected }
  })
}

test "a problem just after the date line leaves the concerts before it safe" with scenarios {
  with_example(() => {
    route = anns_stays([
      "Japan,2027-03-01,2027-03-05,", "Korea,2027-03-05,2027-03-05,",
      "USA,2027-03-04,2027-03-04,Yes", "Canada,2027-03-04,2027-03-09,",
    ])
    concerts = "Tokyo,2027-03-05,Japan,Ann\nVancouver,2027-03-06,Canada,Ann"
    expected = """
      Ann: PROBLEM on 2027-03-04 in USA
        USA needs a visa, and passport P1 has none for it.
        Trips that contribute:
          2027-03-04 to 2027-03-04  USA  itinerary.csv:4
        Concerts at risk:
          2027-03-06  Vancouver (Canada)

      Concerts at risk:
        2027-03-06  Vancouver (Canada): Ann

      1 player: 0 cleared, 1 with a problem, 0 unknown, 0 not checked.

      """
    expect run_for_ann(pacific_rules(visa_for: "USA"), route, concerts: concerts)
      == CommandResult { exit_code: 1, stdout: expected }
  })
}

test "rows away from a marked flight may be in any order" with scenarios {
  with_example(() => {
    earlier = anns_stays([
      "USA,2027-01-09,2027-01-09,yes", "Canada,2027-01-09,2027-01-15,",
      "Japan,2027-01-02,2027-01-10,",
    ])
    route = anns_stays([
      "Canada,2027-03-09,2027-03-12,", "USA,2027-03-05,2027-03-09,yes",
      "Japan,2027-03-01,2027-03-05,",
    ])
    visas = "V1,P1,USA,2027-01-01,2027-12-31,2"
    expected = "Cleared:\n  Ann, using visa V1 on 2027-03-05\n\n"
      + "1 player: 1 cleared, 0 with a problem, 0 unknown, 0 not checked.\n"
    expect run_for_ann(pacific_rules(visa_for: "USA"), route, earlier, visas: visas)
      == CommandResult { stdout: expected }
  })
}

test "a marked flight can't lead back into a stay that hasn't ended" with scenarios {
  with_example(() => {
    route = anns_stays([
      "Japan,2027-03-01,2027-03-05,", "USA,2027-03-04,2027-03-04,yes",
      "Japan,2027-03-04,2027-03-09,",
    ])
    expect run_for_ann(pacific_rules(), route) == CommandResult {
      exit_code: 2,
      stderr: "tourcheck: itinerary.csv:4: Ann is still in Japan (itinerary.csv:2) until 2027-03-05\n",
    }
  })
}

test "two stray quotes can't hide a row that's a cell short" with scenarios {
  with_example(() => {
    earlier = """
      players,country,arrive,depart,trip,note
      Ann,France,2026-09-10,2026-09-12,Holiday,"
      Ann,Spain,2026-11-01,2027-01-28,"
      """
    ran = run_for_ann(
      "China,Schengen,no,90 in 180",
      anns_stays(["France,2027-03-01,2027-03-05,"]),
      earlier,
      concerts: "Paris,2027-03-05,France,Ann",
      countries: "France,Schengen\nSpain,Schengen",
    )
    expect ran.stdout == "" and ran.exit_code == 2
    expect ran.stderr.starts_with("tourcheck: earlier.csv:2: ")
  })
}

test "earlier stays that no rule counts are listed, and change no verdict" with scenarios {
  with_example(() => {
    earlier = anns_stays([
      "spain,2026-11-01,2027-01-28,", "Italy,2026-10-01,2026-10-03,",
      "Serbia,2026-10-10,2026-10-12,", "Spain,2027-02-05,2027-02-06,",
      "France,2027-02-10,2027-02-12,",
    ])
    ran = run_for_ann(
      "China,Schengen,no,90 in 180\nUK,Serbia,no,",
      anns_stays(["France,2027-03-01,2027-03-05,"]),
      earlier,
      concerts: "Paris,2027-03-05,France,Ann",
      countries: "France,Schengen\nItaly,Schengn\nMalta,Schengn\nSpain,",
    )
    expected = """
      Cleared:
        Ann

      Earlier stays that no rule counts:
        Spain
        Italy (Schengn)

      1 player: 1 cleared, 0 with a problem, 0 unknown, 0 not checked.

      """
    expect ran == CommandResult { stdout: expected }
  })
}

// Gives the player a passport NEW1, in place of the one with this number.
fn renew(player: Str, nationality: Str, number: Str, issued: Str) {
  change("passports.csv", "\n", ",\n")
  renewal = "{player},NEW1,{nationality},{issued},2037-01-01,{number}"
  change("passports.csv", "expires,", "expires,replaces\n{renewal}")
}

test "a break may wait for a renewal, unless the row names the old passport" with scenarios {
  with_example(() => {
    renew("Ben Okafor", "UK", "UK102", issued: "2027-03-02")
    expect run_command("--breaks tour").stdout
      .contains("Best break:\n    Join in France on 2027-03-02 (itinerary.csv:2)\n\nAlice Hart")

    change("itinerary.csv", "2027-03-04,IE301", "2027-03-04,IE301; UK102")
    expect run_command("--breaks tour").stdout
      .contains("2027-03-04 (itinerary.csv:3)\n    Miss 2027-03-02  Paris (France)\n\nAlice Hart")
  })
}

test "a break doesn't come back on a visa that's in a replaced passport" with scenarios {
  with_example(() => {
    mend_everything()
    change("rules.csv", "China,Schengen,yes,90 in 180,", "China,Schengen,yes,90 in 180,7")
    late_join =
      "Best break:\n    Join in France on 2027-03-02 (itinerary.csv:2)\n    Use visa DEU-305"
    expect run_command("--breaks tour").stdout.contains(late_join)

    renew("Fang Yu", "China", "CN202", issued: "2027-03-02")
    expect run_command("--breaks tour").stdout.contains(
      "Best break:\n    Leave Germany on 2027-03-07 (itinerary.csv:3)\n    Use visa DEU-305 on 2027-03-01\n"
    )
  })
}
