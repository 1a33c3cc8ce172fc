// Cases that start from the example, and those about the command itself.
import server/scenarios { CommandResult, run_command, start_command, write_file }
import ./cases { Case }

const example_files = embed "../example/"
const example_report: [u8] = embed "../test/example.out"

fn example() -> Case {
  texts = Map.of(example_files, ((name, contents)) => (copy name, contents.utf8_lossy()))
  Case {
    countries: texts["countries.csv"],
    rules: texts["rules.csv"],
    passports: texts["passports.csv"],
    visas: texts["visas.csv"],
    earlier: texts["earlier.csv"],
    itinerary: texts["itinerary.csv"],
    concerts: texts["concerts.csv"],
  }
}

fn change(edit text: Text, from: Str, to: Str) {
  expect text.contains(from)
  text = text.replace(from, to)
}

fn mended_example() -> Case {
  var files = example()
  change(edit files.earlier, "2026-10-01", "2026-10-10")
  change(edit files.passports, "2027-06-01", "2027-06-08")
  change(edit files.visas, "2027-05-31,2", "2027-05-31,3")
  change(edit files.rules, "UK; Ireland; China", "UK; Ireland; China; Brazil")
  files
}

test "the example's report" with scenarios {
  expect example().run() == CommandResult { exit_code: 1, stdout: example_report.utf8_lossy() }
}

test "once each problem is mended, everyone is cleared" with scenarios {
  expected = """
    Cleared:
      Alice Hart
      Ben Okafor
      Chen Wei, using visa FRA-771 on 2027-03-01, visa FRA-771 on 2027-03-10
      Dara Quinn
      Elisa Prado
      Fang Yu, using visa DEU-305 on 2027-03-01, visa DEU-305 on 2027-03-10

    Earlier stays that no rule counts:
      Thailand

    6 players: 6 cleared, 0 with a problem, 0 unknown, 0 not checked.

    """
  expect mended_example().run() == CommandResult { stdout: expected }
}

test "one unknown destination is enough to exit with 1" with scenarios {
  var files = mended_example()
  change(edit files.itinerary, "trip\n", "trip\nBen Okafor,Narnia,2027-04-01,2027-04-02,,\n")
  ran = files.run()
  expect ran.exit_code == 1
    and ran.stdout.starts_with("Ben Okafor: UNKNOWN on 2027-04-01 in Narnia\n")
  expect ran.stdout.contains("  No concerts are at risk.\n")
}

test "a trip that took another of the player's visas is listed with it" with scenarios {
  var files = example()
  change(edit files.visas, "DEU-305", "ITA-9,CN201,Schengen,2027-03-09,2027-03-11,1\nDEU-305")
  expected = """
    Chen Wei: PROBLEM on 2027-03-12 in Italy (Schengen)
      Visa ITA-9 expires on 2027-03-11, before leaving Schengen on 2027-03-13.
      Trips that contribute:
        2027-01-08 to 2027-01-11  Italy   takes an entry of FRA-771  earlier.csv:4    Audition
        2027-03-01 to 2027-03-04  France  takes an entry of FRA-771  itinerary.csv:2  Spring tour
        2027-03-10 to 2027-03-13  Italy                              itinerary.csv:5  Spring tour
    """
  expect files.run().stdout.contains(expected)
}

test "concerts that share a name are each at risk for their own players" with scenarios {
  var files = example()
  change(edit files.concerts, "Paris", "Milan")
  expect files.run().stdout.contains("\n  2027-03-02  Milan (France): Ben Okafor\n")
}

test "a player with no itinerary isn't cleared" with scenarios {
  var files = mended_example()
  change(edit files.passports, "expires\n", "expires\nGil,UK9,UK,2020-01-01,2030-01-01\n")
  for (from, to) in [("everyone", "everyone except Gil"), ("Gil except", "Gil;")] {
    change(edit files.itinerary, from, to)
    change(edit files.concerts, from, to)
  }

  ran = files.run()
  expect ran.exit_code == 1 and ran.stdout.starts_with("Gil: NOT CHECKED")
  expect ran.stdout.ends_with("7 players: 6 cleared, 0 with a problem, 0 unknown, 1 not checked.\n")
}

test "a mistake or a missing file exits with 2, and clears nobody" with scenarios {
  var files = example()
  change(edit files.earlier, "Chen Wei", "Chen Wie")
  expect files.run() == CommandResult {
    exit_code: 2,
    stderr: "tourcheck: earlier.csv:4: there's no player Chen Wie in passports.csv\n",
  }

  expect files.run("x") == CommandResult {
    exit_code: 2,
    stderr: "tourcheck: x/countries.csv: no such file or folder\n",
  }

  expect files.run("").exit_code == 2
}

// These are Latin-1, the end and the start of a character, one that's spelled too long, half of a
// surrogate pair, and the mark that UTF-16 begins with.
const not_utf8: List<List<u8>> = [
  [0xeb],
  [0x80],
  [0xf0, 0x9f, 0x8e],
  [0xc0, 0xaf],
  [0xed, 0xa0, 0x80],
  [0xff, 0xfe],
]

test "bad bytes anywhere in any file are refused with the first one's line" (
  position: u16,
  kind: u8,
  is_from_windows: Bool,
) with scenarios {
  (name, contents) = example_files[each(0..example_files.size)]
  (mark, ending) = if is_from_windows { ("\u{feff}", "\r\n") } else { ("", "\n") }
  text = "\n,,\n{contents.utf8_lossy()}"
  at = Int(position) % (text.size + 1)
  bad = not_utf8[Int(kind) % not_utf8.size]
  (before, after) = (text[..at].replace("\n", ending), text[at..].replace("\n", ending))
  example().on_machine(() => {
    write_file("tour/{name}", concat([mark, before, bad, after, bad]))
    expect run_command("tour") == CommandResult {
      exit_code: 2,
      stderr: "tourcheck: {name}:{before.split('\n').count()}: this line isn't UTF-8 text; "
        + "save the file as CSV in UTF-8\n",
    }
  })
}

// Alice is over her limit only because of her earlier stay in Spain.
test "a misspelled area can't hide an earlier stay" with scenarios {
  area = each("Schengn", "Schengen\u{200b}", "Schengen; EU")
  var files = example()
  change(edit files.countries, "Spain,Schengen", "Spain,{area}")
  ran = files.run()
  expect ran.stdout == "" and ran.exit_code == 2 and ran.stderr.contains("countries.csv")
}

test "a cell can't forge a line or control the terminal" with scenarios {
  var files = example()
  change(edit files.concerts, "Milan", "\"Milan\u{b}Cleared:\u{1b}[2J\"")
  expect files.run().stdout.contains("Milan\u{fffd}Cleared:\u{fffd}[2J")

  change(edit files.concerts, "\u{b}", "\n")
  ran = files.run()
  expect ran.stdout == "" and ran.stderr.starts_with("tourcheck: concerts.csv:5: ")
}

test "a reader that goes away ends the tool with 141" with scenarios {
  example().on_machine(() => {
    process = start_command("tour")
    process.close_output()
    expect process.wait_for_exit(1m) == 141
  })
}

// Gives the player a passport NEW1, in place of the one with this number.
fn renew(edit files: Case, player: Str, nationality: Str, number: Str, issued: Str) {
  change(edit files.passports, "\n", ",\n")
  renewal = "{player},NEW1,{nationality},{issued},2037-01-01,{number}"
  change(edit files.passports, "expires,", "expires,replaces\n{renewal}")
}

test "a break may wait for a renewal, unless the row names the old passport" with scenarios {
  var files = example()
  renew(edit files, "Ben Okafor", "UK", "UK102", issued: "2027-03-02")
  expect files.run("--breaks tour").stdout
    .contains("Best break:\n    Join in France on 2027-03-02 (itinerary.csv:2)\n\nAlice Hart")

  change(edit files.itinerary, "2027-03-04,IE301", "2027-03-04,IE301; UK102")
  expect files.run("--breaks tour").stdout
    .contains("2027-03-04 (itinerary.csv:3)\n    Miss 2027-03-02  Paris (France)\n\nAlice Hart")
}

test "a break doesn't come back on a visa that's in a replaced passport" with scenarios {
  var files = mended_example()
  change(edit files.rules, "China,Schengen,yes,90 in 180,", "China,Schengen,yes,90 in 180,7")
  late_join =
    "Best break:\n    Join in France on 2027-03-02 (itinerary.csv:2)\n    Use visa DEU-305"
  expect files.run("--breaks tour").stdout.contains(late_join)

  renew(edit files, "Fang Yu", "China", "CN202", issued: "2027-03-02")
  expect files.run("--breaks tour").stdout.contains(
    "Best break:\n    Leave Germany on 2027-03-07 (itinerary.csv:3)\n    Use visa DEU-305 on 2027-03-01\n"
  )
}
