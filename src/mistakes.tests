// Plants one mistake at a time in the files of a made-up tour. Each has to be refused, with its
// line.
import ./helpers { tour_from }
import ./random_worlds { random_world }
import ./report
import ./world_files { texts_of }

// Values that a cell can't have. A blank is one if the column is required.
fn bad_values(file: Str, column: Str) -> List<Text> {
  match column {
    "arrive" | "depart" | "date" | "issued" | "expires" | "from" | "until" => [
      "", "2027-02-30", "01/03/2027", "2027-3-1", "2027-03-01?",
    ]
    "players" => [
      "",
      ";",
      "Zed",
      "Ann; Zed",
      "everyone except Zed",
      "everyone except",
      "everyone except ;",
      "everyone but Ann",
    ]
    "passports" => ["P99", "P00; P99", "P00; P00"]
    "player" | "passport" => ["", "a; b"]
    "replaces" => ["P99", "P00; P01", ";"]
    "nationality" => ["", ";"]
    "destination" => ["", "C0"]
    "country" => if file is "earlier.csv" | "concerts.csv" { ["", "C9"] } else { [""] }
    "area" => ["A0; A1", "A0;"]
    "date_line" => ["east", "y", "true", "1"]
    "trip" => []
    "concert" => [""]
    "visa" => if file == "earlier.csv" { ["V99"] } else { ["", "none"] }
    "entries" => ["", "-1", "two", "1.5"]
    "limits" => ["90", "90 in", "9 in 8", "90 in 180; 5", "90 in 180 5 in 10"]
    "days_per_visit" | "months_after_entry" | "months_after_exit" | "max_passport_years" => [
      "-1", "six", "1.5", "3 months", "99999999",
    ]
    else => panic("add the mistakes that \"{column}\" can have")
  }
}

fn cells_of(line: Str) -> List<Text> { line.split(',').map(cell => copy cell) }

// Puts `new_lines` in place of as many lines of a file, from position `at` on.
fn expect_refused(texts: Map<Text, Text>, file: Str, at: Int, new_lines: [Text]) {
  var changed = copy texts, lines = texts[file].lines().map(line => copy line)
  for i, line in new_lines { lines[at + i] = line }
  changed[file] = lines.join("\n")

  _ = tour_from(changed) catch e {
    expect (e.source.file, e.source.line, new_lines) == (file, at + 1, new_lines)
    return
  }

  panic("{file} was accepted with {new_lines}")
}

test "a bad cell is refused" (seed: u64, pick: u8) {
  texts = texts_of(random_world(seed, with_renewals: each(false, true)))
  for file, text in texts {
    lines = text.lines()
    if lines.size == 1 { continue }
    at = 1 + Int(pick) % (lines.size - 1)
    for position, column in cells_of(lines[0]) {
      for value in bad_values(file, column) {
        var cells = cells_of(lines[at])
        cells[position] = value
        if cells.all(cell => cell.is_empty()) { continue }  // An empty row isn't a mistake.
        expect_refused(texts, file, at, [cells.join(",")])
      }
    }
  }
}

test "a misspelled column, or a row with a cell too many or too few, is refused" (
  seed: u64,
  pick: u8,
) {
  texts = texts_of(random_world(seed))
  for file, text in texts {
    lines = text.lines()
    for column in cells_of(lines[0]) {
      header = cells_of(lines[0]).map(name => if name == column { "{name}x" } else { name })
      expect_refused(texts, file, 0, [header.join(",")])
    }

    if lines.size == 1 { continue }
    at = 1 + Int(pick) % (lines.size - 1)
    expect_refused(texts, file, at, ["{lines[at]},x"])
    expect_refused(texts, file, at, [copy lines[at].cut_last(',').0])
  }
}

test "a line break is refused in any cell, even the header's" (seed: u64, pick: u8) {
  texts = texts_of(random_world(seed))
  for file, text in texts {
    lines = text.lines()
    at = Int(pick) % lines.size
    for position, cell in cells_of(lines[at]) {
      for line_break in ["\n", "\r\n", "\r"] {
        var cells = cells_of(lines[at])
        cells[position] = "\"{cell}{line_break}\""
        expect_refused(texts, file, at, [cells.join(",")])
      }
    }
  }
}

// Ditto marks, typed in a text editor, would make one quoted cell of the rows between them.
test "two stray quotes can't swallow a row" (seed: u64, pick: u8) {
  texts = texts_of(random_world(seed))
  for file, text in texts {
    lines = text.lines()
    if lines.size < 4 { continue }
    at = 1 + Int(pick) % (lines.size - 3)
    for position in 0..cells_of(lines[0]).size {
      var first = cells_of(lines[at])
      var second = cells_of(lines[at + 1])
      var third = cells_of(lines[at + 2])
      (first[position], second[position], third[position]) = ("\"", "\"", "\"")
      expect_refused(texts, file, at, [first.join(","), second.join(",")])
      expect_refused(texts, file, at, [first.join(","), copy lines[at + 1], third.join(",")])
    }
  }
}

type Commas = Int where 0 <= it <= 9

// Whatever is typed beside them, two quotes can't make a row part of another row's cell.
test "no row is lost between two quotes" (seed: u64, pick: u8, opening: Commas, closing: Commas) {
  texts = texts_of(random_world(seed))
  for file, text in texts {
    lines = text.lines()
    if lines.size < 4 { continue }
    at = 1 + Int(pick) % (lines.size - 3)
    for position in 0..cells_of(lines[0]).size {
      var first = cells_of(lines[at]), second = cells_of(lines[at + 1])
      first[position] = "\"a{", b".repeat(opening)}"
      second[position] = "c{", d".repeat(closing)}\""
      (opened, closed, whole) = (first.join(","), second.join(","), copy lines[at + 2])
      expect_refused(texts, file, at, [opened, closed])
      expect_refused(texts, file, at, [opened, whole, closed])

      // Here the only row that's lost is the one in the middle of the cell.
      (start, end) = (first[..position + 1].join(","), second[position..].join(","))
      expect_refused(texts, file, at, [start, whole, end])
    }
  }
}

fn cleared_in(texts: Map<Text, Text>) -> List<Text> {
  plan = tour_from(texts) catch _ { return [] }
  plan.players
    .filter(player => player.verdict(plan.rules) is :cleared(_))
    .map(player => player.name)
}

// A name that ties two files together may be refused, or leave a player unknown. But if it's
// misspelled, it mustn't let anyone through.
test "a misspelled name clears nobody who wasn't cleared" {
  set_time_limit(120s)
  for seed in 0..300 {
    texts = texts_of(random_world(u64(seed)))
    cleared = cleared_in(texts)
    for file in ["countries.csv", "rules.csv", "visas.csv", "earlier.csv", "itinerary.csv"] {
      for misspelled in misspellings(texts[file]) {
        var changed = copy texts
        changed[file] = misspelled
        expect (file, cleared_in(changed).filter(name => not cleared.has(name))) == (file, [])
      }
    }
  }
}

// The program can't know a country's area. But if leaving a country out of its area lets anyone
// through, the report has to name that country.
test "a blank or twice misspelled area clears nobody without a word" {
  set_time_limit(120s)
  var let_through = 0
  for seed in 0..1000 {
    texts = texts_of(random_world(u64(seed)))
    cleared = cleared_in(texts)
    for country in ["C0", "C1"] {
      for rows in ["{country},", "{country},Ax\nC8,Ax"] {
        var changed = copy texts
        changed["countries.csv"] = texts["countries.csv"].replace("{country},A0", rows)
        if cleared_in(changed).all(name => cleared.has(name)) { continue }
        let_through += 1
        (_, listed) = report.write(tour_from(changed)).text.cut_text("that no rule counts:")
        expect listed?.contains("\n  {country}") == true
      }
    }
  }

  expect let_through >= 10
}

// Returns the file once for each cell that names a place or a nationality, with that cell wrong.
fn misspellings(text: Str) -> List<Text> {
  lines = text.lines().map(line => copy line)
  var found = List<Text>()
  for position, column in cells_of(lines[0]) {
    if column is not "country" | "area" | "destination" | "nationality" { continue }
    for at in 1..lines.size {
      var changed = copy lines, cells = cells_of(lines[at])
      cells[position] += "x"
      changed[at] = cells.join(",")
      found.push(changed.join("\n"))
    }
  }

  found
}
