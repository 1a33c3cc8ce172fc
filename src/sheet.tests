const layout = Layout { file: "f.csv", required: ["from", "to"], optional: ["count"] }

fn read_all(text: Str) -> Text {
  {
    layout.rows(text)
      .map(row => {
        span = row.span("from", "to")
        "{row.source.line}: {span.last - span.first + 1} days, count {row.number("count", 9) else -1}"
      })
      .join("; ")
  } catch e {
    "line {e.source.line}: {e.message}"
  }
}

test "a file is read as a spreadsheet saves it" {
  text = "\u{feff}To, From ,Note,\r\n,,,\r\n2027-01-03, 2027-01-01 ,\"a, \"\"b\"\"\",\r\n"
  expect read_all(text.replace(",", each(",", ";", "\t"))) == "3: 3 days, count -1"
  expect read_all("from,to,count\n2027-01-01,2027-01-01,9") == "2: 1 days, count 9"
  expect read_all("from,to\n") == ""
}

test "a wrong header is refused" {
  expect read_all("") == `line 1: the column "from" is missing`
  expect read_all("from\n") == `line 1: the column "to" is missing`
  expect read_all("from,to,cuont\n")
    == `line 1: unknown column "cuont"; the columns are from, to, count and note`
  expect read_all("from,to,\n,,x") == `line 2: "x" is in a column with no name`
  expect read_all("from,to,To\n").starts_with("line 1: ")
}

test "a wrong cell is refused" {
  header = "from,to,count\n"
  expect read_all(header + "2027-01-01,,") == `line 2: "to" is blank`
  expect read_all(header + "2027-01-02,2027-01-01,") == `line 2: "to" is before "from"`
  expect read_all(header + "2027-02-29,2027-03-01,")
    == `line 2: "from" must be a date such as 2027-03-31, not "2027-02-29"`
  count = each("10", "-1", "1.5", "99999999999999999999")
  expect read_all(header + "2027-01-01,2027-01-01,{count}")
    == "line 2: \"count\" must be a whole number from 0 to 9, not \"{count}\""
  expect read_all(header + "2027-01-01,2027-01-01").starts_with("line 2: ")
}

const unclosed =
  "line 2: a quote isn't closed on this line, and a cell can't have a line break in it"

test "a cell can't have several lines" {
  header = "from,to,note\n2027-01-01,2027-01-01,"
  expect read_all(header + "\"a, b, c\nd, e\nf, g\"") == unclosed
  expect read_all(header + "\"a, b, c\nd, e, f\"") == unclosed
  expect read_all(header + "\"\n2027-02-01,2027-02-01,\"\n") == unclosed
  expect read_all(header + "\"a\rb\"") == "line 2: a cell can't have a line break in it"
}

test "a quote that's left open around a comma can't swallow a row" {
  opened = "from,to,note\n2027-01-01,2027-01-01,\"Teaching"
  hidden = "2027-02-01,2027-02-01,"
  rest = each(", Seville\n{hidden}\"", "\n{hidden}Seville, Spain\"", "\n{hidden}\nSeville\"")
  expect read_all(opened + rest) == unclosed
}

const scraps: List<Text> = ["a", "a,b", "a,\"b\"", "\"", "a,\"", "\",b", "\"a\"b", "a,\"b\rc\"", ""]

// Returns the line of each row, or else of the mistake.
fn lines_read(text: Str) -> (List<Int>, Int?) {
  rows = Layout { file: "f.csv", required: ["name"] }.rows(text) catch e {
    return ([], e.source.line)
  }

  (rows.map(row => row.source.line), none)
}

test "each line that isn't blank is a row of its own, or the first that can't be is refused" {
  ending = each("\n", "\r\n")
  header = each("name,note", "name,\"note")
  for pick in 0..scraps.size.pow(4) {
    body = List.filled_by(4, at => scraps[pick / scraps.size.pow(at) % scraps.size])
    var good = List<Int>(), bad: List<Int> = if header.has('"') { [1] } else { [] }
    for at, line in body {
      if line is "a,b" | "a,\"b\"" { good.push(at + 2) } else if line != "" { bad.push(at + 2) }
    }

    text = "{header}{ending}{body.join(ending)}"
    expected: (List<Int>, Int?) = if bad.is_empty() { (good, none) } else { ([], bad[0]) }
    expect (text, lines_read(text)) == (text, expected)
  }
}

expect items(" Ann ;Bo Lee;") == ["Ann", "Bo Lee"]
expect key_of("ZOË  Lee") == key_of("Zoë Lee") and key_of("Zoe Lee") != key_of("Zoë Lee")
