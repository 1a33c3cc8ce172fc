// Adds rows that say nothing new to the files of a made-up tour. The answer mustn't change.
import ./helpers { refusal_from, tour_from }
import ./random_worlds { random_world }
import ./report
import ./world_files { texts_of }

// Returns the refusal or the report, once the file has these lines.
fn answer_with(take texts: Map<Text, Text>, file: Str, lines: [Text]) -> Text {
  texts[file] = lines.join("\n")
  refusal_from(texts) else report.write(tour_from(texts)).text
}

fn lines_of(text: Str) -> List<Text> { text.lines().map(line => copy line) }

test "repeating a row of countries.csv changes no answer, whatever its area" (seed: u64, pick: u8) {
  texts = texts_of(random_world(seed))
  var lines = lines_of(texts["countries.csv"])
  country = Int(pick) % 4
  lines[country + 1] = "C{country},{each("A0", "A1", "Ax", "C0", "C3", "")}"
  for row in 1..lines.size {
    for at in row + 1..=lines.size {
      // A blank line holds the repeat's place, so that the line numbers are the same.
      answers = ["", lines[row], lines[row].lower_ascii()].map(added => {
        answer_with(texts, "countries.csv", lines[..at] + [added] + lines[at..])
      })

      expect answers[1] == answers[0] and answers[2] == answers[0]
    }
  }
}

table Separator | text: Str {
  comma         | ","
  semicolon     | ";"
  tab           | "\t"
  bar           | "|"
}

table EmptyCell | text: Str {
  bare          | ""
  spaces        | " \u{a0}"
  quoted        | "\"\""
  quoted_space  | "\" \""
}

type EmptyRow = List<EmptyCell> where it.size <= 9
type EmptyRows = List<EmptyRow> where 1 <= it.size <= 3

// Adds to each of this file's line numbers. The spacing is dropped, since it depends on their
// width.
fn renumbered(answer: Str, file: Str, added: Int) -> List<Text> {
  answer.words().map(word => {
    (before, some(after)) = word.cut_text("{file}:") else return copy word
    digits = after.trim_chars(ascii_set(":);"))
    line = digits.to_int() else panic("{word} has no line number")
    "{before}{file}:{line + added}{after[digits.size..]}"
  })
}

test "empty rows above any header change nothing but line numbers" (
  seed: u64,
  rows: EmptyRows,
  separator: Separator,
) {
  texts = texts_of(random_world(seed))
  above = rows.map(row => row.map(cell => cell.text).join(separator.text))
  for file, text in texts {
    whole = text.lines().map(line => line.split(',').map(cell => "\"{cell}\"").join(separator.text))

    // Besides the good file, there's one with no rows, one with no header and one with a bad row.
    for lines in [whole, copy whole[..1], [copy "x"] + whole[1..], whole + [copy "x"]] {
      expect renumbered(answer_with(texts, file, above + lines), file, 0)
        == renumbered(answer_with(texts, file, lines), file, above.size)
    }
  }
}
