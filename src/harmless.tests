// Adds rows that say nothing new to the files of a made-up tour. The answer mustn't change.
import ./helpers { refusal_from, tour_from }
import ./report
import ./worlds { random_world }

// Returns the refusal or the report, once the file has these lines.
fn answer_with(take texts: Map<Text, Text>, file: Str, lines: [Text]) -> Text {
  texts[file] = lines.join("\n")
  refusal_from(texts) else report.write(tour_from(texts)).text
}

fn lines_of(text: Str) -> List<Text> { text.lines().map(line => copy line) }

test "repeating a row of countries.csv changes no answer, whatever its area" (seed: u64, pick: u8) {
  texts = random_world(seed).texts()
  var lines = lines_of(texts["countries.csv"])
  country = Int(pick) % 4
  lines[country + 1] = "C{country},{each("A0", "A1", "Ax", "C0", "C3", "")}"
  for row in 1..lines.size {
    for at in row + 1..=lines.size {
      // A blank line holds the repeat's place, so that the line numbers are the same.
      answers = ["", lines[row], lines[row].lower_ascii()].map(added => {
        answer_with(texts, "countries.csv", lines[..at] + [added] + lines[at..])
      })

      expect answers[1] == answers[0] and answers[2] == answers[0]
    }
  }
}
