// The one way in which tests run the command: the real main, on a simulated machine, with the files
// of a Case in tour/.
//
// A new case belongs in the *_cases.tests file for its subject. main.tests has those that start
// from the example, and those about the command itself, such as its exit codes.
import server/scenarios { CommandResult, run_command, write_file }
import ./main

// The whole text of each file. Unless a case says otherwise, Ann goes to France, where she needs a
// visa and has none.
pub data Case {
  countries: Text = "country,area\nFrance,Schengen\nSpain,Schengen",
  rules: Text = "nationality,destination,visa,limits\nUK,Schengen,yes,90 in 180",
  passports: Text = "player,passport,nationality,issued,expires\nAnn,P1,UK,2020-01-01,2030-01-01",
  visas: Text = "visa,passport,destination,from,until,entries",
  earlier: Text = "players,country,arrive,depart",
  itinerary: Text = "players,country,arrive,depart\nAnn,France,2027-03-01,2027-03-05",
  concerts: Text = "concert,date,country,players",
}

// Returns the text of each file, by its name.
pub fn Case.texts(self) -> Map<Text, Text> {
  Map.of_pairs([
    ("countries.csv", @countries),
    ("rules.csv", @rules),
    ("passports.csv", @passports),
    ("visas.csv", @visas),
    ("earlier.csv", @earlier),
    ("itinerary.csv", @itinerary),
    ("concerts.csv", @concerts),
  ])
}

pub fn Case.run(self, arguments: Str = "tour") -> CommandResult {
  var ran: CommandResult? = none
  @on_machine(() => { ran = run_command(arguments) })
  ran else panic("the command was run")
}

// This is for a test that needs more than `run`, such as a file that isn't text.
pub fn Case.on_machine(self, scene: fn()) {
  scenarios.run(main.main, autostart: false, () => {
    for name, text in @texts() { write_file("tour/{name}", text) }
    scene()
  })
}

// These are the ways in which a run can end. Each adds the last line's newline.

pub fn all_cleared(report: Str) -> CommandResult {
  CommandResult { exit_code: 0, stdout: "{report}\n" }
}

pub fn not_all_cleared(report: Str) -> CommandResult {
  CommandResult { exit_code: 1, stdout: "{report}\n" }
}

pub fn refused(message: Str) -> CommandResult {
  CommandResult { exit_code: 2, stderr: "tourcheck: {message}\n" }
}
