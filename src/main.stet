// tourcheck [--breaks] FOLDER
//
// Reads a tour's files from the folder, and prints who is cleared to travel.
import cli
import io
import printf
import ./atlas
import ./bookings
import ./drafts
import ./load
import ./report
import ./roster
import ./sheet { Layout, Mistake }

// Checks each player's journey against their passports, their visas and the entry rules.
//
// FOLDER has countries.csv, rules.csv, passports.csv, visas.csv, earlier.csv, itinerary.csv and
// concerts.csv. The exit code is 0 if everyone is cleared, 1 if someone isn't, and 2 if a file has
// a mistake.
data Options {
  breaks: Bool,  // suggest the days that each stopped player should sit out
  folder: cli.File,
}

Options is cli.Cli { folder as "FOLDER" }

// Every file has to be there, so that a misnamed one can't be taken for an empty one.
fn read_files(folder: Path) -> load.Files {
  load.Files {
    countries: read_sheet(folder, atlas.countries_file),
    rules: read_sheet(folder, atlas.rules_file),
    passports: read_sheet(folder, roster.passports_file),
    visas: read_sheet(folder, roster.visas_file),
    earlier: read_sheet(folder, drafts.earlier_file),
    itinerary: read_sheet(folder, drafts.itinerary_file),
    concerts: read_sheet(folder, bookings.concerts_file),
  }
}

fn read_sheet(folder: Path, layout: Layout) -> Text {
  layout.decode(io.read("{folder}/{layout.file}"))
}

fn complain(exit_code: u8, message: Str) -> u8 {
  io.print_error("tourcheck: {printf.replace_control_chars(message)}")
  exit_code
}

fn refuse(mistake: Mistake) -> u8 { complain(2, "{mistake}") }

fn main() -> u8 {
  // Once the files are opened, the exit code is 0 only after a report that clears everyone.
  claim result != 0
    or read_files never called
    or any report.write(_, _) returned written { written.is_all_clear }

  // That report is of the files as they were read, and a failure to print it can't exit with 0.
  claim before load.read_tour(given) { read_files returned given }
  claim before report.write(checked, _) { load.read_tour returned checked }
  claim result != 0 or read_files never called or io.with_stdout returned _

  options = cli.read<Options>("tourcheck") catch e { return cli.report(e) }
  files = read_files(options.folder.path()) catch e {
    return match e {
      io.Error(error) => complain(2, error.unquoted())
      Mistake(mistake) => refuse(mistake)
    }
  }

  plan = load.read_tour(files) catch e { return refuse(e) }
  findings = report.write(plan, with_breaks: options.breaks)
  io.with_stdout(add => add(findings.text)) catch e {
    return complain(3, "the report is incomplete: {e.unquoted()}")
  }

  if findings.is_all_clear { 0 } else { 1 }
}
