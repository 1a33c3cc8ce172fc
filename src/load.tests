import ./cases { Case }
import ./helpers { refusal_from, tour_from }

const two_visas = "V1,A1,Schengen,2027-01-01,2027-12-31,1\nV2,A1,Schengen,2027-02-01,2027-12-31,1"

// Each argument has the rows of its file, without the header.
fn files_of(itinerary: Str = "", earlier: Str = "", concerts: Str = "", visas: Str = "") -> Case {
  Case {
    rules: "nationality,destination,visa\nUK,Japan,no",
    passports: "player,passport,nationality,issued,expires\nAnn,A1,UK,2020-01-01,2030-01-01\n"
      + "Bo,B1,UK,2020-01-01,2030-01-01",
    visas: "visa,passport,destination,from,until,entries\n{visas}",
    earlier: "players,country,arrive,depart,visa\n{earlier}",
    itinerary: "players,country,arrive,depart\n{itinerary}",
    concerts: "concert,date,country,players\n{concerts}",
  }
}

// The rows of both files end with "date_line".
fn marked_files(itinerary: Str = "", earlier: Str = "") -> Case {
  header = "players,country,arrive,depart,date_line"
  Case { ..files_of(), itinerary: "{header}\n{itinerary}", earlier: "{header}\n{earlier}" }
}

fn tour_of(itinerary: Str = "", earlier: Str = "", concerts: Str = "", visas: Str = "") -> Tour {
  tour_from(files_of(itinerary, earlier, concerts, visas).texts())
}

fn mistake_in(itinerary: Str = "", earlier: Str = "", concerts: Str = "", visas: Str = "") -> Text {
  refusal_from(files_of(itinerary, earlier, concerts, visas).texts()) else "no mistake"
}

test "each player gets their own stays and concerts, in order of date" {
  loaded = tour_of(
    "Ann,Peru,2027-03-09,2027-03-12\neveryone,france,2027-03-05,2027-03-09",
    earlier: "Bo,Japan,2027-01-01,2027-01-02,",
    concerts: "Lima,2027-03-10,PERU,Ann\nParis,2027-03-06,France,everyone",
  )
  expect loaded.players[0].journey.stays.map(stay => stay.area) == ["Schengen", "Peru"]
  expect loaded.players[1].journey.stays.map(stay => stay.country) == ["Japan", "France"]
  expect loaded.players[0].concerts.map(concert => concert.name) == ["Paris", "Lima"]
  expect loaded.players[1].concerts.map(concert => concert.name) == ["Paris"]
  expect loaded.concerts == loaded.players[0].concerts
}

fn kind_of(earlier: Str) -> stays.Kind {
  tour_of(earlier: earlier, visas: two_visas).players[0].journey.stays[0].kind
}

test "an earlier stay used the one visa that was valid, or the one that's named" {
  expect kind_of("Ann,Spain,2026-12-01,2026-12-02,") == :earlier(none)
  expect kind_of("Ann,Spain,2027-01-01,2027-01-02,") == :earlier(0)
  expect kind_of("Ann,Spain,2027-01-01,2027-01-02,None") == :earlier(none)
  expect kind_of("Ann,Spain,2027-02-01,2027-02-02,v2") == :earlier(1)
  expect mistake_in(earlier: "Ann,Spain,2027-02-01,2027-02-02,", visas: two_visas)
    == `earlier.csv:2: Ann had several visas for Schengen, so name one under "visa"`
  expect mistake_in(earlier: "Ann,Spain,2027-01-01,2027-01-02,V2", visas: two_visas)
    == "earlier.csv:2: passport A1 has no visa V2 for Schengen on 2027-01-01"
}

test "an earlier stay can't use a visa that its visit didn't begin on" {
  (spain, france) = ("Ann,Spain,2027-02-01,2027-02-05", "Ann,France,2027-02-05,2027-02-09")
  expect mistake_in(earlier: "{spain},{each("V1", "none")}\n{france},V2", visas: two_visas)
    .starts_with("earlier.csv:3: this uses a visa that Ann's visit didn't begin on")
  expect mistake_in(earlier: "{spain},V1\n{france},{each("V1", "none")}", visas: two_visas)
    == "no mistake"
}

test "an earlier stay in a country that isn't listed is refused, even with a visa for it" {
  visa = each("", "V,A1,Italy,2027-01-01,2027-12-31,1")
  expect mistake_in(earlier: "Ann,Italy,2027-01-01,2027-01-02,", visas: visa)
    == "earlier.csv:2: add Italy to countries.csv, with its shared area if it's in one"
}

test "stays that clash are refused" {
  france = "everyone,France,2027-03-05,2027-03-09\n"
  expect mistake_in(france + "Bo,Japan,2027-03-06,2027-03-07")
    == "itinerary.csv:3: Bo is still in France (itinerary.csv:2) until 2027-03-09"
  expect mistake_in(france + "Bo,Spain,2027-03-10,2027-03-12")
    .starts_with("itinerary.csv:3: Bo leaves France (itinerary.csv:2) the day before this;")
  expect mistake_in(france, earlier: "Bo,Japan,2027-04-01,2027-04-02,")
    .starts_with("earlier.csv:2: Bo's journey has already reached France (itinerary.csv:2)")
}

test "a stay is marked by yes, isn't by no or a blank, and is refused for anything else" {
  is_planned = each(true, false)
  for cell in ["yes", " YES", "No", "", "east", "y"] {
    row = "Ann,Japan,2027-03-01,2027-03-05,{cell}"
    files = if is_planned { marked_files(row) } else { marked_files(earlier: row) }
    if cell is "east" | "y" {
      file = if is_planned { "itinerary.csv" } else { "earlier.csv" }
      expect refusal_from(files.texts())
        == "{file}:2: \"date_line\" must be yes or no, not \"{cell}\""
    } else {
      stay = tour_from(files.texts()).players[0].journey.stays[0]
      expect stay.is_across_date_line == (cell is "yes" | " YES")
    }
  }
}

test "a flight across the date line can't hide an overlap in one area" {
  there = "Ann,France,2027-03-01,2027-03-05,\nAnn,Japan,2027-03-04,2027-03-05,yes\n"
  expect refusal_from(marked_files(there + "Ann,Spain,2027-03-04,2027-03-09,yes").texts())
    == "itinerary.csv:4: Ann is still in France (itinerary.csv:2) until 2027-03-05"
  expect refusal_from(marked_files(there + "Ann,Spain,2027-03-05,2027-03-09,").texts()) is none
}

fn anns_route(files: Case) -> List<Text> {
  tour_from(files.texts()).players[0].journey.stays.map(stay => stay.country)
}

test "a stop on either side of the date line is written with its own date" {
  before = "Ann,Australia,2027-03-01,2027-03-05,\nAnn,NZ,2027-03-05,2027-03-05,\n"
  beyond = "Ann,US,2027-03-04,2027-03-04,yes\nAnn,Mexico,2027-03-04,2027-03-09,"
  expect anns_route(marked_files(before + beyond)) == ["Australia", "NZ", "US", "Mexico"]
  unmarked = marked_files(before + beyond.replace("yes", "no")).texts()
  expect refusal_from(unmarked)?.starts_with("itinerary.csv:4: Ann is still in Australia") == true
}

test "around a marked flight, earlier.csv comes first" {
  earlier = "Ann,France,2027-03-01,2027-03-05,\nAnn,Japan,2027-03-05,2027-03-05,"
  expect anns_route(marked_files("Ann,US,2027-03-04,2027-03-09,yes", earlier))
    == ["France", "Japan", "US"]
}

test "one player's flight doesn't order another's stays" {
  own = "Ann,Japan,2027-03-05,2027-03-09,\nAnn,France,2027-03-04,2027-03-05,\n"
  expect anns_route(marked_files(own + "Bo,US,2027-03-04,2027-03-09,yes")) == ["France", "Japan"]
}

test "a concert has to be on the itinerary of each of its players" {
  france = "Ann,France,2027-03-05,2027-03-09"
  expect mistake_in(france, concerts: "Paris,2027-03-06,France,everyone")
    == "concerts.csv:2: Bo's itinerary has no stay in France on 2027-03-06"
  expect mistake_in(france, concerts: "Paris,2027-03-10,France,Ann")
    == "concerts.csv:2: Ann's itinerary has no stay in France on 2027-03-10"
  expect mistake_in(france, concerts: "Madrid,2027-03-06,Spain,Ann")
    == "concerts.csv:2: Ann's itinerary has no stay in Spain on 2027-03-06"
}
