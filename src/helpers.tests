import time
import ./days { Day, Span }
import ./load
import ./passports { Passport }
import ./source { Source }
import ./stays { Stay }
import ./tour { Tour }

pub fn day(date: Str) -> Day {
  (time.Date.parse(date) else panic("not a date")).day_number()
}

pub fn dates(first: Str, last: Str) -> Span { Span { first: day(first), last: day(last) } }

pub fn passport_of(nationality: Str) -> Passport {
  Passport { number: "{nationality}1", nationality, valid: Span { first: 0, last: 9999 } }
}

// A planned stay on a British passport. FR and DE are in Schengen.
pub fn stay_in(country: Str, first: Day, last: Day) -> Stay {
  Stay {
    kind: :planned,
    country,
    area: if country is "FR" | "DE" { "Schengen" } else { country },
    days: Span { first, last },
    passport: passport_of("GB"),
    trip: none,
    source: Source { file: "test", line: 1 },
  }
}

pub fn earlier_in(country: Str, first: Day, last: Day, visa: Size? = none) -> Stay {
  Stay { ..stay_in(country, first, last), kind: :earlier(visa) }
}

// A planned stay that's reached by flying east across the date line.
pub fn marked_in(country: Str, first: Day, last: Day) -> Stay {
  Stay { ..stay_in(country, first, last), is_across_date_line: true }
}

// `texts` has the text of each file, by its name.
pub fn tour_from(texts: Map<Text, Text>) -> Tour {
  load.read_tour(load.Files {
    countries: texts["countries.csv"],
    rules: texts["rules.csv"],
    passports: texts["passports.csv"],
    visas: texts["visas.csv"],
    earlier: texts["earlier.csv"],
    itinerary: texts["itinerary.csv"],
    concerts: texts["concerts.csv"],
  })
}

// Returns the mistake that the files are refused for, after its file and line.
pub fn refusal_from(texts: Map<Text, Text>) -> Text? {
  _ = tour_from(texts) catch e { return "{e}" }
  none
}
