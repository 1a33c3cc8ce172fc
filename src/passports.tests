import ./helpers { dates }

// The visit is from 10 to 30 November 2027.
fn fault_of(issued: Str, expires: Str, demands: Demands = Demands {}) -> Fault? {
  passport = Passport { number: "P1", nationality: "GB", valid: dates(issued, expires) }
  passport.fault(dates("2027-11-10", "2027-11-30"), demands)
}

test "a passport is valid on its days of issue and expiry, and no others" {
  expect fault_of("2027-11-10", "2027-11-30") is none
  expect fault_of("2027-11-11", "2027-11-30") == :not_issued
  expect fault_of("2027-11-10", "2027-11-29") == :expires
}

test "months after entry count from the first day" {
  demands = Demands { months_after_entry: 6 }
  expect fault_of("2020-01-01", "2028-05-10", demands) is none
  expect fault_of("2020-01-01", "2028-05-09", demands) == :short_after_entry(6)
}

test "months after exit count from the last day, and stop at the end of a short month" {
  demands = Demands { months_after_exit: 3 }
  expect fault_of("2020-01-01", "2028-02-29", demands) is none
  expect fault_of("2020-01-01", "2028-02-28", demands) == :short_after_exit(3)
}

test "a passport is too old from its anniversary, on the day of entry" {
  demands = Demands { max_years: 10 }
  expect fault_of("2017-11-11", "2028-06-01", demands) is none
  expect fault_of("2017-11-10", "2028-06-01", demands) == :too_old(10)
}

test "no passport outlasts the calendar" {
  expect fault_of("2020-01-01", "9999-12-31", Demands { months_after_exit: 120_000 })
    == :short_after_exit(120_000)
  expect fault_of("2020-01-01", "9999-12-31", Demands { max_years: 10_000 }) is none
}

fn issued_on(first: Day, last: Day) -> Passport {
  Passport { number: "P{first}", nationality: "GB", valid: Span { first, last } }
}

test "the choice is the newest that has been issued, expired or not, or else the oldest" {
  chain: Choices = [issued_on(20, 25), issued_on(30, 99), issued_on(10, 99)]
  arrivals: List<Day> = [9, 10, 19, 20, 29, 30, 999]
  expect arrivals.map(arrival => choose(chain, arrival).number)
    == ["P10", "P10", "P10", "P20", "P20", "P30", "P30"]
}
