import ./days { Limit }
import ./entry_rules { Scope }
import ./helpers { day, dates, earlier_in, stay_in }
import ./journey { Cause }
import ./visas { Visa }

// The problem is on 5 March, in a visit to Schengen from 1 to 9 March.
fn said(cause: Cause, is_earlier: Bool = false) -> Text {
  (first, middle) = (day("2027-03-01"), day("2027-03-04"))
  entry = if is_earlier { earlier_in("FR", first, middle) } else { stay_in("FR", first, middle) }
  passport = Passport { ..entry.passport, valid: dates("2017-02-01", "2027-05-01") }
  route = Journey([Stay { ..entry, passport }, stay_in("DE", middle, day("2027-03-09"))], [])
  sentence(route, Problem { stay: 1, day: day("2027-03-05"), cause })
}

test "a problem with the rules or the days" {
  expect said(:no_rule(Scope { nationality: "GB", area: "Schengen" }))
    == "No rule was supplied for GB passports in Schengen."
  expect said(:long_visit(4))
    == "This is day 5 of a visit to Schengen. The limit is 4 days a visit."
  expect said(:over_limit(Limit { days: 4, window: 30 }))
    == "This makes 5 days in Schengen out of the last 30. The limit is 4."
}

test "a problem with a passport" {
  issued = "Passport GB1 has the issue date 2017-02-01"
  expires = "Passport GB1 expires on 2027-05-01"
  expect said(:passport(:not_issued)) == "{issued}, after entering Schengen on 2027-03-01."
  expect said(:passport(:too_old(10)))
    == "{issued}. It must be under 10 years old on entering Schengen on 2027-03-01."
  expect said(:passport(:expires)) == "{expires}, before leaving Schengen on 2027-03-09."
  expect said(:passport(:short_after_entry(6)))
    == "{expires}. It must last until 2027-09-01, 6 months after entering Schengen on 2027-03-01."
  expect said(:passport(:short_after_exit(3)))
    == "{expires}. It must last until 2027-06-09, 3 months after leaving Schengen on 2027-03-09."
  expect said(:passport(:short_after_exit(120_000))).contains("months after leaving")
}

test "a problem with a visa" {
  visa = Visa {
    name: "V",
    passport: "GB1",
    area: "Schengen",
    valid: dates("2027-03-02", "2027-03-04"),
    entries: 1,
  }

  expect said(:visa(:missing)) == "Schengen needs a visa, and passport GB1 has none for it."
  expect said(:visa(:missing), is_earlier: true)
    == "Schengen needs a visa, and this visit began without one on 2027-03-01."
  expect said(:visa(:not_valid(visa)))
    == "Visa V is valid from 2027-03-02 to 2027-03-04, and not on entering Schengen on 2027-03-01."
  expect said(:visa(:used_up(visa))) == "Visa V allows 1 entry to Schengen, and has none left."
  expect said(:visa(:expires(visa)))
    == "Visa V expires on 2027-03-04, before leaving Schengen on 2027-03-09."
}
