import ./helpers { earlier_in, passport_of, stay_in }
import ./passports { Demands, Passport }

const ninety = Limit { days: 90, window: 180 }
const open = Rule { needs_visa: false }

// British passports have `rule` in Schengen. Irish ones are free there, and British ones in the US.
fn first_problem(stays: [Stay], rule: Rule, held: List<Visa> = []) -> Problem? {
  var rules = Rules()
  rules[Scope { nationality: "GB", area: "Schengen" }] = rule
  rules[Scope { nationality: "IE", area: "Schengen" }] = open
  rules[Scope { nationality: "GB", area: "US" }] = open
  Journey(copy stays, held).check(rules).problem
}

fn on_passport(nationality: Str, stay: Stay) -> Stay {
  Stay { ..stay, passport: passport_of(nationality) }
}

test "a destination with no rule is unknown, even the player's own country" {
  country = each("JP", "GB")
  expect first_problem([stay_in("US", 1, 5), stay_in(country, 5, 9)], open)
    == Problem { stay: 1, day: 5, cause: :no_rule(Scope { nationality: "GB", area: country }) }
}

test "an earlier stay needs no rule, and isn't judged" {
  stays = [earlier_in("JP", 1, 5), earlier_in("FR", 5, 200), stay_in("FR", 400, 409)]
  expect first_problem(stays, Rule { ..open, limits: [ninety] }) is none
}

test "days in an area add up across its countries and the player's passports" {
  stays = [
    on_passport("IE", earlier_in("FR", 1, 80)),
    stay_in("FR", 100, 105),
    stay_in("DE", 105, 120),
  ]
  expect first_problem(stays, Rule { ..open, limits: [ninety] })
    == Problem { stay: 2, day: 110, cause: :over_limit(ninety) }
}

test "a visit is checked against the passport that began it" {
  short = Rule { ..open, days_per_visit: 6 }
  expect first_problem([stay_in("FR", 1, 5), on_passport("IE", stay_in("DE", 5, 9))], short)
    == Problem { stay: 1, day: 7, cause: :long_visit(6) }
  expect first_problem([on_passport("IE", stay_in("FR", 1, 5)), stay_in("DE", 5, 9)], short) is none
}

test "a passport that won't outlast the visit is a problem at the border" {
  passport = Passport { ..passport_of("GB"), valid: Span { first: 0, last: 39 } }
  stays = [Stay { ..stay_in("FR", 1, 5), passport }, stay_in("DE", 5, 9)]
  expect first_problem(stays, Rule { ..open, passport: Demands { months_after_exit: 1 } })
    == Problem { stay: 0, day: 1, cause: :passport(:short_after_exit(1)) }
}

test "a visit that began before the tour counts from its real start" {
  stays = [earlier_in("FR", 1, 20), stay_in("DE", 20, 29)]
  expect first_problem(stays, Rule { ..open, days_per_visit: 10 })?.day == 20
  expect first_problem(stays, Rule { ..open, days_per_visit: 28 })?.day == 29
  expect first_problem(stays, Rule { ..open, days_per_visit: 29 }) is none
}

test "of several problems in one stay, the earliest is given" {
  stays = [stay_in("FR", 1, 99)]
  visa = Visa {
    name: "V",
    passport: "GB1",
    area: "Schengen",
    valid: Span { first: 0, last: 50 },
    entries: 1,
  }

  tight = Limit { days: 20, window: 30 }
  rule = Rule { needs_visa: true, days_per_visit: 60, limits: [ninety] }
  expect first_problem(stays, rule, [visa])?.cause == :visa(:expires(visa))
  expect first_problem(stays, Rule { ..rule, days_per_visit: 49 }, [visa])?.cause == :long_visit(49)
  expect first_problem(stays, Rule { ..rule, limits: [ninety, tight] }, [visa])?.cause
    == :over_limit(tight)
}
