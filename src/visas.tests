import ./entry_rules { Rule, Scope }
import ./helpers { earlier_in, passport_of, stay_in }

fn schengen_visa(entries: Entries?, first: Day = 0, last: Day = 99) -> Visa {
  Visa { name: "V", passport: "GB1", area: "Schengen", valid: Span { first, last }, entries }
}

fn spending(stays: [Stay], visas: [Visa], needs_visa: Bool = true) -> Spending {
  var rules = Rules()
  rules[Scope { nationality: "GB", area: "Schengen" }] = Rule { needs_visa }
  spend_entries(stays, visas, rules)
}

fn last_fault(stays: [Stay], visas: [Visa]) -> (Day, Fault)? {
  cover_fault(stays, visas, spending(stays, visas), stays.size - 1)
}

test "entering an area spends an entry, and moving inside it doesn't" {
  stays = [stay_in("FR", 1, 3), stay_in("DE", 3, 5), stay_in("US", 5, 7), stay_in("FR", 7, 9)]
  expect spending(stays, [schengen_visa(2)]) == [0, none, none, 0]
  expect last_fault(stays, [schengen_visa(each(2, none))]) is none
  expect last_fault(stays, [schengen_visa(1)]) == (7, :used_up(schengen_visa(1)))
}

test "no entry is spent where no visa is needed" {
  expect spending([stay_in("FR", 1, 3)], [schengen_visa(1)], needs_visa: false) == [none]
}

test "an earlier trip spends the entry that it used" {
  visa = schengen_visa(1)
  expect last_fault([earlier_in("FR", 1, 3, 0), stay_in("FR", 7, 9)], [visa]) == (7, :used_up(visa))
  expect last_fault([earlier_in("FR", 1, 3), stay_in("FR", 7, 9)], [visa]) is none
}

test "a visit that began before the tour stays on the visa that it began with" {
  visas = [schengen_visa(1)]
  expect last_fault([earlier_in("FR", 1, 7, 0), stay_in("DE", 7, 9)], visas) is none
  expect last_fault([earlier_in("FR", 1, 7), stay_in("DE", 7, 9)], visas) == (7, :missing)
}

test "a visa in another passport, or for another area, is no use" {
  stay = stay_in("FR", 1, 3)
  expect last_fault([stay], [Visa { ..schengen_visa(1), passport: "BR1" }]) == (1, :missing)
  expect last_fault([stay], [Visa { ..schengen_visa(1), area: "US" }]) == (1, :missing)
}

test "a visa has to be valid from the first day to the last" {
  stays = [stay_in("FR", 5, 9)]
  expect last_fault(stays, [schengen_visa(1, 5, 9)]) is none
  expect last_fault(stays, [schengen_visa(1, 6, 9)]) is some((5, :not_valid(_)))
  expect last_fault(stays, [schengen_visa(1, 0, 4)]) is some((5, :not_valid(_)))
  expect last_fault(stays, [schengen_visa(1, 5, 8)]) is some((9, :expires(_)))
}

test "the visa that's spent is the one that will be missed least" {
  stays = [stay_in("FR", 1, 3), stay_in("FR", 20, 22)]
  expect spending(stays, [schengen_visa(1), schengen_visa(1, 0, 10)]) == [1, 0]
  expect spending(stays, [schengen_visa(1, 0, 10), schengen_visa(none)]) == [1, 1]
  expect spending(stays, [schengen_visa(none, 0, 2), schengen_visa(2)]) == [1, 1]
}
