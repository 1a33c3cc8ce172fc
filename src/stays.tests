import ./helpers { earlier_in, stay_in }

test "stays that meet inside an area are one visit" {
  stays = [stay_in("US", 1, 5), stay_in("FR", 5, 8), stay_in("DE", 8, 9), stay_in("US", 9, 12)]
  expect entry_of(stays, 2) == 1 and exit_of(stays, 1) == 2
  expect visit_days(stays, each(1, 2)) == Span { first: 5, last: 9 }
}

test "leaving the area ends a visit, even for part of a day" {
  stays = [stay_in("FR", 1, 5), stay_in("CH", 5, 5), stay_in("DE", 5, 9), stay_in("DE", 20, 22)]
  at = each(0, 1, 2, 3)
  expect entry_of(stays, at) == at and exit_of(stays, at) == at
}

test "stays are sorted by date, and those of one day keep their order" {
  var stays: List<Stay> = [
    stay_in("DE", 5, 9),
    stay_in("US", 5, 5),
    stay_in("CA", 5, 5),
    stay_in("FR", 1, 5),
  ]
  sort_by_date(edit stays)
  expect stays.map(stay => stay.country) == ["FR", "US", "CA", "DE"]
}

test "stays may share a day of travel, but can't overlap" {
  expect clash(stay_in("FR", 1, 5), stay_in("DE", 5, 9)) is none
  expect clash(stay_in("FR", 1, 5), stay_in("DE", 4, 9)) == :overlap
  expect clash(stay_in("FR", 1, 5), stay_in("US", 3, 9)) == :overlap
  expect clash(stay_in("FR", 1, 5), stay_in("US", 4, 4)) == :overlap
}

test "a flight across the date line may land the day before" {
  expect clash(stay_in("JP", 1, 5), stay_in("US", 4, 9)) is none
}

test "a night between two stays in one area has to be accounted for" {
  expect clash(stay_in("FR", 1, 5), stay_in("DE", 6, 9)) == :unclear_night
  expect clash(stay_in("FR", 1, 5), stay_in("DE", 7, 9)) is none
  expect clash(stay_in("FR", 1, 5), stay_in("US", 6, 9)) is none
}

test "an earlier stay can't follow a planned one" {
  expect clash(earlier_in("FR", 1, 5), stay_in("DE", 5, 9)) is none
  expect clash(stay_in("FR", 1, 5), earlier_in("US", 20, 29)) == :earlier_too_late
}
