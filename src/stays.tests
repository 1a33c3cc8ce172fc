import ./helpers { earlier_in, marked_in, stay_in }

test "stays that meet inside an area are one visit" {
  stays = [stay_in("US", 1, 5), stay_in("FR", 5, 8), stay_in("DE", 8, 9), stay_in("US", 9, 12)]
  expect entry_of(stays, 2) == 1 and exit_of(stays, 1) == 2
  expect visit_days(stays, each(1, 2)) == Span { first: 5, last: 9 }
}

test "leaving the area ends a visit, even for part of a day" {
  stays = [stay_in("FR", 1, 5), stay_in("CH", 5, 5), stay_in("DE", 5, 9), stay_in("DE", 20, 22)]
  at = each(0, 1, 2, 3)
  expect entry_of(stays, at) == at and exit_of(stays, at) == at
}

fn sorted_countries(rows: [Stay]) -> List<Text> {
  var stays = copy rows
  sort_for_travel(edit stays)
  stays.map(stay => stay.country)
}

test "stays are sorted by date, and those of one day keep their order" {
  rows = [stay_in("DE", 5, 9), stay_in("US", 5, 5), stay_in("CA", 5, 5), stay_in("FR", 1, 5)]
  expect sorted_countries(rows) == ["FR", "US", "CA", "DE"]
}

test "just the stays that begin on a marked flight's day, or the next, keep their order" {
  later = [stay_in("PE", 6, 9), stay_in("MX", 6, 6)]
  around = [stay_in("KR", 5, 5), marked_in("US", 4, 4), stay_in("CA", 4, 6)]
  sooner = [stay_in("JP", 3, 5), stay_in("CN", 3, 3)]
  expect sorted_countries(later[..] + around + sooner) == ["CN", "JP", "KR", "US", "CA", "MX", "PE"]
}

test "flights on days in a row keep the order of all their stays" {
  rows = [stay_in("WS", 5, 5), marked_in("AS", 4, 5), stay_in("TO", 6, 6), marked_in("US", 5, 9)]
  expect sorted_countries(rows) == ["WS", "AS", "TO", "US"]
}

test "stays may share a day of travel, but can't overlap" {
  expect clash(stay_in("FR", 1, 5), stay_in("DE", 5, 9)) is none
  expect clash(stay_in("FR", 1, 5), stay_in("DE", 4, 9)) == :overlap
  expect clash(stay_in("FR", 1, 5), stay_in("US", 3, 9)) == :overlap
  expect clash(stay_in("FR", 1, 5), stay_in("US", 4, each(4, 5, 9))) == :unmarked_overlap
}

test "a marked flight may land the day before, in another area" {
  expect clash(stay_in("JP", 1, 5), marked_in("US", each(4, 5, 6), 9)) is none
  expect clash(stay_in("JP", 1, 5), marked_in("US", 3, 9)) == :overlap
  expect clash(stay_in("FR", 1, 5), marked_in("DE", 4, 9)) == :overlap
  expect clash(marked_in("JP", 1, 5), stay_in("US", 4, 9)) == :unmarked_overlap
}

test "a second marked flight can't gain a second day" {
  stays = [stay_in("JP", 1, 5), marked_in("US", 4, 4), marked_in("CA", 3, 9)]
  expect first_conflict(stays) == Conflict { before: stays[0], after: stays[2], reason: :overlap }
}

test "a night between two stays in one area has to be accounted for" {
  expect clash(stay_in("FR", 1, 5), stay_in("DE", 6, 9)) == :unclear_night
  expect clash(stay_in("FR", 1, 5), stay_in("DE", 7, 9)) is none
  expect clash(stay_in("FR", 1, 5), stay_in("US", 6, 9)) is none
}

test "an earlier stay can't follow a planned one" {
  expect clash(earlier_in("FR", 1, 5), stay_in("DE", 5, 9)) is none
  expect clash(stay_in("FR", 1, 5), earlier_in("US", 20, 29)) == :earlier_too_late
}
