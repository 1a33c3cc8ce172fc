fn span(first: Day, last: Day) -> Span { Span { first, last } }

const schengen = Limit { days: 90, window: 180 }

test "the days of arrival and departure both count" {
  expect count_dates([span(10, 12)], 0, 99) == 3
  expect count_dates([span(10, 10)], 0, 99) == 1
}

test "a date that two stays share counts once" {
  expect count_dates([span(10, 12), span(12, 14)], 0, 99) == 5
  expect count_dates([span(12, 14), span(12, 12), span(10, 13)], 0, 99) == 5
}

test "only the part of a stay that's in the window counts" {
  expect count_dates([span(10, 20)], 15, 17) == 3
  expect count_dates([], 15, 17) == 0
}

test "day 90 is allowed, and day 91 isn't" {
  expect schengen.first_day_over([span(1, 90)], span(1, 90)) is none
  expect schengen.first_day_over([span(1, 95)], span(1, 95)) == 91
}

test "a day stops counting after exactly one window" {
  expect schengen.first_day_over([span(1, 90), span(180, 185)], span(180, 185)) == 180
  expect schengen.first_day_over([span(1, 90), span(181, 270)], span(181, 270)) is none
  expect schengen.first_day_over([span(1, 90), span(181, 271)], span(181, 271)) == 271
}

test "a window may begin before the calendar does" {
  start = span(-719_528, -719_520)
  expect Limit { days: 3, window: calendar_days }.first_day_over([start], start) == -719_525
}
