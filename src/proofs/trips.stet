part of trips

// A run of days that the player was there for adds its length, and one that they weren't adds
// nothing.
proof fn run_adds(spans: [Span], first: Int, from: Int, to: Int, is_there: Bool) {
  decreases to - from + 1
  require first <= from <= to + 1, every day in from..=to { was_there(spans, day) == is_there }
  claim dates_there(spans, first, to)
    == dates_there(spans, first, from - 1) + if is_there { to - from + 1 } else { 0 }

  if from <= to { run_adds(spans, first, from, to - 1, is_there) }
}

proof fn same_dates(a: [Span], b: [Span], first: Int, last: Int) {
  decreases max(last - first + 1, 0)
  require every day in first..=last { was_there(a, day) == was_there(b, day) }
  claim dates_there(a, first, last) == dates_there(b, first, last)

  if first <= last { same_dates(a, b, first, last - 1) }
}

// A later stay may begin by the problem's day, but only on a date that the problem's stay has too.
proof fn later_stays_add_nothing(route: Journey, problem: Problem, all: [Span], first: Int) {
  require is_on_route(route, problem)
  require every stay in route.stays {
    if stay.area == route.stays[problem.stay].area { all.has(stay.days) }
  }

  require every span in all {
    any stay in route.stays {
      stay.area == route.stays[problem.stay].area and stay.days == span
    }
  }

  spec so_far = in_area_so_far(route, problem.stay)
  claim have_begun_in_order(so_far, problem.day)
  claim dates_there(spans_of(so_far), first, problem.day) == dates_there(all, first, problem.day)

  filter_keeps_order(route.stays[..problem.stay + 1], route.stays[problem.stay].area, problem.day)
  prove so_far.has(route.stays[problem.stay])
  prove every stay in so_far { all.has(stay.days) }
  prove every span in spans_of(so_far) { all.has(span) }
  same_dates(spans_of(so_far), all, first, problem.day)
}

// A journey's dates can go back across the date line, but not those of one area.
proof fn filter_keeps_order(stays: [Stay], area: Text, day: Day) {
  decreases stays.size
  require is_in_order(stays)
  require every stay in stays {
    if stay.area == area { stay.days.first <= day }
  }

  claim have_begun_in_order(stays.filter(stay => stay.area == area), day)

  if stays.last() is some(last) {
    rest = stays[..stays.size - 1]
    filter_keeps_order(rest, area, if last.area == area { last.days.first } else { day })
  }
}

proof fn visit_has_every_day(route: Journey, problem: Problem) {
  require is_on_route(route, problem)

  spec start = visit_start(route.stays, problem.stay)
  spec so_far = route.stays[start..problem.stay + 1]
  spec first = route.stays[start].days.first
  claim have_begun_in_order(so_far, problem.day)
  claim every stay in so_far { stay.days.last >= first }
  claim dates_there(spans_of(so_far), first, problem.day) == problem.day - first + 1

  prove entry_of(route.stays, problem.stay) == start
  prove every i in start..=problem.stay { spans_of(so_far)[i - start] == route.stays[i].days }

  // The player was there on every day, so the count is the visit's length.
  run_adds(spans_of(so_far), first, first, problem.day, true)
}
