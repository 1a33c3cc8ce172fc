part of journey

// Only the visas differ between two choices, so this comes down to `best_choice_goes_as_far`.
proof fn best_choice_is_allowed(
  journey: Journey,
  rules: Rules,
  best: [Size?],
  other: [Size?],
  problem: Problem,
) {
  require is_spent_fairly(journey.stays, rules, other), gets_past(journey, rules, other, problem)
  require is_spent_fairly(journey.stays, rules, best),
    is_spent_well(journey.stays, journey.visas, rules, best)
  require problem.day <= journey.stays[problem.stay].days.last
  claim is_allowed(journey, rules, best, problem.stay, problem.day)

  stays = journey.stays
  entry = visit_start(stays, problem.stay)
  if must_choose(stays, rules, entry) {
    prove every at in 0..entry {
      if must_choose(stays, rules, at) {
        is_covered(stays, journey.visas, other, at, last_day(stays, at))
      }
    } by {
      exit = visit_end(stays, at)
      prove exit < entry and visit_start(stays, exit) == at and stays[exit].kind is :planned
      prove is_clear(journey, rules, other, exit)
    }

    best_choice_goes_as_far(stays, journey.visas, rules, best, other, entry, problem.day)
  } else if stays[entry].kind is :earlier(_) {
    prove best[..entry + 1] == other[..entry + 1]
  }
}
