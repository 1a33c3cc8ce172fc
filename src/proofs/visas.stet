// Why choosing the best visa at each border in turn is as good as any way of planning ahead.
//
// Take a plan that works. At the first border where it differs, give it the best visa instead. If
// it needed that one later, it takes the visa that it gave up, which lasts at least as long. The
// plan still works, so in the end it has become the checker's own.
part of visas

// If another choice of visas lasts through each visit before `entry`, and until `day` of that one,
// then the best choice covers that day too.
pub proof fn best_choice_goes_as_far(
  stays: [Stay],
  visas: [Visa],
  rules: Rules,
  best: [Size?],
  other: [Size?],
  entry: Size,
  day: Int,
) {
  require is_in_order(stays), must_choose(stays, rules, entry), day <= last_day(stays, entry)
  require is_spent_fairly(stays, rules, best), is_spent_well(stays, visas, rules, best)
  require is_spent_fairly(stays, rules, other), is_covered(stays, visas, other, entry, day)
  require every at in 0..entry {
    if must_choose(stays, rules, at) { is_covered(stays, visas, other, at, last_day(stays, at)) }
  }

  claim is_covered(stays, visas, best, entry, day)

  plan = other[..entry + 1]
  prove every at in 0..=entry {
    if must_choose(stays, rules, at) { serves(stays, visas, plan, at, day) }
  } by {
    if other[at] is some(held) {
      stays_within_entries(stays, visas, rules, other, at, held, entry + 1)
    }
  }

  exchange_from(stays, visas, rules, best, plan, 0, day)
}

// Whether the plan's visa at this border lasts the visit, or until `day` if it's the plan's last,
// and has enough entries for the whole plan.
spec fn serves(stays: [Stay], visas: [Visa], plan: [Size?], at: Int, day: Int) -> Bool {
  0 <= at < plan.size <= stays.size
    and plan[at] is some(held)
    and held < visas.size
    and visas[held].passport == stays[at].passport.number
    and visas[held].area == stays[at].area
    and visas[held].valid.first <= stays[at].days.first <= visas[held].valid.last
    and visas[held].valid.last >= (if at == plan.size - 1 { day } else { last_day(stays, at) })
    and if visas[held].entries is some(entries) { times_used(plan, held) <= entries }
}

// Whether the plan gets as far as `day`, and differs from the best only in choices from `from` on.
spec fn works(
  stays: [Stay],
  visas: [Visa],
  rules: Rules,
  best: [Size?],
  plan: [Size?],
  from: Int,
  day: Int,
) -> Bool {
  plan.size <= best.size and every at in 0..plan.size {
    if must_choose(stays, rules, at) {
      serves(stays, visas, plan, at, day) and (at >= from or plan[at] == best[at])
    } else {
      plan[at] == best[at]
    }
  }
}

// Once a visa has been chosen, each later use of it is a choice too, and so had an entry left.
proof fn stays_within_entries(
  stays: [Stay],
  visas: [Visa],
  rules: Rules,
  spent: [Size?],
  first: Size,
  held: Size,
  end: Int,
) {
  decreases end
  require is_in_order(stays), is_spent_fairly(stays, rules, spent), first < end <= stays.size
  require must_choose(stays, rules, first), spent[first] == held, held < visas.size
  require every at in 0..end {
    if must_choose(stays, rules, at) { is_covered(stays, visas, spent, at, stays[at].days.first) }
  }

  claim if visas[held].entries is some(entries) { times_used(spent[..end], held) <= entries }

  if spent[end - 1] != held {
    stays_within_entries(stays, visas, rules, spent, first, held, end - 1)
  }
}

proof fn exchange_from(
  stays: [Stay],
  visas: [Visa],
  rules: Rules,
  best: [Size?],
  plan: [Size?],
  from: Size,
  day: Int,
) {
  decreases plan.size - from
  require is_in_order(stays), from < plan.size, must_choose(stays, rules, plan.size - 1)
  require day <= last_day(stays, plan.size - 1)
  require is_spent_fairly(stays, rules, best), is_spent_well(stays, visas, rules, best)
  require works(stays, visas, rules, best, plan, from, day)
  claim is_covered(stays, visas, best, plan.size - 1, day)

  if not must_choose(stays, rules, from) {
    exchange_from(stays, visas, rules, best, plan, from + 1, day)
  } else if from == plan.size - 1 {
    // At the last border there's nothing to exchange, and the best visa lasts as long as the
    // plan's.
    best_is_no_worse(stays, visas, rules, best, plan, from, day)
  } else {
    exchange_keeps_working(stays, visas, rules, best, plan, from, day)
    next = exchanged(visas, plan, from, best[from])
    exchange_from(stays, visas, rules, best, next, from + 1, day)
  }
}

// So far the plan has spent what the best choice has, so its visa was there to be chosen.
proof fn best_is_no_worse(
  stays: [Stay],
  visas: [Visa],
  rules: Rules,
  best: [Size?],
  plan: [Size?],
  at: Size,
  day: Int,
) {
  require at < plan.size, must_choose(stays, rules, at), is_spent_well(stays, visas, rules, best)
  require works(stays, visas, rules, best, plan, at, day)
  claim plan[..at] == best[..at]
  claim plan[at] is some(given_up)
    and best[at] is some(held)
    and lets_in(visas, plan[..at], stays[at], held)
    and is_no_worse(visas[held], visas[given_up], last_day(stays, at))

  if plan[at] is some(given_up) {
    prove times_used(plan[..at], given_up) < times_used(plan, given_up)
  }
}

proof fn exchange_keeps_working(
  stays: [Stay],
  visas: [Visa],
  rules: Rules,
  best: [Size?],
  plan: [Size?],
  at: Size,
  day: Int,
) {
  require is_in_order(stays), at < plan.size - 1, must_choose(stays, rules, at)
  require is_spent_fairly(stays, rules, best), is_spent_well(stays, visas, rules, best)
  require works(stays, visas, rules, best, plan, at, day)
  claim works(stays, visas, rules, best, exchanged(visas, plan, at, best[at]), at + 1, day)

  best_is_no_worse(stays, visas, rules, best, plan, at, day)
  next = exchanged(visas, plan, at, best[at])
  if best[at] is some(held) and plan[at] is some(given_up) {
    prove every visa in 0..visas.size {
      times_used(next, visa) <= times_used(plan, visa)
        or (visa == held
          and if visas[held].entries is some(entries) { times_used(next, held) <= entries })
    } by {
      exchange_spends_no_more(visas, plan, at, held, visa)
    }

    prove every later in at + 1..plan.size {
      if plan[later] == held {
        must_choose(stays, rules, later) and stays[at].days.first <= stays[later].days.first
      }
    }
  }
}

// The plan with `visa` at this border. If that has limited entries and the plan uses it later, the
// two borders swap.
spec fn exchanged(visas: [Visa], plan: [Size?], at: Size, visa: Size?) -> [Size?] {
  claim result.size == plan.size

  if at >= plan.size { return plan }
  changed = plan.with_item_at(at, visa)
  if visa is some(held)
      and visas.get(held)?.entries is not none
      and plan[at + 1..].find_where(later => later == held) is some(gap) {
    return changed.with_item_at(at + 1 + gap, plan[at])
  }

  changed
}

proof fn exchange_spends_no_more(visas: [Visa], plan: [Size?], at: Size, held: Size, visa: Size) {
  require at < plan.size, held < visas.size
  claim times_used(exchanged(visas, plan, at, held), visa) <= times_used(plan, visa)
    or (visa == held
      and (visas[held].entries is none
        or times_used(exchanged(visas, plan, at, held), visa) == times_used(plan[..at], visa) + 1))
}
