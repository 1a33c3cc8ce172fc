// Which trips contribute to a problem.
import ./days { Day }
import ./journey { Journey }
import ./stays { Stay, entry_of, exit_of }
import ./tour { Stop }

pub data Contribution { stay: Stay, share: Share }

// `days` counts a date that two stays share for the first of them, so the shares add up.
pub type Share = days(Int) | entry | part_of_visit

pub fn contributions(route: Journey, stop: Stop) -> List<Contribution> {
  problem = stop.problem
  entry = entry_of(route.stays, problem.stay)
  so_far = route.stays[entry..problem.stay + 1]
  match problem.cause {
    :over_limit(limit) => {
      area = route.stays[entry].area
      in_area = route.stays[..problem.stay + 1].filter(stay => stay.area == area)
      days_from(in_area, limit.window_start(problem.day), problem.day)
    }
    :long_visit(_) => days_from(so_far, so_far[0].days.first, problem.day)
    :visa(:used_up(_)) => entries_like(route.stays, stop.spent, entry)
    // A passport has to last until the visit's end, so the stays to come matter too.
    :passport(_) => whole(route.stays[entry..exit_of(route.stays, entry) + 1])
    :no_rule(_) | :visa(:missing | :not_valid(_) | :expires(_)) => whole(so_far)
  }
}

// The stays are in one area, and in order.
fn days_from(in_area: [Stay], first: Int, last: Day) -> List<Contribution> {
  var found = List<Contribution>(), uncounted = first
  for stay in in_area {
    if stay.days.last < first { continue }
    end = min(stay.days.last, last)
    new_days = max(end - max(stay.days.first, uncounted) + 1, 0)
    found.push(Contribution { stay, share: :days(new_days) })
    uncounted = max(uncounted, end + 1)
  }

  found
}

// Returns the entries, up to this one, that were made on the same visa.
fn entries_like(all: [Stay], spent: [Size?], entry: Size) -> List<Contribution> {
  var found = List<Contribution>()
  for at in 0..=entry {
    if spent[at] == spent[entry] { found.push(Contribution { stay: all[at], share: :entry }) }
  }

  found
}

fn whole(visit: [Stay]) -> List<Contribution> {
  visit.map(stay => Contribution { stay, share: :part_of_visit })
}
