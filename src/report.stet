// The report that the tour manager reads.
import printf
import unicode
import ./breaks { Advice, PlannedDay }
import ./days { date_of }
import ./explain
import ./journey { Journey }
import ./tour { Concert, Player, Stop, Tour, Verdict }
import ./trips { Contribution, contributions }
import ./visas { Spending }

pub data Report { text: Text, is_all_clear: Bool }

// Only a stopped player has advice, and only if breaks were asked for.
data Finding { player: read Player, verdict: Verdict, advice: Advice? }

pub fn write(plan: Tour, with_breaks: Bool = false) -> Report {
  claim result.is_all_clear
    == every player in plan.players { player.verdict(plan.rules) is :cleared(_) }

  findings = plan.players.map(player => {
    verdict = player.verdict(plan.rules)
    wants_advice = with_breaks and verdict is :stopped(_)
    advice: Advice? = if wants_advice { breaks.advise(player, plan.rules) } else { none }
    Finding { player, verdict, advice }
  })

  is_all_clear = findings.all(finding => finding.verdict is :cleared(_))
  Report { text: layout(plan, findings), is_all_clear }
}

fn layout(plan: Tour, findings: [Finding]) -> Text {
  var blocks = List<List<Text>>(), cleared = List<Text>()
  for finding in findings {
    player = finding.player
    match finding.verdict {
      :cleared(spent) => cleared.push(cleared_line(player, spent))
      :no_itinerary => blocks.push(["{player.name}: NOT CHECKED, with no stay in itinerary.csv"])
      :stopped(stop) => blocks.push(stop_lines(player, stop, finding.advice))
    }
  }

  blocks.push(section("Missing rules", missing_rule_lines(plan)))
  blocks.push(section("Concerts at risk", concert_lines(plan.concerts, findings, may_miss)))
  blocks.push(section("Deputies needed", concert_lines(plan.concerts, findings, needs_deputy)))
  blocks.push(section("Cleared", cleared))
  uncounted = plan.uncounted_places().map(place => place_name(place.country, place.area))
  blocks.push(section("Earlier stays that no rule counts", uncounted))
  blocks.push([summary(findings)])
  blocks.retain(lines => not lines.is_empty())

  // Names come from the files, and mustn't be able to forge a line or control the terminal.
  blocks
    .map(lines => lines.map(line => printf.replace_control_chars(line) + "\n").join(""))
    .join("\n")
}

// A section with no lines is left out.
fn section(title: Str, lines: [Text]) -> List<Text> {
  if lines.is_empty() { return [] }
  var all: List<Text> = ["{title}:"]
  for line in lines { all.push("  {line}") }
  all
}

fn stop_lines(player: Player, stop: Stop, advice: Advice?) -> List<Text> {
  problem = stop.problem
  label = if problem.cause is :no_rule(_) { "UNKNOWN" } else { "PROBLEM" }
  stay = player.journey.stays[problem.stay]
  place = place_name(stay.country, stay.area)
  found = contributions(player.journey, stop)
  has_shares = found.any(trip => trip.share is not :part_of_visit)
  trip_rows = found.map(trip => trip_cells(trip, has_shares))
  concert_rows = stop.at_risk.map(concert => concert_name(concert))

  var details: List<Text> = [explain.sentence(player.journey, problem)]
  details += section(
    "Trips that contribute",
    unicode.format_table(trip_rows, []).lines().map(line => copy line),
  )
  details += if concert_rows.is_empty() {
    ["No concerts are at risk."]
  } else {
    section("Concerts at risk", concert_rows)
  }

  if advice is some(given) { details += advice_lines(player.journey, given) }

  var lines: List<Text> = ["{player.name}: {label} on {date_of(problem.day)} in {place}"]
  for line in details { lines.push("  {line}") }
  lines
}

fn advice_lines(route: Journey, advice: Advice) -> List<Text> {
  match advice {
    :no_break => ["No single break would do."]
    :too_long => ["Too long to search for a break."]
    :best(found) => {
      var lines = List<Text>()
      if found.leave is some(last) { lines.push("Leave {day_name(route, last)}") }
      if found.join is some(first) { lines.push("Join in {day_name(route, first)}") }
      for use in visa_uses(found.remaining, found.spent) { lines.push("Use {use}") }
      for concert in found.missed { lines.push("Miss {concert_name(concert)}") }
      section("Best break", lines)
    }
  }
}

fn day_name(route: Journey, planned: PlannedDay) -> Text {
  stay = route.stays[planned.stay]
  "{stay.country} on {date_of(planned.day)} ({stay.source})"
}

fn place_name(country: Str, area: Str) -> Text {
  if country == area { country } else { "{country} ({area})" }
}

// `has_shares` says whether the table has a column for what each trip takes.
fn trip_cells(found: Contribution, has_shares: Bool) -> List<Text> {
  stay = found.stay
  var cells: List<Text> = ["{date_of(stay.days.first)} to {date_of(stay.days.last)}", stay.country]
  match found.share {
    :days(count) => cells.push("adds {count.with_noun("day", "days")}")
    :entry => cells.push("takes an entry")
    :other_entry(visa) => cells.push("takes an entry of {visa}")
    :part_of_visit => if has_shares { cells.push("") }
  }

  cells.push("{stay.source}")
  if stay.trip is some(name) { cells.push(name) }
  cells
}

fn concert_name(concert: Concert) -> Text {
  "{date_of(concert.day)}  {concert.name} ({concert.country})"
}

fn missing_rule_lines(plan: Tour) -> List<Text> {
  plan.missing_rules()
    .map((scope, names) => "{scope.nationality} passports in {scope.area}: {names.join("; ")}")
}

// Returns a line for each concert that anyone is listed under.
fn concert_lines(
  concerts: [Concert],
  findings: [Finding],
  is_listed: fn(Finding, Concert) -> Bool,
) -> List<Text> {
  concerts.filter_map(concert => {
    var names = List<Text>()
    for finding in findings {
      if is_listed(finding, concert) { names.push(finding.player.name) }
    }

    if names.is_empty() { none } else { "{concert_name(concert)}: {names.join("; ")}" }
  })
}

fn may_miss(finding: Finding, concert: Concert) -> Bool {
  finding.verdict is :stopped(stop) and stop.at_risk.has(concert)
}

fn needs_deputy(finding: Finding, concert: Concert) -> Bool {
  match finding.advice {
    none => false
    some(:best(found)) => found.missed.has(concert)
    some(:no_break | :too_long) => may_miss(finding, concert)
  }
}

// A player with a choice of visas is only cleared if they use the ones that the check did.
fn visa_uses(route: Journey, spent: Spending) -> List<Text> {
  var uses_of_visas = List<Text>()
  for at, stay in route.stays {
    if stay.kind is :planned and spent[at] is some(visa) {
      uses_of_visas.push("visa {route.visas[visa].name} on {date_of(stay.days.first)}")
    }
  }

  uses_of_visas
}

fn cleared_line(player: Player, spent: Spending) -> Text {
  uses_of_visas = visa_uses(player.journey, spent)
  if uses_of_visas.is_empty() {
    player.name
  } else {
    "{player.name}, using {uses_of_visas.join(", ")}"
  }
}

fn summary(findings: [Finding]) -> Text {
  var cleared = 0, problems = 0, unknown = 0, unchecked = 0
  for finding in findings {
    match finding.verdict {
      :cleared(_) => cleared += 1
      :no_itinerary => unchecked += 1
      :stopped(stop) => if stop.problem.cause is :no_rule(_) { unknown += 1 } else { problems += 1 }
    }
  }

  "{findings.size.with_noun("player", "players")}: {cleared} cleared, {problems} with a problem, "
    + "{unknown} unknown, {unchecked} not checked."
}
