// Words the refusals of a player's stays, and the advice that goes with each. `name` is the
// player's, and `is_shared` says whether the refused row has other players too.
import ./days { Day, date_of }
import ./sheet { Mistake }
import ./stays { Conflict }
import ./visas { Visa }

pub fn conflict_mistake(name: Str, conflict: Conflict, is_shared: Bool) -> Mistake {
  Conflict { before, after, reason } = conflict
  other = "{before.country} ({before.source})"
  overlap = "{name} is still in {other} until {date_of(before.days.last)}"
  message = match reason {
    :overlap => overlap
    :unmarked_overlap => "{overlap}; for a flight east across the date line, write \"yes\" under "
      + "\"date_line\", or for a side trip, split the stay in {before.country} around it"
    :unclear_night => "{name} leaves {other} the day before this; make the dates meet if "
      + "the night is spent in {after.area}, or add a stay for where it's spent"
    :earlier_too_late =>
      "{name}'s journey has already reached {other}, so this stay belongs in itinerary.csv"
    :change_of_visa =>
      "this uses a visa that {name}'s visit didn't begin on in {other}; add a stay "
        + "for where they left {after.area}, or if they didn't, write \"none\" "
        + under_visa(name, is_shared)
  }

  Mistake { source: after.source, message }
}

pub fn no_such_visa(passport: Str, visa: Str, area: Str, arrival: Day) -> Text {
  "passport {passport} has no visa {visa} for {area} on {date_of(arrival)}"
}

pub fn several_visas(name: Str, area: Str, is_shared: Bool) -> Text {
  "{name} had several visas for {area}, so name one {under_visa(name, is_shared)}"
}

pub fn visa_in_doubt(name: Str, visa: Visa) -> Text {
  "{name} may have used visa {visa.name} in replaced passport {visa.passport}; "
    + "name the passport that was used under \"passports\""
}

// Ends any advice about what to write in that column for one player.
fn under_visa(name: Str, is_shared: Bool) -> Text {
  if not is_shared { return "under \"visa\"" }
  "under \"visa\"; first give {name} a row of their own, "
    + "since \"visa\" applies to everyone in this row"
}
