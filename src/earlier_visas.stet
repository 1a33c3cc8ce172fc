// Works out which visa an earlier stay used, and refuses the stay if that's unclear.
//
// This takes two steps. `Arrival.visa_use` answers from the stay's own row. A visa that it leaves
// in doubt only matters if the stay begins a visit, so `check_no_entry_in_doubt` waits until the
// player's stays are in the order of travel.
import ./days { Day }
import ./journey { Journey }
import ./passports { Choices, Passport }
import ./refusals
import ./roster { Member }
import ./sheet { Mistake, Row, key_of }
import ./source { Source }
import ./stays { Stay, entry_of, is_entry }
import ./visas { Visa }

// One player's arrival for an earlier stay.
pub data Arrival {
  member: read Member,
  area: Str,
  day: Day,
  passport: read Passport,  // The one of `choices` that the stay is on.
  choices: [Passport],
  is_row_shared: Bool,
}

// Both are positions in the player's visas.
pub data VisaUse {
  used: Size?,
  in_doubt: Size?,  // One in a replaced passport, which the stay may have used instead.
}

// A player's visas in doubt, by the row of the stay that may have used each.
pub type Doubts = Map<Source, Size>

pub fn Arrival.visa_use(self, row: Row) -> VisaUse {
  claim if succeeds and row.cell("visa") is none {
    every at, visa in @member.visas {
      if visa.passport == @passport.number {
        if visa.area == @area and visa.valid.has(@day) { result.used == at }
      } else {
        if could_spend(visa, @area, @day, @choices) { result.in_doubt is not none }
      }
    }
  }

  if row.cell("visa") is some(name) {
    VisaUse { used: @named_visa(row, name), in_doubt: none }
  } else {
    VisaUse { used: @only_valid_visa(row), in_doubt: @visa_in_replaced_passport() }
  }
}

fn Arrival.named_visa(self, row: Row, name: Str) -> Size? {
  if key_of(name) == "none" { return none }
  for at in @valid_visas() {
    if key_of(@member.visas[at].name) == key_of(name) { return at }
  }

  fail row.mistake(refusals.no_such_visa(@passport.number, name, @area, @day))
}

fn Arrival.only_valid_visa(self, row: Row) -> Size? {
  valid = @valid_visas()
  if valid.size > 1 {
    fail row.mistake(refusals.several_visas(@member.name, @area, @is_row_shared))
  }

  try valid.first()
}

// Returns the visas in the stay's own passport that were good for the arrival.
fn Arrival.valid_visas(self) -> List<Size> {
  var valid = List<Size>()
  for at, visa in @member.visas {
    if @is_covered_by(visa) and visa.passport == @passport.number { valid.push(at) }
  }

  valid
}

// Returns the first limited visa that was good for the arrival, in a passport that had been
// replaced by then.
fn Arrival.visa_in_replaced_passport(self) -> Size? {
  @member.visas.find_where(visa => {
    @is_covered_by(visa)
      and visa.entries is not none
      and visa.passport != @passport.number
      and @choices.any(older => older.number == visa.passport and older.valid.first <= @day)
  })
}

fn Arrival.is_covered_by(self, visa: Visa) -> Bool { visa.valid.has(@day) and visa.area == @area }

// Moving inside an area spends no entry, so a stay that continues a visit isn't refused.
pub fn check_no_entry_in_doubt(name: Str, route: Journey, doubts: Doubts) {
  claim if succeeds { has_no_entry_in_doubt(route.stays, doubts) }

  for at, stay in route.stays {
    if doubts.get(stay.source) is some(held) and entry_of(route.stays, at) == at {
      fail Mistake { source: stay.source, message: refusals.visa_in_doubt(name, route.visas[held]) }
    }
  }
}

// The rest is the terms that claims about an earlier stay's visa are stated in.

// Whether the visa has a limit, was good for the arrival, and is in any of the choices that had
// been issued by then, whether or not it had been replaced.
spec fn could_spend(visa: Visa, area: Str, arrival: Day, choices: [Passport]) -> Bool {
  visa.entries is not none
    and visa.area == area
    and visa.valid.first <= arrival <= visa.valid.last
    and any passport in choices {
      passport.number == visa.passport and passport.valid.first <= arrival
    }
}

// Unless its row has something under "visa", a stay has to have spent every visa that it could
// have. It can only spend one, so with two, the files have to be refused.
pub spec fn spends_visas(stay: Stay, row: Row, choices: Choices, held: [Visa]) -> Bool {
  row.cell("visa") is not none or every at, visa in held {
    if could_spend(visa, stay.area, stay.days.first, choices) {
      stay.kind is :earlier(some(used)) and used == at
    }
  }
}

// The same of just the stay's own passport, which holds whether or not it begins a visit.
pub spec fn spends_own_visas(stay: Stay, row: Row, choices: Choices, held: [Visa]) -> Bool {
  row.cell("visa") is not none or every at, visa in held {
    if visa.passport == stay.passport.number
        and could_spend(visa, stay.area, stay.days.first, choices) {
      stay.kind is :earlier(some(used)) and used == at
    }
  }
}

pub spec fn has_no_entry_in_doubt(route: [Stay], doubts: Doubts) -> Bool {
  every at, stay in route {
    if is_entry(route, at) { not doubts.has(stay.source) }
  }
}
