// Leaves "visa" blank in one earlier row of a made-up tour at a time, and compares what's refused
// with a model of the rules.
import ./helpers { refusal_from }
import ./model { entry_of, opens, replaced_visa }
import ./random_worlds { random_world }
import ./world_files { source_of, texts_of }
import ./worlds { Person, World, area_name }

// The same tour, with nothing under "visa" in this row.
fn with_blank_visa(take world: World, row: Int) -> World {
  world.rows[row].visa_cell = :blank
  for edit person in world.people {
    for edit leg in person.legs {
      if leg.row == row {
        leg.visa = person.permits.find_where(permit => opens(permit, leg))
      }
    }
  }

  world
}

// Calls `check` with each tour, and the row that was made blank.
fn each_blank_visa(check: fn(World, Int)) {
  for seed in 0..3000 {
    world = random_world(u64(seed), with_renewals: seed % 3 > 0)
    for at, row in world.rows {
      if row.is_earlier { check(with_blank_visa(world, at), at) }
    }
  }
}

// Returns all that the person's legs may be refused for.
fn refusals_for(world: World, person: Person, blank_row: Int) -> List<Text> {
  var found = List<Text>()
  for at, leg in person.legs {
    (name, source, area) = (person.name, source_of(world, leg), area_name(leg.area()))
    if leg.row == blank_row and replaced_visa(person, at) is some(visa) {
      owner = world.people.find(person) else panic("they're on the tour")
      found.push(
        "{source}: {name} may have used visa V{visa} in replaced passport "
          + "P{owner}{person.permits[visa].passport}; name the passport that was used under \"passports\""
      )
    }

    is_shared = world.people.count(other => other.legs.any(own => own.row == leg.row)) > 1
    ending = if is_shared {
      "; first give {name} a row of their own, since \"visa\" applies to everyone in this row"
    } else {
      ""
    }

    if leg.row == blank_row and person.permits.count(permit => opens(permit, leg)) > 1 {
      found.push(
        "{source}: {name} had several visas for {area}, so name one under \"visa\"{ending}"
      )
    }

    entry = person.legs[entry_of(person, at)]
    if leg.visa is not none and leg.visa != entry.visa {
      found.push(
        "{source}: this uses a visa that {name}'s visit didn't begin on in C{entry.country} "
          + "({source_of(world, entry)}); add a stay for where they left {area}, or if they didn't, "
          + "write \"none\" under \"visa\"{ending}"
      )
    }
  }

  found
}

test "a blank visa is refused exactly when the model finds it unclear" {
  set_time_limit(120s)
  var seen = List<Text>()
  each_blank_visa((world, row) => {
    expected = world.people.flat_map(person => refusals_for(world, person, row))
    if refusal_from(texts_of(world)) is some(refusal) {
      expect expected.has(refusal)
      seen.push(refusal)
    } else {
      expect expected == []
    }
  })

  for kind in ["replaced passport", "several visas", "didn't begin on"] {
    expect seen.count(refusal => refusal.contains(kind)) >= 100
  }
}

// Whatever a refusal is for, what the manager then writes mustn't change another player's visa.
test "advice about what to write under visa reaches just the player that it's about" {
  set_time_limit(120s)
  var shared = 0
  each_blank_visa((world, _) => {
    refusal = refusal_from(texts_of(world)) else return
    if not refusal.contains(`under "visa"`) { return }
    in_row = world.people
      .filter(person => person.legs.any(leg => refusal.starts_with("{source_of(world, leg)}: ")))
      .map(person => person.name)
    moved = in_row.filter(name => refusal.contains("first give {name} a row of their own"))
    reached = if moved.is_empty() { in_row } else { moved }
    expect reached == in_row.filter(name => refusal.cut(';').0.contains(name))
    shared += Int(in_row.size > 1)
  })

  expect shared >= 100
}
