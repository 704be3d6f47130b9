// Small museums with round numbers, so that the tests' answers can be worked out by hand.
import ./closing { Outcome }
import ./museum {
  Budget, Building, Condition, Grant, Kroner, Museum, Part, Pin, Weeks, Year, years_planned,
}
import ./plan { Plan }
import ./record { Price }
import ./wear

pub fn roof(id: Int, condition: Condition) -> Part {
  Part { id, name: "Roof", trade: :turf, condition, decay: 3, cost: 100_000, weeks: 4 }
}

pub fn logs(id: Int, condition: Condition) -> Part {
  Part { id, name: "Logs", trade: :timber, condition, decay: 1, cost: 200_000, weeks: 6 }
}

pub fn tar(id: Int, condition: Condition) -> Part {
  Part { id, name: "Tar", trade: :tar, condition, decay: 8, cost: 20_000, weeks: 1 }
}

pub fn house(id: Int, take parts: List<Part>) -> Building {
  Building {
    id,
    name: "House {id}",
    shape: :farmhouse,
    scaffold_cost: 10_000,
    scaffold_weeks: 1,
    parts,
  }
}

pub fn museum_of(
  buildings: [Building],
  money: Kroner = 1_000_000,
  weeks: Weeks = 50,
  min_open: Size = 0,
  grants: [Grant] = [],
) -> Museum {
  budgets = List.filled(years_planned, Budget { money, weeks })
  var museum = Museum("Test museum", 2027, budgets, min_open)
  {
    for building in buildings { museum.put_building(building) }
    for grant in grants { museum.put_grant(grant) }
  } catch misfit {
    panic("this isn't a museum: {misfit.name}")
  }

  museum
}

pub fn grant_for(building: Int, amount: Kroner, from: Year, until: Year, id: Int = 90) -> Grant {
  Grant { id, name: "Fund {id}", building, amount, from, until }
}

// The part, left alone until `year` and repaired then.
pub fn pinned(part: Part, year: Int) -> Part {
  Part { ..part, pins: [Pin { year, waits_from: 2027 }] }
}

// With free scaffolds, a grant is the only reason to repair a part early.
pub fn with_free_scaffolds(take museum: Museum) -> Museum {
  for building in copy museum.buildings {
    museum.put_building(Building { ..building, scaffold_cost: 0 })
  }

  museum
}

// The museum that the page's tests open. It has kr 250,000 and 12 weeks a year, and this plan:
// - 2027: House 1's tar for 22,000, and House 2's roof for 188,000.
// - 2028: House 1's roof for 166,000.
// - 2030: House 3's logs for 254,000, toward which the grant pays 150,000.
// - 2032 and 2037: House 1's tar for 22,000.
// Each visit's scaffold is another 10,000. House 4's roof is too dear for any year, so it becomes
// critical in 2031, and its logs do in 2036.
pub fn hamlet() -> Museum {
  buildings = [
    house(1, [roof(11, 40), logs(12, 72), tar(13, 60)]),
    house(2, [roof(21, 26), logs(22, 85)]),
    house(3, [logs(31, 64)]),
    house(4, [Part { ..roof(41, 30), cost: 400_000 }, logs(42, 90)]),
  ]
  grants = [grant_for(3, 150_000, 2030, 2031)]
  museum_of(buildings, money: 250_000, weeks: 12, min_open: 2, grants: grants)
}

// A roof and then tar, both due in 2027, with too little from two grants to pay for both.
pub fn two_funders(is_tar_pinned: Bool) -> Museum {
  tarring = if is_tar_pinned { pinned(tar(12, 60), 2027) } else { tar(12, 60) }
  grants = [grant_for(1, 100_000, 2027, 2030, id: 90), grant_for(1, 30_000, 2027, 2027, id: 91)]
  museum_of([house(1, [roof(11, 55), tarring])], grants: grants)
}

// Logs that are pinned in `year`, and take more weeks than any year has.
pub fn endless_logs(id: Int, year: Int) -> Part { Part { ..pinned(logs(id, 90), year), weeks: 60 } }

// House 1's grant pays 40,000 for its roof in 2027 and 210,000 for its logs in 2029. Pinning the
// roof gives that 140,000, and then 2029 doesn't have the money for House 2's logs as well.
pub fn rival_pins() -> Museum {
  buildings = [
    house(1, [roof(11, 55), pinned(logs(12, 90), 2029)]),
    house(2, [Part { ..pinned(logs(21, 90), 2029), cost: 80_000 }]),
  ]
  museum_of(buildings, money: 100_000, grants: [grant_for(1, 250_000, 2027, 2030)])
}

// A roof that's repaired in 2027 for 140,000, which uses up its grant.
pub fn granted_roof() -> Museum {
  museum_of([house(1, [roof(11, 55)])], grants: [grant_for(1, 100_000, 2027, 2030)])
}

// A roof that's repaired in 2027 for 170,000 and a scaffold, all of which the grant pays.
pub fn the_house(is_pinned: Bool = false, until: Year = 2030) -> Museum {
  roofing = if is_pinned { pinned(roof(11, 35), 2027) } else { roof(11, 35) }
  grants = [grant_for(1, 300_000, 2027, until)]
  museum_of([house(1, [roofing, logs(12, 90)])], money: 100_000, grants: grants)
}

// `the_house` with no grant, and with just the money for its roof in 2027.
pub fn ungranted_house() -> Museum { museum_of(the_house().buildings, money: 180_000) }

// `the_house` and its grant, beside a barn that has no work until its tarring in 2028.
pub fn house_and_barn() -> Museum {
  before = the_house()
  barn = Building { ..house(2, [roof(21, 90), tar(22, 65)]), name: "Barn" }
  museum_of(before.buildings + [barn], money: 100_000, grants: before.grants)
}

// The grant pays 40,000 for the roof in 2027, and holds the rest for the logs in 2029.
pub fn held_for_logs() -> Museum {
  buildings = [house(1, [roof(11, 55), pinned(logs(12, 90), 2029)])]
  museum_of(buildings, money: 100_000, grants: [grant_for(1, 250_000, 2027, 2030)])
}

// The first year's outcome, if all goes as planned.
pub fn as_planned(plan: Plan) -> Outcome {
  season = plan.seasons[0]
  jobs = season.entries.flat_map(entry => entry.jobs())
  Outcome {
    repairs: Map.of(jobs, part => (part.id, Price(wear.price(part)))),
    payments: Map.of(plan.museum.grants, grant => (grant.id, Kroner(season.paid_by(grant.id)))),
  }
}
