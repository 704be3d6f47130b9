// Small museums with round numbers, so that the tests' answers can be worked out by hand.
import ./museum {
  Budget, Building, Condition, Grant, Kroner, Museum, Part, Pin, Weeks, Year, years_planned,
}

pub fn roof(id: Int, condition: Condition) -> Part {
  Part { id, name: "Roof", trade: :turf, condition, decay: 3, cost: 100_000, weeks: 4 }
}

pub fn logs(id: Int, condition: Condition) -> Part {
  Part { id, name: "Logs", trade: :timber, condition, decay: 1, cost: 200_000, weeks: 6 }
}

pub fn tar(id: Int, condition: Condition) -> Part {
  Part { id, name: "Tar", trade: :tar, condition, decay: 8, cost: 20_000, weeks: 1 }
}

pub fn house(id: Int, take parts: List<Part>) -> Building {
  Building {
    id,
    name: "House {id}",
    shape: :farmhouse,
    scaffold_cost: 10_000,
    scaffold_weeks: 1,
    parts,
  }
}

pub fn museum_of(
  take buildings: List<Building>,
  money: Kroner = 1_000_000,
  weeks: Weeks = 50,
) -> Museum {
  budgets = List.filled(years_planned, Budget { money, weeks })
  Museum { name: "Test museum", first_year: 2027, budgets, min_open: 0, buildings }
}

pub fn grant_for(building: Int, amount: Kroner, from: Year, until: Year, id: Int = 90) -> Grant {
  Grant { id, name: "Fund {id}", building, amount, from, until }
}

// The part, left alone until `year` and repaired then.
pub fn pinned(part: Part, year: Int) -> Part {
  Part { ..part, pins: [Pin { year, waits_from: 2027 }] }
}
