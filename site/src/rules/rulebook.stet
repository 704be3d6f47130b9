// What work costs and what a winter does, as README.md gives them. The claims are stated in these
// terms. They repeat the planner's sums and numbers on purpose and call none of its code, so a slip
// on either side fails a proof.
import ./building_year { BuildingYear }
import ./museum { Building, Part }

// Each point below 70 adds 1% to tarring, 2% to turf and 3% to timber.
pub spec fn price(part: Part) -> Int {
  points = max(0, 70 - part.condition)
  match part.trade {
    :tar => part.cost * (100 + points) / 100
    :turf => part.cost * (100 + 2 * points) / 100
    :timber => part.cost * (100 + 3 * points) / 100
  }
}

pub spec fn jobs(entry: BuildingYear) -> [Part] {
  entry.building.parts.filter(part => entry.repairs.has(part.id))
}

// A summer's jobs on one building share a scaffold.
pub spec fn bill(entry: BuildingYear) -> Int {
  if jobs(entry).size == 0 { 0 } else { entry.building.scaffold_cost + jobs(entry).sum(price) }
}

pub spec fn weeks(entry: BuildingYear) -> Int {
  if jobs(entry).size == 0 { return 0 }
  entry.building.scaffold_weeks + jobs(entry).sum(part => Int(part.weeks))
}

pub spec fn granted(entry: BuildingYear) -> Int {
  entry.payments.sum(payment => Int(payment.amount))
}

pub spec fn own_money(entry: BuildingYear) -> Int { bill(entry) - granted(entry) }

// Critical timber closes a building.
pub spec fn is_safe(entry: BuildingYear) -> Bool {
  every part in entry.building.parts { part.trade != :timber or part.condition > 20 }
}

// A building is open if it's safe, and has no work but tarring.
pub spec fn is_open(entry: BuildingYear) -> Bool {
  is_safe(entry)
    and every part in entry.building.parts { part.trade == :tar or not entry.repairs.has(part.id) }
}

// Timber loses a point for each 5 that turf falls short of 50, or each 15 for tar, rounded up.
pub spec fn leak(part: Part) -> Int {
  match part.trade {
    :turf => max(0, 54 - part.condition) / 5
    :tar => max(0, 64 - part.condition) / 15
    :timber => 0
  }
}

// Only the worst leak counts, and a part that was repaired that summer has none.
pub spec fn worst_leak(entry: BuildingYear) -> Int {
  claim result >= 0

  entry.building.parts.map(part => if entry.repairs.has(part.id) { 0 } else { leak(part) }).max()
    else 0
}

pub spec fn next_condition(entry: BuildingYear, part: Part) -> Int {
  in_autumn = if entry.repairs.has(part.id) { 100 } else { part.condition }
  rot = if part.trade == :timber { worst_leak(entry) } else { 0 }
  max(0, in_autumn - part.decay - rot)
}

// Whether `found` is the building after that summer's work and the winter that follows.
pub spec fn is_next_spring(entry: BuildingYear, found: Building) -> Bool {
  identical(found, Building { ..entry.building, parts: found.parts })
    and found.parts.size == entry.building.parts.size
    and every i, part in entry.building.parts {
      identical(found.parts[i], Part { ..part, condition: found.parts[i].condition })
        and found.parts[i].condition == next_condition(entry, part)
    }
}
