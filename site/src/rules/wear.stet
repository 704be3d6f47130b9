// How parts decay, what a repair does, and how its price grows while it waits.
import ./museum { Building, Condition, Part, as_new }
import ./rulebook

pub const damaged_below = 70
pub const leaks_below = 50
pub const critical_at = 20

pub table Grade | label: Str {
  sound         | "Sound"
  worn          | "Worn"
  poor          | "Poor"
  critical      | "Critical"
}

pub fn grade(condition: Condition) -> Grade {
  claim (result == :critical) == (condition <= 20)

  if condition <= critical_at { return :critical }
  if condition < leaks_below { return :poor }
  if condition < damaged_below { :worn } else { :sound }
}

pub fn is_critical(part: Part) -> Bool { grade(part.condition) == :critical }

// Visitors can't be let into a building whose timber is critical.
pub fn is_safe(building: Building) -> Bool {
  not building.parts.any(part => part.trade == :timber and is_critical(part))
}

// What it costs to repair the part in the condition that it's in.
pub fn price(part: Part) -> Int {
  claim result == rulebook.price(part)
  claim result >= part.cost
  claim if part.condition >= 70 { result == part.cost }

  damage = max(0, damaged_below - part.condition)
  part.cost + part.cost * damage * part.trade.surcharge / 100
}

pub proof fn decay_never_makes_a_repair_cheaper(part: Part, worse: Condition) {
  require worse <= part.condition
  claim price(Part { ..part, condition: worse }) >= price(part)
}

// The points that the timber beneath this part loses in a winter, from the water that it lets in.
pub fn leak(part: Part) -> Size {
  claim result == rulebook.leak(part)
  claim (result > 0) == (part.trade != :timber and part.condition < 50)

  gap = max(0, leaks_below - part.condition)
  match part.trade {
    :turf => gap.ceil_div(5)
    :tar => gap.ceil_div(15)
    :timber => 0
  }
}

// Leaks don't add up, so this is the rot under all of these parts.
pub fn worst_leak(parts: [Part]) -> Size { parts.map(leak).max() else 0 }

// The building once the parts that have these ids have been repaired.
pub fn repaired(building: Building, ids: [Int]) -> Building {
  claim identical(result, Building { ..building, parts: result.parts })
  claim result.parts.size == building.parts.size
  claim every i, part in building.parts {
    if ids.has(part.id) {
      identical(result.parts[i], Part { ..part, condition: 100 })
    } else {
      identical(result.parts[i], part)
    }
  }

  parts = building.parts.map(part => {
    Part { ..part, condition: if ids.has(part.id) { as_new } else { part.condition } }
  })

  Building { ..building, parts }
}

// The building one winter later.
pub fn weathered(building: Building) -> Building {
  claim identical(result, Building { ..building, parts: result.parts })
  claim result.parts.size == building.parts.size
  claim every i, part in building.parts {
    identical(result.parts[i], Part { ..part, condition: result.parts[i].condition })
      and result.parts[i].condition <= max(0, part.condition - part.decay)
  }

  rot = worst_leak(building.parts)
  Building { ..building, parts: building.parts.map(part => after_winter(part, rot)) }
}

// `rot` is what the leaks take from the building's timber that winter.
pub fn after_winter(part: Part, rot: Size) -> Part {
  loss = if part.trade == :timber { part.decay + rot } else { part.decay }
  Part { ..part, condition: max(0, part.condition - loss) }
}
