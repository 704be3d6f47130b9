// Moves the museum on a year, once closing.stet has said how the first one went.
import ./building_year { BuildingYear }
import ./closing { Outcome }
import ./document { Document }
import ./museum {
  Building, Grant, Kroner, Museum, Part, Pin, ids_carry_over, pins_fit, years_planned,
}
import ./plan { Plan, spent, spent_on }
import ./record { paid }
import ./rulebook

// The museum a year on, if the first year went as `outcome` says. It's none if a grant can't have
// paid that, or if the plan would then run past 9999.
pub fn next_year(plan: Plan, outcome: Outcome) -> Document? {
  claim (result is none) == (plan.museum.first_year + 15 > 9999 or not outcome.is_possible(plan))

  claim if result is some(next) { is_a_year_on(plan, outcome, next.museum) }
  claim if result is some(next) and not outcome.carries_difference {
    next.museum.budgets[0] == plan.museum.budgets[1]
      and next.museum.record.years.last()?.carried == 0
  }

  if not plan.museum.can_move_on() or not closing.is_allowed(plan, outcome) { return none }
  (before, year) = (plan.museum, plan.museum.first_year)
  closed = closing.closed_year(plan, outcome)
  var budgets = before.budgets[1..] + [before.budgets[years_planned - 1]]
  budgets[0].money = Kroner(budgets[0].money + closed.carried)
  buildings = plan.seasons[0].entries.map(entry => next_survey(entry, outcome, year))
  grants = before.grants.filter(grant => grant.until > year)
  with_year = before.record.with_year(closed)
  proof ids_carry_over(before, buildings, grants)
  museum = Museum(before.name, year + 1, budgets, before.min_open, buildings, grants, with_year)
  Document { museum, previous: plan.jobs().filter(job => job.year > year) }
}

// Each budget keeps its year, and the year that's new gets the last one's. Only the next year's
// money changes, by what the record says was carried. The grants that haven't lapsed keep their
// order and their terms, and the record only gains the year.
pub spec fn is_a_year_on(plan: Plan, outcome: Outcome, later: Museum) -> Bool {
  before = plan.museum
  later.first_year == before.first_year + 1
    and later.name == before.name
    and later.min_open == before.min_open
    and later.budgets[0].weeks == before.budgets[1].weeks
    and (every i in 1..15 { later.budgets[i] == before.budgets[min(i + 1, 14)] })
    and identical(later.grants, before.grants.filter(grant => grant.until > before.first_year))
    and outcome.is_possible(plan)
    and later.record.years.size == before.record.years.size + 1
    and identical(later.record.years[..before.record.years.size], before.record.years)
    and closing.is_record_of(later.record.years[before.record.years.size], plan, outcome)
    and later.budgets[0].money
      == before.budgets[1].money + later.record.years[before.record.years.size].carried
    and later.buildings.size == before.buildings.size
    and every at, entry in plan.seasons[0].entries {
      is_next_survey(entry, outcome, before.first_year, later.buildings[at])
    }
}

// Only the parts that were really repaired are reset, and then a winter passes. No figure but a
// condition changes.
pub spec fn is_next_survey(
  entry: BuildingYear,
  outcome: Outcome,
  year: Int,
  found: Building,
) -> Bool {
  done = BuildingYear { building: entry.building, repairs: outcome.repairs.keys() }
  identical(found, Building { ..entry.building, parts: found.parts })
    and found.parts.size == entry.building.parts.size
    and every i, part in entry.building.parts {
      kept = found.parts[i]
      was_put_off = entry.repairs.has(part.id) and not outcome.repairs.has(part.id)
      identical(kept, Part { ..part, condition: kept.condition, pins: kept.pins })
        and kept.condition == rulebook.next_condition(done, part)
        and are_next_pins(part.pins, year, was_put_off, kept.pins)
    }
}

// The later pins stay. That of a job which was put off moves to the next year, unless one is there.
pub spec fn are_next_pins(pins: [Pin], year: Int, was_put_off: Bool, found: [Pin]) -> Bool {
  later = pins.filter(pin => pin.year > year)
  is_moved = was_put_off
    and (any pin in pins { pin.year == year })
    and every pin in pins { pin.year != year + 1 }

  if not is_moved { return identical(found, later) }
  found.size == later.size + 1
    and identical(found[..later.size], later)
    and found[later.size].year == year + 1
    and found[later.size].waits_from == year
}

fn next_survey(entry: BuildingYear, outcome: Outcome, year: Int) -> Building {
  claim is_next_survey(entry, outcome, year, result)
  claim result.has_ids_of(entry.building)
  claim if entry.building.has_pins_that_fit(year) { result.has_pins_that_fit(year + 1) }

  spring = BuildingYear { building: entry.building, repairs: outcome.repairs.keys() }.next_spring()
  parts = spring.parts.map(part => {
    was_put_off = entry.repairs.has(part.id) and not outcome.repairs.has(part.id)
    Part { ..part, pins: next_pins(part, year, was_put_off) }
  })

  Building { ..spring, parts }
}

fn next_pins(part: Part, year: Int, was_put_off: Bool) -> List<Pin> {
  claim are_next_pins(part.pins, year, was_put_off, result)
  claim if pins_fit(part.pins, year) { pins_fit(result, year + 1) }

  var pins = part.pins.filter(pin => pin.year > year)
  if was_put_off and part.is_pinned_in(year) and not part.is_pinned_in(year + 1) {
    pins.push(Pin { year: year + 1, waits_from: year })
  }

  pins
}

// If just the planned jobs were done, the new survey has the old plan's second spring.
pub proof fn planned_work_gives_the_forecast(plan: Plan, outcome: Outcome, later: Museum, at: Int) {
  require is_a_year_on(plan, outcome, later)
  require plan.seasons.size > 1 and 0 <= at < later.buildings.size
  require every part in plan.museum.buildings[at].parts {
    outcome.repairs.has(part.id) == plan.seasons[0].entries[at].repairs.has(part.id)
  }

  claim every i, part in plan.seasons[1].entries[at].building.parts {
    later.buildings[at].parts[i].condition == part.condition
  }

  spec entry = plan.seasons[0].entries[at]
  spec done = BuildingYear { building: entry.building, repairs: outcome.repairs.keys() }
  prove is_next_survey(entry, outcome, plan.museum.first_year, later.buildings[at])
  prove rulebook.is_next_spring(entry, plan.seasons[1].entries[at].building)
  prove every part in entry.building.parts {
    done.repairs.has(part.id) == entry.repairs.has(part.id)
  }

  prove identical(
    entry.building.parts.map(part => if done.repairs.has(part.id) {
      0
    } else {
      rulebook.leak(part)
    }),
    entry.building.parts.map(part => if entry.repairs.has(part.id) {
      0
    } else {
      rulebook.leak(part)
    }),
  )
  prove rulebook.worst_leak(done) == rulebook.worst_leak(entry)
}

// However the museum is then planned, the closed years and that plan stay within each grant, even
// one that has lapsed.
pub proof fn no_grant_is_spent_twice(plan: Plan, outcome: Outcome, later: Plan, grant: Grant) {
  require is_a_year_on(plan, outcome, later.museum) and plan.museum.grants.has(grant)
  claim paid(later.museum.record.years, grant.id) + spent(later.seasons, grant.id) <= grant.amount

  if grant.until <= plan.museum.first_year {
    // It has lapsed, so the later plan has no such grant to spend.
    prove every left in later.museum.grants { left.id != grant.id }
    prove every season in later.seasons {
      every entry in season.entries { spent_on(entry, grant.id) == 0 }
    }

    prove spent(later.seasons, grant.id) == 0
    prove paid(later.museum.record.years, grant.id)
      == paid(plan.museum.record.years, grant.id) + outcome.payment(plan, grant)
  }
}
