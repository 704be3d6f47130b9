// What's kept in the browser or in a file. The plan is worked out from it afresh, so nothing that's
// saved can break the plan's rules.
import json { Json }
import ./museum {
  Building, Grant, Museum, Part, Pin, are_for, ids_carry_over, pins_fit, years_planned,
}
import ./plan { Job, Plan, spent, spent_in, spent_on }

// `previous` is the plan from before the latest change, which the next one stays close to.
pub data Document { museum: Museum, previous: List<Job> = [] }
pub Document is Json

pub fn parse(text: Str) -> Document? { json.try_decode<Document>(text) }

// The museum a year on, if the first year's work is done as planned. It's none if the plan would
// then run past 9999.
pub fn next_year(plan: Plan) -> Document? {
  claim (result is none) == (plan.museum.first_year + 15 > 9999)
  claim if result is some(next) { is_a_year_on(plan, next.museum) }

  if not plan.museum.can_move_on() { return none }
  (before, year) = (plan.museum, plan.museum.first_year)
  budgets = before.budgets[1..] + [before.budgets[years_planned - 1]]
  (buildings, grants) = (next_survey(plan), grants_left(plan))
  proof ids_carry_over(before, buildings, grants)
  museum = Museum(before.name, year + 1, budgets, before.min_open, buildings, grants)
  Document { museum, previous: plan.jobs().filter(job => job.year > year) }
}

// Each budget keeps its year, and the year that's new gets the last one's.
pub spec fn is_a_year_on(plan: Plan, later: Museum) -> Bool {
  later.first_year == plan.museum.first_year + 1
    and later.name == plan.museum.name
    and later.min_open == plan.museum.min_open
    and (every i in 0..15 { later.budgets[i] == plan.museum.budgets[min(i + 1, 14)] })
    and is_second_spring(plan, later.buildings)
    and are_left_over(plan, later.grants)
}

// The new survey is the old plan's second spring, with the pins that are still to come.
pub spec fn is_second_spring(plan: Plan, survey: [Building]) -> Bool {
  survey.size == plan.museum.buildings.size
    and if plan.seasons.size > 1 {
      every at, entry in plan.seasons[1].entries {
        keeps_pins_after(entry.building, survey[at], plan.museum.first_year)
      }
    }
}

// Whether `kept` is the building with just its pins after `year`.
pub spec fn keeps_pins_after(building: Building, kept: Building, year: Int) -> Bool {
  identical(kept, Building { ..building, parts: kept.parts })
    and kept.parts.size == building.parts.size
    and every i, part in building.parts {
      identical(kept.parts[i], Part { ..part, pins: kept.parts[i].pins })
        and identical(kept.parts[i].pins, part.pins.filter(pin => pin.year > year))
    }
}

// The grants that haven't lapsed keep their order and their terms, less what the first year spent.
pub spec fn are_left_over(plan: Plan, left: [Grant]) -> Bool {
  running = plan.museum.grants.filter(grant => grant.until > plan.museum.first_year)
  left.size == running.size and every i, grant in running {
    identical(left[i], Grant { ..grant, amount: left[i].amount })
      and left[i].amount == grant.amount - spent_in(plan.seasons[0], grant.id)
  }
}

// However the museum is then planned, the year that's done and that plan stay within each grant.
pub proof fn no_grant_is_spent_twice(plan: Plan, later: Plan, grant: Grant) {
  require is_a_year_on(plan, later.museum) and plan.museum.grants.has(grant)
  claim spent_in(plan.seasons[0], grant.id) + spent(later.seasons, grant.id) <= grant.amount

  spec running = plan.museum.grants.filter(it => it.until > plan.museum.first_year)
  if running.find_where(it => it.id == grant.id) is some(at) {
    prove running[at] == grant
  } else {
    // It has lapsed, so the later plan has no such grant to spend.
    prove every left in later.museum.grants { left.id != grant.id }
    prove every season in later.seasons {
      every entry in season.entries { spent_on(entry, grant.id) == 0 }
    }

    prove every season in plan.seasons { spent_in(season, grant.id) >= 0 }
    prove spent_in(plan.seasons[0], grant.id) <= spent(plan.seasons, grant.id)
  }
}

fn next_survey(plan: Plan) -> List<Building> {
  claim is_second_spring(plan, result)
  claim every at, building in result {
    building.has_ids_of(plan.museum.buildings[at])
      and building.has_pins_that_fit(plan.museum.first_year + 1)
  }

  done = plan.seasons[0]
  done.entries.map(entry => with_pins_after(entry.next_spring(), done.year))
}

fn grants_left(plan: Plan) -> List<Grant> {
  claim are_left_over(plan, result)
  claim are_for(result, plan.museum.buildings)
    and every grant in result { grant.from <= grant.until }

  done = plan.seasons[0]
  plan.museum.grants.filter(grant => grant.until > done.year).map(grant => {
    Grant { ..grant, amount: grant.amount - done.paid_by(grant.id) }
  })
}

fn with_pins_after(building: Building, year: Int) -> Building {
  claim keeps_pins_after(building, result, year)
  claim result.has_ids_of(building)
  claim if building.has_pins_that_fit(year) { result.has_pins_that_fit(year + 1) }

  parts = building.parts.map(part => Part { ..part, pins: pins_after(part.pins, year) })
  Building { ..building, parts }
}

fn pins_after(pins: [Pin], year: Int) -> List<Pin> {
  claim identical(result, pins.filter(pin => pin.year > year))
  claim if pins_fit(pins, year) { pins_fit(result, year + 1) }

  pins.filter(pin => pin.year > year)
}
