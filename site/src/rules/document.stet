// What's kept in the browser or in a file. The plan is worked out from it afresh, so nothing that's
// saved can break the plan's rules.
import json { Json }
import ./museum { Building, Grant, Museum, Part, Pin, ids_carry_over, pins_fit, years_planned }
import ./plan { Job, Plan }

// `previous` is the plan from before the latest change, which the next one stays close to.
pub data Document { museum: Museum, previous: List<Job> = [] }
pub Document is Json

pub fn parse(text: Str) -> Document? { json.try_decode<Document>(text) }

// The museum a year on, if the first year's work is done as planned. It's none if the plan
// would then run past 9999.
pub fn next_year(plan: Plan) -> Document? {
  claim (result is none) == (plan.museum.first_year + 15 > 9999)

  if not plan.museum.can_move_on() { return none }
  (before, done) = (plan.museum, plan.seasons[0])
  budgets = before.budgets[1..] + [before.budgets[years_planned - 1]]
  buildings = done.entries.map(entry => with_pins_after(entry.next_spring(), done.year))
  grants = before.grants.filter(grant => grant.until > done.year).map(grant => {
    Grant { ..grant, amount: grant.amount - done.paid_by(grant.id) }
  })

  prove every entry in done.entries { entry.next_spring().has_pins_that_fit(done.year) }
  proof ids_carry_over(before, buildings)
  museum = Museum(before.name, done.year + 1, budgets, before.min_open, buildings, grants)
  Document { museum, previous: plan.jobs().filter(job => job.year > done.year) }
}

fn with_pins_after(building: Building, year: Int) -> Building {
  claim result.has_ids_of(building)
  claim if building.has_pins_that_fit(year) { result.has_pins_that_fit(year + 1) }

  parts = building.parts.map(part => Part { ..part, pins: pins_after(part.pins, year) })
  Building { ..building, parts }
}

fn pins_after(pins: [Pin], year: Int) -> List<Pin> {
  claim identical(result, pins.filter(pin => pin.year > year))
  claim if pins_fit(pins, year) { pins_fit(result, year + 1) }

  pins.filter(pin => pin.year > year)
}
