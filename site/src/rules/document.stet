// What's kept in the browser or in a file. The plan is worked out from it afresh, so nothing that's
// saved can break the plan's rules.
import json { Json }
import ./museum { Building, Grant, Museum, Part, ids_carry_over, years_planned }
import ./plan { Job, Plan }

// `previous` is the plan from before the latest change, which the next one stays close to.
pub data Document { museum: Museum, previous: List<Job> = [] }
pub Document is Json

pub fn parse(text: Str) -> Document? { json.try_decode<Document>(text) }

// The museum a year on, if the first year's work is done as planned.
pub fn next_year(plan: Plan) -> Document {
  (before, done) = (plan.museum, plan.seasons[0])
  budgets = before.budgets[1..] + [before.budgets[years_planned - 1]]
  buildings = done.entries.map(entry => with_pins_after(entry.next_spring(), done.year))
  grants = before.grants.filter(grant => grant.until > done.year).map(grant => {
    Grant { ..grant, amount: grant.amount - done.paid_by(grant.id) }
  })

  proof ids_carry_over(before, buildings)
  museum = Museum(before.name, done.year + 1, budgets, before.min_open, buildings, grants)
  Document { museum, previous: plan.jobs().filter(job => job.year > done.year) }
}

fn with_pins_after(building: Building, year: Int) -> Building {
  claim result.has_ids_of(building)

  parts =
    building.parts.map(part => Part { ..part, pins: part.pins.filter(pin => pin.year > year) })
  Building { ..building, parts }
}
