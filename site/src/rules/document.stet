// What's kept in the browser or in a file. The plan is worked out from it afresh, so nothing that's
// saved can break the plan's rules.
import json { Json }
import ./museum { Museum, years_planned }
import ./plan { Job, Plan }

// `previous` is the plan from before the latest change, which the next one stays close to.
pub data Document { museum: Museum, previous: List<Job> = [] }
pub Document is Json

pub fn parse(text: Str) -> Document? {
  document = try json.try_decode<Document>(text)
  if is_consistent(document.museum) { document } else { none }
}

fn is_consistent(museum: Museum) -> Bool {
  ids = museum.ids()
  pins = museum.buildings.flat_map(building => building.parts.flat_map(part => part.pins))
  Set.of(ids).size == ids.size
    and pins.all(pin => museum.first_year <= pin.year <= museum.last_year())
    and museum.grants.all(grant => museum.position_of(grant.building) is not none)
}

// The museum a year on, if the first year's work is done as planned.
pub fn next_year(plan: Plan) -> Document {
  done = plan.seasons[0]
  var museum = copy plan.museum
  museum.first_year += 1
  museum.budgets = museum.budgets[1..] + [museum.budgets[years_planned - 1]]
  museum.buildings = done.entries.map(entry => entry.next_spring())
  for edit building in museum.buildings {
    for edit part in building.parts { part.pins.retain(pin => pin.year > done.year) }
  }

  museum.grants.retain(grant => grant.until > done.year)
  for edit grant in museum.grants { grant.amount -= done.paid_by(grant.id) }
  Document { museum, previous: plan.jobs().filter(job => job.year > done.year) }
}
