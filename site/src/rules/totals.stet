// The figures by which a whole plan is judged.
import ./building_year { BuildingYear }
import ./critical
import ./museum { Building }
import ./plan { Plan }
import ./rulebook
import ./wear

pub data Totals {
  bills: Int,
  granted: Int,
  damage: Int,             // The part of the bills that repairs made in time wouldn't have had.
  scaffolding_saved: Int,  // Against a scaffold for every job.
  critical_parts: Int,
  backlog: Int,  // In the spring after the plan.
}

pub fn of(plan: Plan) -> Totals {
  claim result.bills == plan.seasons.sum(season => season.entries.sum(rulebook.bill))
  claim result.granted == plan.seasons.sum(season => season.entries.sum(rulebook.granted))

  Totals {
    bills: sum(plan, entry => entry.bill()),
    granted: plan.seasons.sum(season => season.granted()),
    damage: sum(plan, entry => entry.jobs().sum(part => wear.price(part) - part.cost)),
    scaffolding_saved: sum(plan, entry => (entry.jobs().size - 1) * entry.scaffolding()),
    critical_parts: Set.of(critical.warnings(plan).map(warning => warning.part_in(plan).id)).size,
    backlog: backlog(plan.current().entries.map(entry => entry.next_spring())),
  }
}

// What it would cost to repair every part that's poor or critical.
pub fn backlog(buildings: [Building]) -> Int {
  buildings.sum(
    building => building.parts.filter(part => part.condition < wear.leaks_below).sum(wear.price)
  )
}

fn sum(plan: Plan, figure: fn(BuildingYear) -> Int) -> Int {
  plan.seasons.sum(season => season.entries.sum(entry => figure(entry)))
}
