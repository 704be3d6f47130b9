// How a new plan differs from the one before it.
import fields
import ./museum { Building }
import ./plan { Job, Plan }
import ./postponement

// The first of a part's repairs to change its year. Its later ones just follow along.
// `from` is none for a repair that's new to the plan, and `to` for one that has left it.
// `damage` is what a postponement adds, and is none for a repair that comes sooner.
pub data Move {
  building_id: Int,
  building: Text,
  part_id: Int,
  part: Text,
  from: Int?,
  to: Int?,
  damage: Int?,
}

pub Move is fields.Fields

// The dearest postponement comes first.
pub fn between(previous: [Job], plan: Plan) -> List<Move> {
  jobs = plan.jobs()
  var found = List<Move>()
  for building in plan.museum.buildings {
    for part in building.parts {
      (from, to) =
        first_difference(years_of(part.id, previous), years_of(part.id, jobs)) else continue
      damage = damage_from(building, plan, previous, part.id, from, to)
      found.push(Move {
        building_id: building.id,
        building: building.name,
        part_id: part.id,
        part: part.name,
        from,
        to,
        damage,
      })
    }
  }

  found.sorted_by(move => (move.damage is none, -(move.damage else 0)))
}

fn years_of(part: Int, jobs: [Job]) -> List<Int> {
  jobs.filter(job => job.part == part).map(job => job.year)
}

fn first_difference(before: [Int], after: [Int]) -> (Int?, Int?)? {
  for i in 0..max(before.size, after.size) {
    if before.get(i) != after.get(i) { return (before.get(i), after.get(i)) }
  }

  none
}

// Scaffolding is left out, since jobs that move together still share theirs.
fn damage_from(
  building: Building,
  plan: Plan,
  previous: [Job],
  part: Int,
  from: Int?,
  to: Int?,
) -> Int? {
  year = try from
  until = to else (plan.museum.last_year() + 1)
  if until < year { return none }
  postponement.cost(building, plan.museum.first_year, previous, Job { part, year }, until).damage()
}
