// A season's work as one line for each job.
import fields
import ./building_year { BuildingYear }
import ./plan { Job, Plan }
import ./postponement
import ./season { Season }
import ./shares

// One of a building's jobs carries the cost and the weeks of the scaffold that the others share.
pub data Line {
  job: Job,
  building_id: Int,
  building: Text,
  part: Text,
  condition: Int,
  repair: Int,
  scaffolding: Int,
  shares_scaffold: Bool,
  granted: Int,
  weeks: Int,
  is_pinned: Bool,
  cost_of_waiting: Int,  // For one year.
}

pub Line is fields.Fields

pub fn lines(plan: Plan, season: Season) -> List<Line> {
  jobs = plan.jobs()
  var found = List<Line>()
  for position, entry in season.entries {
    surveyed = plan.museum.buildings[position]
    found.append(lines_for(entry, season.year, job => {
      postponement.cost(surveyed, plan.museum.first_year, jobs, job, job.year + 1).total()
    }))
  }

  found
}

fn lines_for(entry: BuildingYear, year: Int, cost_of_waiting: fn(Job) -> Int) -> List<Line> {
  // No unpinned job gets grant money while a pinned one is left short.
  claim every short in result {
    every other in result {
      if short.is_pinned and short.granted < short.repair + short.scaffolding {
        other.is_pinned or other.granted == 0
      }
    }
  }

  paid = shares.of(entry, year)
  var found = List<Line>()
  for part in entry.jobs() {
    invariant every line in found {
      any share in paid {
        line.is_pinned == share.is_pinned
          and line.granted == share.granted
          and line.repair + line.scaffolding == share.repair + share.scaffolding
      }
    }

    share = paid.first_where(it => it.part == part) else panic("every job has a share")
    job = Job { part: part.id, year }
    found.push(Line {
      job,
      building_id: entry.building.id,
      building: entry.building.name,
      part: part.name,
      condition: part.condition,
      repair: share.repair,
      scaffolding: share.scaffolding,
      shares_scaffold: share.shares_scaffold,
      granted: share.granted,
      weeks: part.weeks + if share.shares_scaffold { 0 } else { entry.building.scaffold_weeks },
      is_pinned: share.is_pinned,
      cost_of_waiting: cost_of_waiting(job),
    })
  }

  found
}
