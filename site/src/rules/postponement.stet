// What putting off one job adds to later bills, if the rest of its building's plan stays as it is.
import ./building_year { BuildingYear }
import ./museum { Building, years_planned }
import ./plan { Job }
import ./wear

pub data Cost {
  repair: Int,  // How much dearer the job itself becomes.
  timber: Int,  // Rot from the leaks meanwhile, whether the plan repairs it or leaves it standing.
  scaffolding: Int,  // This is negative if the job joins another's scaffold.
  turns_critical: Bool,  // Whether some part is critical in a year when it otherwise isn't.
}

pub fn Cost.damage(self) -> Int { @repair + @timber }
pub fn Cost.total(self) -> Int { @damage() + @scaffolding }

// `building` is as it was surveyed, and `jobs` is the plan that has `job` in it. To price leaving
// the job out of the plan, postpone it until the year after the last.
pub fn cost(building: Building, first_year: Int, jobs: [Job], job: Job, until: Int) -> Cost {
  require first_year <= job.year <= until <= first_year + years_planned

  var moved = jobs.filter(other => other.part != job.part or not job.year <= other.year <= until)
  moved.push(Job { part: job.part, year: until })
  (planned, delayed) = (history(building, first_year, jobs), history(building, first_year, moved))
  Cost {
    repair: price_of(job.part, delayed[until - first_year])
      - price_of(job.part, planned[job.year - first_year]),
    timber: other_parts_cost(delayed, job.part) - other_parts_cost(planned, job.part),
    scaffolding: delayed.sum(year => year.scaffolding()) - planned.sum(year => year.scaffolding()),
    turns_critical: turns_critical(planned, delayed),
  }
}

// The building in each year of the plan, and in the spring after it.
fn history(building: Building, first_year: Int, jobs: [Job]) -> List<BuildingYear> {
  var years = List<BuildingYear>()
  for year in first_year..=first_year + years_planned {
    found = years.last()?.next_spring() else building
    repairs = jobs.filter(job => job.year == year).map(job => job.part)
    years.push(BuildingYear { building: found, repairs })
  }

  years
}

fn price_of(id: Int, year: BuildingYear) -> Int {
  wear.price(
    year.building.parts.first_where(part => part.id == id)
      else panic("the job is on another building")
  )
}

// What's paid for the other parts during the plan, and what they'd cost to put right at its end.
fn other_parts_cost(years: [BuildingYear], except: Int) -> Int {
  paid = years[..years_planned].flat_map(year => year.jobs())
  left = years[years_planned].building.parts
  (paid + left).filter(part => part.id != except).sum(wear.price)
}

fn turns_critical(planned: [BuildingYear], delayed: [BuildingYear]) -> Bool {
  for i in 0..years_planned {
    for at, part in delayed[i].building.parts {
      if wear.is_critical(part) and not wear.is_critical(planned[i].building.parts[at]) {
        return true
      }
    }
  }

  false
}
