// A season's work as one line for each job.
import fields
import ./building_year { BuildingYear }
import ./museum { ids_carry_over }
import ./plan { Job, Plan }
import ./postponement
import ./rulebook
import ./shares

// One of a building's jobs carries the cost and the weeks of the scaffold that the others share.
pub data Line {
  job: Job,
  building_id: Int,
  building: Text,
  part: Text,
  condition: Int,
  repair: Int,
  scaffolding: Int,
  shares_scaffold: Bool,
  granted: Int,
  weeks: Int,
  is_pinned: Bool,
  cost_of_waiting: Int,  // For one year.
}

pub Line is fields.Fields

// The work of the season at `index`, in the order of the museum's buildings and their parts.
pub fn lines(plan: Plan, index: Int) -> List<Line> {
  require 0 <= index < plan.seasons.size
  spec season = plan.seasons[index]

  // It has each of the year's jobs once, and no other.
  claim result.all_distinct(line => line.job)
  claim every job: Job {
    is_listed(result, job) == (job.year == season.year and plan.has_job(job))
  }

  claim every line in result {
    any entry in season.entries { line.is_from(entry, season.year) }
  }

  // Its rows add up to the year's figures, and so stay within the year's means.
  claim result.sum(cost) == season.entries.sum(rulebook.bill)
  claim result.sum(line => line.granted) == season.entries.sum(rulebook.granted)
  claim result.sum(line => line.weeks) == season.entries.sum(rulebook.weeks)
  claim result.sum(cost) - result.sum(line => line.granted) <= plan.museum.budgets[index].money
  claim result.sum(line => line.weeks) <= plan.museum.budgets[index].weeks

  (jobs, year, entries) = (plan.jobs(), plan.seasons[index].year, plan.seasons[index].entries)
  proof plan.keeps_ids(index)
  proof ids_carry_over(plan.museum, entries.map(entry => entry.building), [])
  var found = List<Line>()
  for position, entry in entries {
    invariant found.all_distinct(line => line.job)
    invariant every line in found {
      any at in 0..position { line.is_from(entries[at], year) }
    }

    invariant every at in 0..position {
      every id in entries[at].repairs { is_listed(found, Job { part: id, year }) }
    }

    invariant found.sum(cost) == entries[..position].sum(rulebook.bill)
    invariant found.sum(line => line.granted) == entries[..position].sum(rulebook.granted)
    invariant found.sum(line => line.weeks) == entries[..position].sum(rulebook.weeks)

    surveyed = plan.museum.buildings[position]
    more = lines_for(entry, year, job => {
      postponement.cost(surveyed, plan.museum.first_year, jobs, job, job.year + 1).total()
    })

    prove every id in entry.repairs { is_listed(more, Job { part: id, year }) }
    prove every job: Job {
      is_listed(found + more, job) == (is_listed(found, job) or is_listed(more, job))
    }

    found.append(more)
  }

  found
}

spec fn is_listed(listed: [Line], job: Job) -> Bool {
  any line in listed { line.job == job }
}

spec fn cost(line: Line) -> Int { line.repair + line.scaffolding }

// Whether the line names one of this building's jobs, with that part's own figures.
spec fn Line.is_from(self, entry: BuildingYear, year: Int) -> Bool {
  @job.year == year
    and entry.repairs.has(@job.part)
    and @building_id == entry.building.id
    and @building == entry.building.name
    and @scaffolding == (if @shares_scaffold { 0 } else { entry.building.scaffold_cost })
    and 0 <= @granted <= cost(self)
    and any part in entry.building.parts {
      part.id == @job.part
        and @part == part.name
        and @condition == part.condition
        and @repair == rulebook.price(part)
        and @weeks
          == part.weeks + (if @shares_scaffold { 0 } else { entry.building.scaffold_weeks })
        and @is_pinned == any pin in part.pins { pin.year == year }
    }
}

fn lines_for(entry: BuildingYear, year: Int, cost_of_waiting: fn(Job) -> Int) -> List<Line> {
  // No unpinned job gets grant money while a pinned one is left short.
  claim every short in result {
    every other in result {
      if short.is_pinned and short.granted < short.repair + short.scaffolding {
        other.is_pinned or other.granted == 0
      }
    }
  }

  claim if entry.building.has_own_ids() { result.all_distinct(line => line.job) }
  claim every line in result { line.is_from(entry, year) }
  claim every id in entry.repairs {
    if entry.building.has_parts([id]) { is_listed(result, Job { part: id, year }) }
  }

  claim result.sum(cost) == rulebook.bill(entry)
  claim result.sum(line => line.granted) == min(rulebook.granted(entry), rulebook.bill(entry))
  claim result.sum(line => line.weeks) == rulebook.weeks(entry)

  paid = shares.of(entry, year)
  found = paid.map(share => {
    job = Job { part: share.part.id, year }
    Line {
      job,
      building_id: entry.building.id,
      building: entry.building.name,
      part: share.part.name,
      condition: share.part.condition,
      repair: share.repair,
      scaffolding: share.scaffolding,
      shares_scaffold: share.shares_scaffold,
      granted: share.granted,
      weeks: share.weeks,
      is_pinned: share.is_pinned,
      cost_of_waiting: cost_of_waiting(job),
    }
  })

  prove every part in rulebook.jobs(entry) { is_listed(found, Job { part: part.id, year }) }
  found.sorted_by(
    line => entry.building.parts.find_where(part => part.id == line.job.part)
      else panic("a job is for one of its building's parts")
  )
}
