// A plan, built a year at a time. Its claims are the museum's rules, and only this file can change
// one, so a planner may try whatever it likes.
import json { Json }
import ./building_year { BuildingYear, Payment }
import ./museum { Grant, Museum, years_planned }
import ./record { paid }
import ./rulebook
import ./season { Limit, Season }

// `freed` has the pins that the grants hold nothing back for.
pub type Plan {
  pub readonly museum: Museum,
  pub readonly seasons: List<Season>,
  pub readonly freed: Set<Job>,
}
  claim 1 <= @seasons.size <= years_planned
  // Each season is held to the limits that the curator gave for its year.
  claim every i, season in @seasons {
    season.year == @museum.first_year + i
      and season.budget == @museum.budgets[i]
      and season.min_open == @museum.min_open
      and season.entries.size == @museum.buildings.size
  }
  // The forecast starts from the survey, and only repairs and winters change it.
  claim every at, entry in @seasons[0].entries { identical(entry.building, @museum.buildings[at]) }
  claim every i in 1..@seasons.size {
    every at, entry in @seasons[i].entries {
      rulebook.is_next_spring(@seasons[i - 1].entries[at], entry.building)
    }
  }
  // A building's repairs are of its own parts.
  claim every season in @seasons {
    every entry in season.entries { entry.building.has_parts(entry.repairs) }
  }
  // A grant is spent only on its named building, and in its years.
  claim every season in @seasons {
    every entry in season.entries {
      every payment in entry.payments {
        any grant in @museum.grants {
          grant.id == payment.grant
            and grant.building == entry.building.id
            and grant.from <= season.year <= grant.until
        }
      }
    }
  }
  // A grant makes one payment to a building in a year, which its card then shares out.
  claim every season in @seasons {
    every entry in season.entries { entry.payments.all_distinct(payment => payment.grant) }
  }
  // No building is paid more than its bill, which would leave grant money over for the others.
  claim every season in @seasons {
    every entry in season.entries { rulebook.granted(entry) <= rulebook.bill(entry) }
  }
  // The closed years and the plan together stay within each grant.
  claim every grant in @museum.grants {
    paid(@museum.record.years, grant.id) + spent(@seasons, grant.id) <= grant.amount
  }

pub spec fn spent(seasons: [Season], grant: Int) -> Int {
  seasons.sum(season => spent_in(season, grant))
}

pub spec fn spent_in(season: Season, grant: Int) -> Int {
  season.entries.sum(entry => spent_on(entry, grant))
}

pub spec fn spent_on(entry: BuildingYear, grant: Int) -> Int {
  entry.payments.sum(payment => if payment.grant == grant { Int(payment.amount) } else { 0 })
}

// A plan that has only its first season, with no work in it.
pub fn Plan.new(take museum: Museum, take freed: Set<Job> = Set()) -> Plan {
  claim identical(result.museum, museum) and result.seasons.size == 1

  first = Season(museum.first_year, museum.budgets[0], museum.min_open, museum.buildings)
  Plan { museum, seasons: [first], freed }
}

// The season that's being planned.
pub fn Plan.current(self) -> read Season { @seasons[@seasons.size - 1] }

pub fn Plan.left_of(self, grant: Grant) -> Int {
  claim result == grant.amount - paid(@museum.record.years, grant.id) - spent(@seasons, grant.id)

  @museum.record.left_of(grant) - @seasons.sum(season => season.paid_by(grant.id))
}

// Lets a winter pass, and opens the next season.
pub fn Plan.advance(edit self) {
  require @seasons.size < years_planned
  claim identical(@museum, old @museum) and @seasons.size == old @seasons.size + 1
  claim @keeps_jobs_of(old self)

  buildings = @current().entries.map(entry => entry.next_spring())
  index = @seasons.size
  @seasons.push(
    Season(@museum.first_year + index, @museum.budgets[index], @museum.min_open, buildings)
  )
  prove every grant: Int { spent_in(@current(), grant) == 0 }
}

// Sets the current season's work on the building at `position`, or fails with the limit that
// stops it.
pub fn Plan.book(edit self, position: Size, take repairs: List<Int>, take payments: List<Payment>) {
  require position < @museum.buildings.size
  proved require @current().entries[position].building.has_parts(repairs)
  claim identical(@museum, old @museum) and @seasons.size == old @seasons.size
  claim if fails {
    identical(self, old self)
  } else {
    @current().entries[position].repairs == repairs
  }

  claim if every id in old @current().entries[position].repairs { repairs.has(id) } {
    @keeps_jobs_of(old self)
  }

  work = BuildingYear { building: @current().entries[position].building, repairs, payments }
  if not @can_grant(position, work) { fail Limit.grant }
  @seasons[@seasons.size - 1].book(position, work)
  prove every grant: Int {
    spent_in(@current(), grant) - spent_on(@current().entries[position], grant)
      == spent_in(old @current(), grant) - spent_on(old @current().entries[position], grant)
  }

  prove every grant: Int {
    spent(@seasons, grant) - spent_in(@current(), grant)
      == spent(old @seasons, grant) - spent_in(old @current(), grant)
  }
}

// All that stops `work` from being the current season's on the building at `position`.
pub fn Plan.limits_on(self, position: Size, work: BuildingYear) -> List<Limit> {
  if not @can_grant(position, work) { return [:grant] }
  Limit.all.filter(limit => @current().breaks(limit, position, work))
}

fn Plan.can_grant(self, position: Size, work: BuildingYear) -> Bool {
  year = @current().year
  replaced = @current().entries[position]
  is_entitled = work.payments.all(payment => {
    @museum.grants.any(grant => grant.id == payment.grant and grant.covers(work.building.id, year))
  })

  is_covered = @museum.grants.all(grant => {
    more = work.paid_by(grant.id) - replaced.paid_by(grant.id)
    more <= 0 or more <= @left_of(grant)
  })

  is_entitled and is_covered and are_one_each(work.payments) and work.granted() <= work.bill()
}

fn are_one_each(payments: [Payment]) -> Bool {
  claim result == payments.all_distinct(payment => payment.grant)

  for i, payment in payments {
    if payments[..i].any(other => other.grant == payment.grant) { return false }
  }

  true
}

// A repair, named by its part's id and its year.
pub data Job { part: Int, year: Int }
pub Job is Json

pub spec fn Plan.has_job(self, job: Job) -> Bool {
  any season in @seasons {
    season.year == job.year and any entry in season.entries { entry.repairs.has(job.part) }
  }
}

// Whether all the work that `before` had is still booked.
pub spec fn Plan.keeps_jobs_of(self, before: Plan) -> Bool {
  every job: Job {
    if before.has_job(job) { @has_job(job) }
  }
}

pub fn Plan.jobs(self) -> List<Job> {
  claim every job: Job { result.has(job) == @has_job(job) }

  @seasons.flat_map(jobs_in)
}

fn jobs_in(season: Season) -> List<Job> {
  claim every job: Job {
    result.has(job)
      == (season.year == job.year and any entry in season.entries { entry.repairs.has(job.part) })
  }

  season.entries.flat_map(entry => entry.repairs.map(part => Job { part, year: season.year }))
}

// Every season has the museum's buildings and parts, in their places.
pub proof fn Plan.keeps_ids(self, index: Int) {
  require 0 <= index < @seasons.size
  claim every at, entry in @seasons[index].entries {
    entry.building.has_ids_of(@museum.buildings[at])
  }

  if index > 0 { @keeps_ids(index - 1) }
}

// Each part is reset by its own job in the plan, and by no other part's.
pub proof fn only_its_own_job_resets_a_part(plan: Plan, index: Int, at: Int, place: Int) {
  require 0 <= index < plan.seasons.size - 1 and 0 <= at < plan.museum.buildings.size
  require 0 <= place < plan.museum.buildings[at].parts.size

  spec entry = plan.seasons[index].entries[at]
  spec job = Job { part: plan.museum.buildings[at].parts[place].id, year: plan.seasons[index].year }
  claim plan.has_job(job) == entry.repairs.has(job.part)
  claim every other_at, building in plan.museum.buildings {
    every other_place, other in building.parts {
      other.id != job.part or (other_at == at and other_place == place)
    }
  }

  claim every i, part in entry.building.parts {
    if i == place and not plan.has_job(job) {
      plan.seasons[index + 1].entries[at].building.parts[i].condition <= part.condition
    }
  }

  plan.keeps_ids(index)
  prove rulebook.is_next_spring(entry, plan.seasons[index + 1].entries[at].building)
  prove entry.building.parts[place].id == job.part
}

// Whatever is paid in a grant's name goes to the one building that the grant names, in its years.
pub proof fn a_grant_stays_with_its_building(plan: Plan, grant: Grant, index: Int, at: Int) {
  require plan.museum.grants.has(grant)
  require 0 <= index < plan.seasons.size and 0 <= at < plan.museum.buildings.size
  require spent_on(plan.seasons[index].entries[at], grant.id) > 0
  claim every i, building in plan.museum.buildings { (building.id == grant.building) == (i == at) }
  claim grant.from <= plan.museum.first_year + index <= grant.until

  plan.keeps_ids(index)
}
