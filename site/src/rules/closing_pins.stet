// The pins that the curator is warned of before she closes a year.
import ./closing { Outcome }
import ./document { Document }
import ./moving_on { is_a_year_on, is_next_survey }
import ./museum { Part }
import ./plan { Job, Plan, only_its_own_job_resets_a_part }
import ./planner { Proposal, is_pinned }

// The pinned jobs that are in `plan`, and that the plan for `next` would leave out. One that wasn't
// done is given in the year that its pin moves to.
pub fn lost_pins(plan: Plan, outcome: Outcome, next: Document) -> List<Job> {
  claim every lost: Job {
    result.has(lost)
      == (planner.propose(next.museum, next.previous).misses(lost)
        and is_outstanding(plan, outcome, lost))
  }

  planner.propose(next.museum, next.previous).lost_from(outstanding_pins(plan, outcome))
}

fn outstanding_pins(plan: Plan, outcome: Outcome) -> List<Job> {
  claim every job: Job { result.has(job) == is_outstanding(plan, outcome, job) }

  year = plan.museum.first_year
  pinned = plan.jobs().filter(job => plan.museum.has_pin(job.part, job.year))
  prove every job: Job {
    pinned.has(job) == (plan.has_job(job) and is_pinned(job, plan.museum))
  }

  put_off = pinned.filter(job => job.year == year and not outcome.repairs.has(job.part))
  moved = put_off.map(job => Job { ..job, year: year + 1 })
  prove every job: Job {
    moved.has(job) == (job.year == year + 1 and put_off.has(Job { part: job.part, year }))
  }

  moved + pinned.filter(job => job.year > year)
}

// Whether `job` is a pinned one from the plan that's still to do, in its own later year or a year
// late.
pub spec fn is_outstanding(plan: Plan, outcome: Outcome, job: Job) -> Bool {
  year = plan.museum.first_year
  put_off = Job { part: job.part, year }
  (job.year > year and plan.has_job(job) and is_pinned(job, plan.museum))
    or (job.year == year + 1
      and plan.has_job(put_off)
      and is_pinned(put_off, plan.museum)
      and not outcome.repairs.has(job.part))
}

// So no pinned job is lost unseen: it's done, or it's in the next plan, or that plan reports it.
pub proof fn an_outstanding_pin_is_kept_or_reported(
  plan: Plan,
  outcome: Outcome,
  later: Proposal,
  job: Job,
) {
  require is_a_year_on(plan, outcome, later.plan.museum) and is_outstanding(plan, outcome, job)
  require plan.seasons.size == 15
  claim later.plan.has_job(job) or later.misses(job)

  spec year = plan.museum.first_year
  spec from = if job.year > year and is_pinned(job, plan.museum) { job.year } else { year }
  if plan.museum.buildings.find_where(
    it => it.parts.any(part => part.id == job.part and part.is_pinned_in(from))
  ) is some(at) {
    spec entry = plan.seasons[0].entries[at]
    if entry.building.parts.find_where(part => part.id == job.part and part.is_pinned_in(from))
        is some(place) {
      only_its_own_job_resets_a_part(plan, 0, at, place)
      prove is_next_survey(entry, outcome, year, later.plan.museum.buildings[at])
      prove later.plan.museum.buildings[at].parts[place].is_pinned_in(job.year)
      prove is_pinned(job, later.plan.museum)
    }
  }
}

// If the part's repair was added to the year's planned work, the later years in which it's pinned.
// Closing keeps those pins, though the repair may have made them needless.
pub fn pins_after_added_repair(plan: Plan, outcome: Outcome, part: Part) -> List<Int> {
  spec is_added = outcome.repairs.has(part.id)
    and not plan.has_job(Job { part: part.id, year: plan.museum.first_year })
  claim every year: Int {
    result.has(year)
      == (is_added and year > plan.museum.first_year and any pin in part.pins { pin.year == year })
  }

  claim every i in 1..result.size { result[i - 1] <= result[i] }

  if not outcome.repairs.has(part.id) { return [] }
  if plan.seasons[0].entries.any(entry => entry.repairs.has(part.id)) { return [] }
  part.pins.map(pin => pin.year).filter(year => year > plan.museum.first_year).sorted()
}
