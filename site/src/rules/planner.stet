// Proposes a plan: year by year, the pinned work first, and then the most urgent bids that fit.
import ./bids { Bid }
import ./funding
import ./museum { Museum, years_planned }
import ./plan { Job, Plan }
import ./season { Limit }

// Work keeps its year from the previous plan unless other work is this many times as urgent.
// Otherwise one small change would reshuffle all fifteen years.
const loyalty = 1.5

// A pinned job that its year has no room for, and every limit that stops it.
pub data MissedPin { job: Job, limits: List<Limit> }

pub type Proposal { pub readonly plan: Plan, pub readonly missed_pins: List<MissedPin> }
  claim @plan.seasons.size == 15
  claim every job: Job {
    if is_pinned(job, @plan.museum) { is_answered(job, @plan, @missed_pins) }
  }

pub fn Proposal.misses(self, job: Job) -> Bool { @missed_pins.any(missed => missed.job == job) }

// The jobs among `planned` that end up as pins that are left out.
pub fn Proposal.lost_from(self, planned: [Job]) -> List<Job> {
  claim every job: Job { result.has(job) == (planned.has(job) and @misses(job)) }

  @missed_pins.map(missed => missed.job).filter(job => planned.has(job))
}

// Plans with grant money held for every pin, and then frees the money of those that don't fit.
pub fn propose(museum: Museum, previous: [Job] = []) -> Proposal {
  claim identical(result.plan.museum, museum) and result.plan.seasons.size == 15

  // Each pin is kept or reported.
  claim every building in museum.buildings {
    every part in building.parts {
      every pin in part.pins {
        is_answered(Job { part: part.id, year: pin.year }, result.plan, result.missed_pins)
      }
    }
  }

  // A pin that fits with money held for them all is never left out.
  claim every job: Job {
    if result.misses(job) { draft(museum, Set.of(previous), Set()).misses(job) }
  }

  promised = Set.of(previous)
  var proposal = draft(museum, promised, Set())

  // Freeing one pin's money can make it safe to free another's, so this goes on while it helps.
  loop {
    if not free(edit proposal, idle_pins(proposal), promised) { return proposal }
  }
}

// The pins that are left out, and that a grant may still be holding money for.
fn idle_pins(proposal: Proposal) -> List<Job> {
  museum = proposal.plan.museum
  proposal.missed_pins.map(missed => missed.job).filter(job => {
    if proposal.plan.freed.has(job) { return false }
    building = museum.building_of(job.part) else panic("a pinned part is on one of the buildings")
    museum.grants.any(grant => grant.building == building.id and grant.from < job.year)
  })
}

// Replans with nothing held for these pins, or if that costs another pin, for as many as it can.
// Trying them by halves saves making a plan for each. Returns whether any was freed.
fn free(edit proposal: Proposal, pins: [Job], promised: Set<Job>) -> Bool {
  claim identical(proposal.plan.museum, old proposal.plan.museum)

  // Freeing money never costs a pin.
  claim every job: Job {
    if proposal.misses(job) { (old proposal).misses(job) }
  }

  if pins.is_empty() { return false }
  var freed = copy proposal.plan.freed
  for pin in pins { freed.add(pin) }
  trial = draft(proposal.plan.museum, promised, freed)
  if trial.missed_pins.all(missed => proposal.misses(missed.job)) {
    // Each keeps the limits that it met with its money held, or it might just seem to lack money.
    missed_pins = proposal.missed_pins.filter(missed => trial.misses(missed.job))
    proposal = Proposal { plan: trial.plan, missed_pins }
    return true
  }

  if pins.size == 1 { return false }
  half = pins.size / 2
  has_freed = free(edit proposal, pins[..half], promised)

  // A pin that the first half has made room for keeps its money.
  free(edit proposal, pins[half..].filter(pin => proposal.misses(pin)), promised) or has_freed
}

// One pass through the years, in which the grants hold money back for every pin that isn't `freed`.
fn draft(museum: Museum, promised: Set<Job>, freed: Set<Job>) -> Proposal {
  claim identical(result.plan.museum, museum)

  var plan = Plan(museum, freed), missed_pins = List<MissedPin>()
  loop {
    invariant every job: Job {
      if is_pinned(job, museum) and job.year < plan.current().year {
        is_answered(job, plan, missed_pins)
      }
    }

    missed_pins.append(book_pins(edit plan, promised))
    book_bids(edit plan, promised)
    if plan.seasons.size == years_planned { return Proposal { plan, missed_pins } }
    plan.advance()
  }
}

spec fn is_answered(job: Job, plan: Plan, missed_pins: [MissedPin]) -> Bool {
  plan.has_job(job) or any missed in missed_pins { missed.job == job }
}

pub spec fn is_pinned(job: Job, museum: Museum) -> Bool {
  any building in museum.buildings {
    any part in building.parts {
      part.id == job.part and any pin in part.pins { pin.year == job.year }
    }
  }
}

// What becomes of the museum if no work is done at all.
pub fn neglect(museum: Museum) -> Plan {
  var plan = Plan(museum)
  while plan.seasons.size < years_planned { plan.advance() }
  plan
}

// Pins that were kept before go first, so that a new pin can't push an old one out of its year.
fn book_pins(edit plan: Plan, promised: Set<Job>) -> List<MissedPin> {
  claim identical(plan.museum, old plan.museum) and plan.seasons.size == old plan.seasons.size
  claim plan.keeps_jobs_of(old plan)
  claim every job: Job {
    if is_pinned(job, plan.museum) and job.year == plan.current().year {
      is_answered(job, plan, result)
    }
  }

  pinned = pinned_jobs(plan.museum, plan.current().year)
  queue = pinned.sorted_by(((_, it)) => not promised.has(it))
  for (position, job) in queue {
    add_work(edit plan, position, [job.part]) catch _ { continue }
  }

  // A pin that's left out is judged beside all that were kept, since next time they'll go first.
  var missed = List<MissedPin>()
  for place, (position, job) in queue {
    invariant every i in 0..place { is_answered(queue[i].1, plan, missed) }

    if plan.current().entries[position].repairs.has(job.part) { continue }
    limits = plan.limits_on(position, funding.with_repairs(plan, position, [job.part]))
    missed.push(MissedPin { job, limits })
  }

  missed
}

// Each job that's pinned in `year`, with its building's position.
fn pinned_jobs(museum: Museum, year: Int) -> List<(Size, Job)> {
  claim every pinned in result { pinned.1.year == year }
  claim every at, building in museum.buildings {
    every part in building.parts {
      if part.is_pinned_in(year) { result.has((at, Job { part: part.id, year })) }
    }
  }

  claim every pinned in result {
    pinned.0 < museum.buildings.size and museum.buildings[pinned.0].has_parts([pinned.1.part])
  }

  var found = List<(Size, Job)>()
  for position, building in museum.buildings {
    for part in building.parts {
      if part.is_pinned_in(year) { found.push((position, Job { part: part.id, year })) }
    }
  }

  found
}

// A bid counts on the work ahead of it, which may lose its turn. So the buildings bid again, for
// the room that's left, until a round books nothing.
fn book_bids(edit plan: Plan, promised: Set<Job>) {
  claim identical(plan.museum, old plan.museum) and plan.seasons.size == old plan.seasons.size
  claim plan.keeps_jobs_of(old plan)

  var round = bids.opening(plan)
  loop {
    booked = plan.current().job_count()
    for bid in ranked(plan, round, promised) {
      if not bid.after.all(id => plan.current().entries[bid.position].repairs.has(id)) { continue }

      // Work that doesn't fit bids again next year.
      add_work(edit plan, bid.position, bid.parts) catch _ { continue }
    }

    if plan.current().job_count() == booked { return }
    round = bids.for_room_left(plan)
  }
}

// The most urgent comes first, favoring the work that the previous plan had in this year.
fn ranked(plan: Plan, take round: List<Bid>, promised: Set<Job>) -> List<Bid> {
  proved require every bid in round { bid.is_for(plan.museum) }
  claim every bid in result { bid.is_for(plan.museum) }

  year = plan.current().year
  for edit bid in round {
    if bid.parts.all(part => promised.has(Job { part, year })) { bid.urgency *= loyalty }
  }

  round.sort_with((a, b) => a.urgency > b.urgency)
  round
}

// Adds these parts to whatever is already booked on the building this season.
fn add_work(edit plan: Plan, position: Size, parts: [Int]) {
  proved require position < plan.museum.buildings.size
    and plan.museum.buildings[position].has_parts(parts)
  claim identical(plan.museum, old plan.museum) and plan.seasons.size == old plan.seasons.size
  claim plan.keeps_jobs_of(old plan)
  claim if succeeds {
    every part in parts { plan.has_job(Job { part, year: plan.current().year }) }
  }

  proof plan.keeps_ids(plan.seasons.size - 1)
  unbooked = parts.filter(part => not plan.current().entries[position].repairs.has(part))
  if unbooked.is_empty() { return }
  work = funding.with_repairs(plan, position, unbooked)
  plan.book(position, work.repairs, work.payments)
}
