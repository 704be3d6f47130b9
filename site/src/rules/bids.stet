// The work that each building asks for in a season, and how badly it needs it.
import ./building_year { BuildingYear }
import ./funding
import ./museum { Building, Museum, Part, as_new }
import ./plan { Plan }
import ./wear

// A part falls due a little before it leaks, so that it can lose its turn once without harm.
const due_below = 55

// A part that's better than this is left alone, even if a scaffold is standing beside it.
const too_good_to_share = 80

const years_of_foresight = 5

// Even a part that's cheap to repair is worth this many kroner to keep from becoming critical.
const heritage_value = 100_000

// A set of one building's parts to repair together. A higher `urgency` is booked sooner, but only
// if the parts in `after` have been booked by then.
pub data Bid { position: Size, parts: List<Int>, after: List<Int>, urgency: F64 }

pub spec fn Bid.is_for(self, museum: Museum) -> Bool {
  @position < museum.buildings.size and museum.buildings[@position].has_parts(@parts)
}

// Each part that's due bids alone, and they all bid together, with and without the parts that are
// worth doing early from the same scaffold. After a season's first round, only those that still
// have room bid, and only alone.
pub fn bids_for(plan: Plan, position: Size, is_first_round: Bool) -> List<Bid> {
  claim every bid in result { bid.is_for(plan.museum) }

  proof plan.keeps_ids(plan.seasons.size - 1)
  year = plan.current().year
  entry = plan.current().entries[position]
  water = lasting_leak(plan, position)
  for_grants = worth_a_grant(plan, position, water)
  var due = List<Int>(), early = List<Int>()
  for part in entry.building.parts {
    invariant entry.building.has_parts(due) and entry.building.has_parts(early)

    if part.is_waiting_in(year) { continue }
    if is_due(part, water) or for_grants.has(part.id) {
      if is_first_round or can_add(plan, position, [part.id]) { due.push(part.id) }
    } else if is_worth_sharing(entry.building, part, plan.museum.last_year() - year) {
      early.push(part.id)
    }
  }

  var sets: List<List<Int>> = due.map(id => [id])
  if is_first_round {
    if due.size > 1 { sets.push(due) }
    if not early.is_empty() and (entry.has_work() or not due.is_empty()) { sets.push(due + early) }
  }

  prove every parts in sets { entry.building.has_parts(parts) }
  prove every parts in sets { plan.museum.buildings[position].has_parts(parts) }
  sets.map(parts => {
    after = parts.flat_map(id => for_grants.get(id) else []).filter(id => not parts.has(id))
    Bid { position, urgency: urgency(plan, position, parts), after, parts }
  })
}

fn is_due(part: Part, water: Size) -> Bool { wear.after_winter(part, water).condition < due_below }

// The worst leak that the summer's work will leave. One that can still be mended doesn't count,
// since it's due, and will be booked unless it runs out of room.
fn lasting_leak(plan: Plan, position: Size) -> Size {
  leaks = unmended(plan.current().entries[position])
  mendable = within_reach(plan, position, leaks)
  leaks.filter(it => not mendable.has(it)).map(wear.leak).max() else 0
}

fn unmended(entry: BuildingYear) -> List<Part> {
  entry.building.parts.filter(it => wear.leak(it) > 0 and not entry.repairs.has(it.id))
}

// A worn part that fits needn't wait until it's due if the grants would pay at least half, once
// they've paid for the work that's booked, the work that's due and fits, and the worn parts before
// it. Each comes with the parts that have to be booked before it is.
fn worth_a_grant(plan: Plan, position: Size, water: Size) -> Map<Int, List<Int>> {
  year = plan.current().year
  entry = plan.current().entries[position]
  if not plan.museum.grants.any(grant => grant.covers(entry.building.id, year)) { return Map() }
  hopeful = entry.building.parts.filter(it => {
    not is_due(it, water)
      and wear.grade(it.condition) != :sound
      and is_half_paid(plan, position, it, entry.bill())
  })

  if hopeful.is_empty() { return Map() }
  worst_leak = unmended(entry).map(wear.leak).max() else 0
  wanted = entry.building.parts.filter(it => is_due(it, worst_leak) or hopeful.has(it))
  free = within_reach(plan, position, wanted)

  // If these leaks lose their turn, this timber falls due, and its money comes first.
  leaks = free.filter(it => wear.leak(it) > water).map(it => it.id)
  at_risk = free.filter(it => is_due(it, worst_leak) and not is_due(it, water))

  needed = free.filter(it => is_due(it, water)).map(it => it.id)
  var ahead = BuildingYear { building: entry.building, repairs: entry.repairs + needed }
  var after = List<Int>(), found = Map<Int, List<Int>>()
  for part in free {
    if not hopeful.has(part) { continue }
    if is_half_paid(plan, position, part, ahead.bill()) {
      found[part.id] = if at_risk.any(it => it.id != part.id) { after + leaks } else { after }
      ahead.repairs.push(part.id)
    } else {
      // If the work ahead loses its turn, its money goes to this part before any later one.
      after = ahead.repairs
    }
  }

  found
}

// Whether the grants would pay half of the part's price, once they've paid `ahead` for other work.
fn is_half_paid(plan: Plan, position: Size, part: Part, ahead: Int) -> Bool {
  price = wear.price(part)
  payments = funding.payments(plan, position, [part.id], ahead + price)
  granted = payments.sum(payment => Int(payment.amount)) - ahead
  granted > 0 and granted * 2 >= price
}

// Those of these parts that aren't booked or waiting, and that the season has room for. Mending the
// leaks among them may make that room, by freeing money that's held for a later pin's rot.
fn within_reach(plan: Plan, position: Size, parts: [Part]) -> List<Part> {
  free = parts.filter(it => not it.is_waiting_in(plan.current().year))
  alone = free.filter(it => can_add(plan, position, [it.id]))
  leaks = alone.filter(it => wear.leak(it) > 0).map(it => it.id)
  if leaks.is_empty() { return alone }
  free.filter(it => alone.has(it) or can_add(plan, position, copy leaks + [it.id]))
}

// Whether none of these repairs is booked yet, and the season still has room for them.
fn can_add(plan: Plan, position: Size, parts: [Int]) -> Bool {
  if parts.any(id => plan.current().entries[position].repairs.has(id)) { return false }
  plan.current().limit_on(position, funding.with_repairs(plan, position, parts)) is none
}

// Repairing early throws away some of the part's life. That pays if it's worth less than the
// scaffold that the part would otherwise need before the plan ends.
fn is_worth_sharing(building: Building, part: Part, years_left: Int) -> Bool {
  points_to_spare = part.condition - part.decay - due_below + 1
  part.condition <= too_good_to_share
    and points_to_spare <= part.decay * years_left
    and part.cost * points_to_spare / (as_new - due_below) < building.scaffold_cost
}

// The harm that the work prevents, for each share of the year's money and weeks that it takes.
fn urgency(plan: Plan, position: Size, parts: [Int]) -> F64 {
  budget = plan.current().budget
  building = plan.current().entries[position].building
  var work = BuildingYear { building, repairs: parts }
  work.payments = funding.payments(plan, position, parts, work.bill())

  prevented = harm_ahead(building) - harm_ahead(wear.repaired(building, parts))
  scaffolds_saved = (parts.size - 1) * building.scaffold_cost
  share =
    F64(work.own_money() + 1) / F64(budget.money + 1) + F64(work.weeks()) / F64(budget.weeks + 1)
  F64(prevented + scaffolds_saved) / share
}

// The damage that stands in each of the next years if nothing more is done, in kroner.
fn harm_ahead(building: Building) -> Int {
  var state = copy building, total = 0
  for _ in 0..years_of_foresight {
    state = wear.weathered(state)
    total += state.parts.sum(harm)
  }

  total
}

// A critical part is losing old material that money can't buy back, so it counts for extra.
fn harm(part: Part) -> Int {
  loss = if wear.is_critical(part) {
    (part.cost + heritage_value) * part.trade.surcharge
  } else {
    0
  }

  wear.price(part) - part.cost + loss
}
