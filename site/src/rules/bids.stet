// The work that each building asks for in a season, and how badly it needs it.
import ./building_year { BuildingYear }
import ./due
import ./early_work
import ./funding
import ./museum { Building, Museum, Part }
import ./plan { Plan }
import ./room
import ./wear

const years_of_foresight = 5

// Even a part that's cheap to repair is worth this many kroner to keep from becoming critical.
const heritage_value = 100_000

// A set of one building's parts to repair together. A higher `urgency` is booked sooner, but only
// if the parts in `after` have been booked by then.
pub data Bid { position: Size, parts: List<Int>, after: List<Int>, urgency: F64 }

pub spec fn Bid.is_for(self, museum: Museum) -> Bool {
  @position < museum.buildings.size and museum.buildings[@position].has_parts(@parts)
}

// Each part that's due bids alone, and they all bid together, with and without the parts that are
// worth doing early from the same scaffold. After a season's first round, only those that still
// have room bid, and only alone.
pub fn bids_for(plan: Plan, position: Size, is_first_round: Bool) -> List<Bid> {
  claim every bid in result { bid.is_for(plan.museum) }

  proof plan.keeps_ids(plan.seasons.size - 1)
  year = plan.current().year
  entry = plan.current().entries[position]
  rot = due.expected_rot(plan, position)
  for_grants = early_work.worth_a_grant(plan, position, rot)
  var wanted = List<Int>(), early = List<Int>()
  for part in entry.building.parts {
    invariant entry.building.has_parts(wanted) and entry.building.has_parts(early)

    if part.is_waiting_in(year) { continue }
    if due.is_due(part, rot) or for_grants.any(it => it.part == part.id) {
      if is_first_round or room.can_add(plan, position, [part.id]) { wanted.push(part.id) }
    } else if early_work.is_worth_sharing(entry.building, part, plan.museum.last_year() - year) {
      early.push(part.id)
    }
  }

  var sets: List<List<Int>> = wanted.map(id => [id])
  if is_first_round {
    if wanted.size > 1 { sets.push(wanted) }
    if not early.is_empty() and (entry.has_work() or not wanted.is_empty()) {
      sets.push(wanted + early)
    }
  }

  prove every parts in sets { entry.building.has_parts(parts) }
  prove every parts in sets { plan.museum.buildings[position].has_parts(parts) }
  sets.map(parts => {
    after = for_grants
      .filter(it => parts.has(it.part))
      .flat_map(it => it.after)
      .filter(id => not parts.has(id))
    Bid { position, urgency: urgency(plan, position, parts), after, parts }
  })
}

// The harm that the work prevents, for each share of the year's money and weeks that it takes.
fn urgency(plan: Plan, position: Size, parts: [Int]) -> F64 {
  budget = plan.current().budget
  building = plan.current().entries[position].building
  var work = BuildingYear { building, repairs: parts }
  work.payments = funding.payments(plan, position, parts, work.bill())

  prevented = harm_ahead(building) - harm_ahead(wear.repaired(building, parts))
  scaffolds_saved = (parts.size - 1) * building.scaffold_cost
  share =
    F64(work.own_money() + 1) / F64(budget.money + 1) + F64(work.weeks()) / F64(budget.weeks + 1)
  F64(prevented + scaffolds_saved) / share
}

// The damage that stands in each of the next years if nothing more is done, in kroner.
fn harm_ahead(building: Building) -> Int {
  var state = copy building, total = 0
  for _ in 0..years_of_foresight {
    state = wear.weathered(state)
    total += state.parts.sum(harm)
  }

  total
}

// A critical part is losing old material that money can't buy back, so it counts for extra.
fn harm(part: Part) -> Int {
  loss = if wear.is_critical(part) {
    (part.cost + heritage_value) * part.trade.surcharge
  } else {
    0
  }

  wear.price(part) - part.cost + loss
}
