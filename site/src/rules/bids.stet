// The work that each building asks for in a season, and how badly it needs it.
import ./building_year { BuildingYear }
import ./due
import ./early_work { Request }
import ./funding
import ./museum { Building, Museum, Part }
import ./plan { Plan }
import ./room
import ./wear

const years_of_foresight = 5

// Even a part that's cheap to repair is worth this many kroner to keep from becoming critical.
const heritage_value = 100_000

// A set of one building's parts to repair together. A higher `urgency` is booked sooner, but only
// if the parts in `after` have been booked by then.
pub data Bid { position: Size, parts: List<Int>, after: List<Int>, urgency: F64 }

pub spec fn Bid.is_for(self, museum: Museum) -> Bool {
  @position < museum.buildings.size and museum.buildings[@position].has_parts(@parts)
}

// Every building's bids in a season's first round.
pub fn opening(plan: Plan) -> List<Bid> {
  claim every bid in result { bid.is_for(plan.museum) }

  var found = List<Bid>()
  for position in 0..plan.museum.buildings.size {
    found.append(bids_on(plan, position, opening_sets(plan, position)))
  }

  found
}

// Every building's bids in a later round.
pub fn for_room_left(plan: Plan) -> List<Bid> {
  claim every bid in result { bid.is_for(plan.museum) }

  var found = List<Bid>()
  for position in 0..plan.museum.buildings.size {
    found.append(bids_on(plan, position, sets_with_room(plan, position)))
  }

  found
}

// Each part that's wanted bids alone, and they all bid together, with and without the parts that
// are worth doing early from the same scaffold.
fn opening_sets(plan: Plan, position: Size) -> List<List<Request>> {
  claim every requests in result { are_on(requests, plan.museum.buildings[position]) }

  requests = wanted(plan, position)
  var sets: List<List<Request>> = requests.map(request => [request])
  if requests.size > 1 { sets.push(requests) }

  has_scaffold = not requests.is_empty() or plan.current().entries[position].has_work()
  if not has_scaffold { return sets }
  sharing = worth_sharing(plan, position, requests)
  if not sharing.is_empty() { sets.push(requests + sharing) }
  sets
}

// Each part that's wanted and still has room bids alone.
fn sets_with_room(plan: Plan, position: Size) -> List<List<Request>> {
  claim every requests in result { are_on(requests, plan.museum.buildings[position]) }

  with_room = wanted(plan, position).filter(it => room.can_add(plan, position, [it.part]))
  with_room.map(request => [request])
}

// The parts that are due or worth a grant, in the building's order.
fn wanted(plan: Plan, position: Size) -> List<Request> {
  claim are_on(result, plan.museum.buildings[position])

  proof plan.keeps_ids(plan.seasons.size - 1)
  rot = due.expected_rot(plan, position)
  for_grants = early_work.worth_a_grant(plan, position, rot)
  var found = List<Request>()
  for part in plan.current().entries[position].building.parts {
    if part.is_waiting_in(plan.current().year) { continue }
    if due.is_due(part, rot) {
      found.push(Request { part: part.id })
    } else if for_grants.first_where(it => it.part == part.id) is some(request) {
      found.push(request)
    }
  }

  found
}

// The other parts that are worth doing from the scaffold that these `requests` need.
fn worth_sharing(plan: Plan, position: Size, requests: [Request]) -> List<Request> {
  claim are_on(result, plan.museum.buildings[position])

  proof plan.keeps_ids(plan.seasons.size - 1)
  year = plan.current().year
  building = plan.current().entries[position].building
  parts = building.parts.filter(part => {
    not part.is_waiting_in(year)
      and not requests.any(it => it.part == part.id)
      and early_work.is_worth_sharing(building, part, plan.museum.last_year() - year)
  })

  parts.map(part => Request { part: part.id })
}

spec fn are_on(requests: [Request], building: Building) -> Bool {
  every request in requests {
    any part in building.parts { part.id == request.part }
  }
}

// A bid for each of these sets of one building's requests.
fn bids_on(plan: Plan, position: Size, sets: [List<Request>]) -> List<Bid> {
  if sets.is_empty() { return [] }
  harm_if_left = harm_ahead(plan.current().entries[position].building)
  sets.map(requests => {
    parts = requests.map(request => request.part)
    after = requests.flat_map(request => request.after).filter(id => not parts.has(id))
    Bid { position, urgency: urgency(plan, position, parts, harm_if_left), after, parts }
  })
}

// The harm that the work prevents, for each share of the year's money and weeks that it takes.
fn urgency(plan: Plan, position: Size, parts: [Int], harm_if_left: Int) -> F64 {
  budget = plan.current().budget
  building = plan.current().entries[position].building
  var work = BuildingYear { building, repairs: parts }
  work.payments = funding.payments(plan, position, parts, work.bill())

  prevented = harm_if_left - harm_ahead(wear.repaired(building, parts))
  scaffolds_saved = (parts.size - 1) * building.scaffold_cost
  share =
    F64(work.own_money() + 1) / F64(budget.money + 1) + F64(work.weeks()) / F64(budget.weeks + 1)
  F64(prevented + scaffolds_saved) / share
}

// The damage that stands in each of the next years if nothing more is done, in kroner.
fn harm_ahead(building: Building) -> Int {
  var state = copy building, total = 0
  for _ in 0..years_of_foresight {
    state = wear.weathered(state)
    total += state.parts.sum(harm)
  }

  total
}

// A critical part is losing old material that money can't buy back, so it counts for extra.
fn harm(part: Part) -> Int {
  loss = if wear.is_critical(part) {
    (part.cost + heritage_value) * part.trade.surcharge
  } else {
    0
  }

  wear.price(part) - part.cost + loss
}
