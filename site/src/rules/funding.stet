// Chooses what the grants pay for. The plan checks every payment that's proposed here.
import ./building_year { Payment }
import ./museum { Building, Grant, Part }
import ./plan { Plan }
import ./wear

// Pays as much of this season's `bill` for the building at `position` as its grants can, beginning
// with the one that lapses first.
pub fn payments(plan: Plan, position: Size, bill: Int) -> List<Payment> {
  season = plan.current()
  entry = season.entries[position]
  grants = plan.museum.grants.filter(grant => grant.covers(entry.building.id, season.year))
  var unpaid = bill
  var unpaid_pinned = pinned_bill(entry.building, season.year)
  var found = List<Payment>()
  for grant in grants.sorted_by(grant => grant.until) {
    left = plan.left_of(grant) + entry.paid_by(grant.id)

    // Pinned work has the first call on a grant, so other work gets only what later pins leave.
    spare = left - pinned_later(entry.building, season.year, grant)
    amount = min(min(unpaid, left), max(spare, unpaid_pinned))
    if amount <= 0 { continue }
    found.push(Payment { grant: grant.id, amount })
    unpaid -= amount
    unpaid_pinned -= amount
  }

  found
}

// What the work that's pinned in `year` costs, if the building is then in this state.
fn pinned_bill(building: Building, year: Int) -> Int {
  pinned = building.parts.filter(part => part.is_pinned_in(year))
  if pinned.is_empty() { 0 } else { pinned.sum(wear.price) + building.scaffold_cost }
}

// What the pins in the rest of the grant's years will cost, if no other work is done.
fn pinned_later(building: Building, this_year: Int, grant: Grant) -> Int {
  last_pin = building.parts.flat_map(part => part.pins.map(pin => pin.year)).max() else return 0
  var state = copy building, total = 0
  for year in this_year..min(grant.until, last_pin) {
    pinned = state.parts.filter(part => part.is_pinned_in(year)).map(part => part.id)
    state = wear.weathered(wear.repaired(state, pinned))
    total += pinned_bill(state, year + 1)
  }

  total
}
