// Chooses what the grants pay for. The plan checks every payment that's proposed here.
import ./building_year { BuildingYear, Payment }
import ./museum { Building, Grant }
import ./plan { Job, Plan }

// The building's season with these parts repaired too, and what its grants would pay for it all.
pub fn with_repairs(plan: Plan, position: Size, parts: [Int]) -> BuildingYear {
  entry = plan.current().entries[position]
  var work = BuildingYear { building: entry.building, repairs: entry.repairs + parts }
  work.payments = payments(plan, position, parts, work.bill())
  work
}

// Pays as much of this season's `bill` for the building at `position` as its grants can, if `parts`
// are repaired along with the work that's booked there.
pub fn payments(plan: Plan, position: Size, parts: [Int], bill: Int) -> List<Payment> {
  year = plan.current().year
  entry = plan.current().entries[position]
  if not plan.museum.grants.any(grant => grant.covers(entry.building.id, year)) { return [] }
  grants = unspent(plan, entry)
  running = grants.filter(grant => grant.from <= year)
  coming = grants.filter(grant => grant.from > year)
  work = BuildingYear { building: entry.building, repairs: entry.repairs + parts }

  // The running grants together hold back what later pins would lose without them.
  later = later_pins(work, year, plan.freed)
  held_back = payable(later, grants) - payable(later, coming)
  spare = running.sum(grant => Int(grant.amount)) - held_back

  // Pinned work has the first call, so other work gets only what's spare once that's paid.
  pinned = pinned_in(entry.building, year).filter(part => work.repairs.has(part))
  pinned_bill = BuildingYear { building: entry.building, repairs: pinned }.bill()
  var unpaid = min(bill, max(spare, pinned_bill)), found = List<Payment>()
  for grant in running {
    amount = min(unpaid, grant.amount)
    if amount == 0 { continue }
    found.push(Payment { grant: grant.id, amount })
    unpaid -= amount
  }

  found
}

// The building's grants that haven't lapsed, each with what earlier seasons left of it. They're in
// the order that they're spent: by when they lapse, and then as they were entered.
fn unspent(plan: Plan, entry: BuildingYear) -> List<Grant> {
  year = plan.current().year
  grants = plan.museum.grants.filter(it => it.building == entry.building.id and it.until >= year)
  grants.sorted_by(it => it.until).map(grant => {
    Grant { ..grant, amount: plan.left_of(grant) + entry.paid_by(grant.id) }
  })
}

fn pinned_in(building: Building, year: Int) -> List<Int> {
  building.parts.filter(part => part.is_pinned_in(year)).map(part => part.id)
}

data Bill { year: Int, amount: Int }

// What each later year's pins will cost, if they're the only work that's done after `work`. Those
// that are `freed` count as done too, but aren't billed.
fn later_pins(work: BuildingYear, this_year: Int, freed: Set<Job>) -> List<Bill> {
  last_pin = work.building.parts.flat_map(it => it.pins.map(pin => pin.year)).max() else return []
  var state = copy work, bills = List<Bill>()
  for year in this_year + 1..=last_pin {
    state = BuildingYear { building: state.next_spring(), repairs: pinned_in(work.building, year) }
    held = state.repairs.filter(part => not freed.has(Job { part, year }))
    if held.is_empty() { continue }
    amount = BuildingYear { building: copy state.building, repairs: held }.bill()
    bills.push(Bill { year, amount })
  }

  bills
}

// How much of these bills the grants would pay. Each bill in turn takes from the grant that lapses
// first, and no other way of spending them pays more.
fn payable(bills: [Bill], grants: [Grant]) -> Int {
  var left = grants.map(grant => Int(grant.amount)), total = 0
  for bill in bills {
    var unpaid = bill.amount
    for i, grant in grants {
      if not grant.from <= bill.year <= grant.until { continue }
      amount = min(unpaid, left[i])
      left[i] -= amount
      unpaid -= amount
      total += amount
    }
  }

  total
}
