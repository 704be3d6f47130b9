// What really happened in a plan's first year, and how that goes into the record.
import ./building_year { BuildingYear }
import ./museum { Building, Grant, Kroner, Part }
import ./plan { Plan }
import ./record { ClosedYear, Cost, GrantYear, Price, Repair, Visit }
import ./wear

// The real sums, by the id of the part, the building and the grant. `repairs` has just the parts
// that were repaired. A scaffold that isn't given costs what the building's does, and a grant that
// isn't given paid nothing.
pub data Outcome {
  repairs: Map<Int, Price> = Map(),
  scaffolds: Map<Int, Price> = Map(),
  payments: Map<Int, Kroner> = Map(),
}

pub fn as_planned(plan: Plan) -> Outcome {
  season = plan.seasons[0]
  jobs = season.entries.flat_map(entry => entry.jobs())
  Outcome {
    repairs: Map.of(jobs, part => (part.id, Price(wear.price(part)))),
    payments: Map.of(plan.museum.grants, grant => (grant.id, Kroner(season.paid_by(grant.id)))),
  }
}

pub fn Outcome.has_work_on(self, building: Building) -> Bool {
  building.parts.any(part => @repairs.has(part.id))
}

// A grant pays only in its own years, and only if its building had work.
pub fn Outcome.payment(self, plan: Plan, grant: Grant) -> Kroner {
  is_entitled = plan.museum.buildings.any(building => {
    grant.covers(building.id, plan.museum.first_year) and @has_work_on(building)
  })

  if is_entitled { @payments.get(grant.id) else 0 } else { 0 }
}

pub type Overpayment = over_grant(left: Int) | over_bill(bill: Int)

// Why the grant can't have paid what the outcome says.
pub fn overpayment(plan: Plan, outcome: Outcome, grant: Grant) -> Overpayment? {
  (amount, left) = (outcome.payment(plan, grant), plan.museum.record.left_of(grant))
  if amount == 0 { return none }
  if amount > left { return :over_grant(left) }
  bill = visit_to(entry_for(plan, grant), outcome).real()
  granted = plan.museum.grants.sum(it => {
    if it.building == grant.building { Int(outcome.payment(plan, it)) } else { 0 }
  })

  if granted > bill { :over_bill(bill) } else { none }
}

pub fn is_allowed(plan: Plan, outcome: Outcome) -> Bool {
  plan.museum.grants.all(grant => overpayment(plan, outcome, grant) is none)
}

pub fn closed_year(plan: Plan, outcome: Outcome) -> ClosedYear {
  proved require is_allowed(plan, outcome)

  visits = plan.seasons[0].entries.map(entry => visit_to(entry, outcome))
  grants = plan.museum.grants.map(grant => grant_year(plan, outcome, grant))
  ClosedYear {
    year: plan.museum.first_year,
    budget: plan.museum.budgets[0].money,
    visits: visits.filter(visit => not visit.repairs.is_empty()),
    grants: grants.filter(it => it.paid > 0 or it.lapsed > 0),
  }
}

fn visit_to(entry: BuildingYear, outcome: Outcome) -> Visit {
  building = entry.building
  parts = building.parts.filter(part => entry.repairs.has(part.id) or outcome.repairs.has(part.id))
  scaffold = outcome.scaffolds.get(building.id) else building.scaffold_cost
  Visit {
    building: building.id,
    name: building.name,
    repairs: parts.map(part => repair_of(part, entry, outcome)),
    scaffold: Cost {
      planned: if entry.has_work() { building.scaffold_cost } else { none },
      real: if outcome.has_work_on(building) { scaffold } else { none },
    },
  }
}

fn repair_of(part: Part, entry: BuildingYear, outcome: Outcome) -> Repair {
  cost = Cost {
    planned: if entry.repairs.has(part.id) { Price(wear.price(part)) } else { none },
    real: outcome.repairs.get(part.id),
  }

  Repair { part: part.id, name: part.name, condition: part.condition, cost }
}

fn grant_year(plan: Plan, outcome: Outcome, grant: Grant) -> GrantYear {
  amount = outcome.payment(plan, grant)
  has_ended = grant.until <= plan.museum.first_year
  GrantYear {
    grant,
    building: entry_for(plan, grant).building.name,
    paid: amount,
    lapsed: if has_ended { plan.museum.record.left_of(grant) - amount } else { 0 },
  }
}

fn entry_for(plan: Plan, grant: Grant) -> read BuildingYear {
  plan.seasons[0].entries.first_where(entry => entry.building.id == grant.building)
    else panic("a grant names a building that's there")
}
