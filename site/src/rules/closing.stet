// What really happened in a plan's first year, and how that goes into the record.
import ./building_year { BuildingYear }
import ./museum { Building, Grant, Kroner, Part, most_kroner }
import ./plan { Plan }
import ./record {
  Carried, ClosedYear, Cost, GrantYear, Price, Repair, Visit, granted_to, paid, paid_in,
  planned_bill, real_bill,
}
import ./rulebook
import ./wear

// The real sums, by the id of the part, the building and the grant. `repairs` has just the parts
// that were repaired. A scaffold that isn't given costs what the building's does, and a grant that
// isn't given paid nothing.
pub data Outcome {
  repairs: Map<Int, Price> = Map(),
  scaffolds: Map<Int, Price> = Map(),
  payments: Map<Int, Kroner> = Map(),
  carries_difference: Bool = false,
}

pub fn Outcome.has_work_on(self, building: Building) -> Bool {
  building.parts.any(part => @repairs.has(part.id))
}

// A grant pays only in its own years, and only if its building had work.
pub fn Outcome.payment(self, plan: Plan, grant: Grant) -> Kroner {
  spec is_entitled = grant.from <= plan.museum.first_year <= grant.until
    and any building in plan.museum.buildings {
      building.id == grant.building and any part in building.parts { @repairs.has(part.id) }
    }

  claim result == if is_entitled { @payments.get(grant.id) else 0 } else { 0 }

  has_work = plan.museum.buildings.any(building => {
    grant.covers(building.id, plan.museum.first_year) and @has_work_on(building)
  })

  if has_work { @payments.get(grant.id) else 0 } else { 0 }
}

// What was entered for the building's repairs, and for its scaffold if there were any.
pub spec fn Outcome.bill(self, building: Building) -> Int {
  if every part in building.parts { not @repairs.has(part.id) } { return 0 }
  building.parts.sum(part => Int(@repairs.get(part.id) else 0))
    + (@scaffolds.get(building.id) else building.scaffold_cost)
}

pub spec fn Outcome.granted(self, plan: Plan, building: Int) -> Int {
  plan.museum.grants.sum(it => if it.building == building { Int(@payment(plan, it)) } else { 0 })
}

// The next year's money, once this one is closed.
pub spec fn Outcome.next_money(self, plan: Plan) -> Int {
  if not @carries_difference { return plan.museum.budgets[1].money }
  own_money = plan.seasons[0].entries.sum(it => @bill(it.building))
    - plan.museum.grants.sum(it => Int(@payment(plan, it)))
  wanted = plan.museum.budgets[1].money + plan.museum.budgets[0].money - own_money
  if wanted < 0 { 0 } else if wanted > 1_000_000_000 { 1_000_000_000 } else { wanted }
}

// No grant pays more than is left of it, and no building's grants more than its bill.
pub spec fn Outcome.is_possible(self, plan: Plan) -> Bool {
  (every grant in plan.museum.grants {
    @payment(plan, grant) <= grant.amount - paid(plan.museum.record.years, grant.id)
  }) and every building in plan.museum.buildings { @granted(plan, building.id) <= @bill(building) }
}

pub type Overpayment = over_grant(left: Int) | over_bill(bill: Int)

// Why the grant can't have paid what the outcome says.
pub fn overpayment(plan: Plan, outcome: Outcome, grant: Grant) -> Overpayment? {
  claim every building in plan.museum.buildings {
    if building.id == grant.building {
      (result is none)
        == (outcome.payment(plan, grant) == 0
          or (outcome.payment(plan, grant)
              <= grant.amount - paid(plan.museum.record.years, grant.id)
            and outcome.granted(plan, building.id) <= outcome.bill(building)))
    }
  }

  (amount, left) = (outcome.payment(plan, grant), plan.museum.record.left_of(grant))
  if amount == 0 { return none }
  if amount > left { return :over_grant(left) }
  bill = visit_to(entry_for(plan, grant), outcome).real()
  granted = plan.museum.grants.sum(it => {
    if it.building == grant.building { Int(outcome.payment(plan, it)) } else { 0 }
  })

  if granted > bill { :over_bill(bill) } else { none }
}

pub fn is_allowed(plan: Plan, outcome: Outcome) -> Bool {
  claim result == outcome.is_possible(plan)

  plan.museum.grants.all(grant => overpayment(plan, outcome, grant) is none)
}

// Whether `closed` has the plan's figures for what was planned, and the outcome's for what was
// done.
pub spec fn is_record_of(closed: ClosedYear, plan: Plan, outcome: Outcome) -> Bool {
  closed.year == plan.museum.first_year
    and closed.budget == plan.museum.budgets[0].money
    and closed.carried == outcome.next_money(plan) - plan.museum.budgets[1].money
    and closed.visits.sum(planned_bill) == plan.seasons[0].entries.sum(rulebook.bill)
    and closed.visits.sum(real_bill) == plan.seasons[0].entries.sum(it => outcome.bill(it.building))
    and are_visits_of(closed.visits, plan.seasons[0].entries, outcome)
    and are_grants_of(closed.grants, plan, outcome)
}

// Each building that had work planned or done has a visit.
spec fn are_visits_of(visits: [Visit], entries: [BuildingYear], outcome: Outcome) -> Bool {
  every entry in entries {
    (every part in entry.building.parts {
      not entry.repairs.has(part.id) and not outcome.repairs.has(part.id)
    })
      or any visit in visits {
        visit.building == entry.building.id
          and visit.name == entry.building.name
          and are_repairs_of(visit.repairs, entry, outcome)
      }
  }
}

// Each grant has its payment, and one that ends with money left has that as its lapse.
spec fn are_grants_of(found: [GrantYear], plan: Plan, outcome: Outcome) -> Bool {
  every grant in plan.museum.grants {
    left = grant.amount - paid(plan.museum.record.years, grant.id) - outcome.payment(plan, grant)
    paid_in(found, grant.id) == outcome.payment(plan, grant)
      and if grant.until <= plan.museum.first_year and left > 0 {
        any it in found { it.grant == grant and it.lapsed == left }
      }
  }
}

pub fn closed_year(plan: Plan, outcome: Outcome) -> ClosedYear {
  proved require outcome.is_possible(plan)
  claim is_record_of(result, plan, outcome) and plan.museum.record.can_take(result)
  claim every it in result.grants { plan.museum.grants.has(it.grant) }

  closed = ClosedYear {
    year: plan.museum.first_year,
    budget: plan.museum.budgets[0].money,
    visits: visits_in(plan, outcome),
    grants: grant_years(plan, outcome),
  }

  if not outcome.carries_difference { return closed }
  money = Int(plan.museum.budgets[1].money)
  ClosedYear { ..closed, carried: Carried(closed.difference().clamp(-money, most_kroner - money)) }
}

fn visits_in(plan: Plan, outcome: Outcome) -> List<Visit> {
  spec entries = plan.seasons[0].entries
  claim every i, visit in result {
    visit.is_whole() and every j in 0..i { visit.is_apart_from(result[j]) }
  }

  claim every visit in result {
    any building in plan.museum.buildings {
      building.id == visit.building and real_bill(visit) == outcome.bill(building)
    }
  }

  claim are_visits_of(result, entries, outcome)
  claim result.sum(planned_bill) == entries.sum(rulebook.bill)
  claim result.sum(real_bill) == entries.sum(it => outcome.bill(it.building))

  var found = List<Visit>()
  for at, entry in plan.seasons[0].entries {
    invariant every i, visit in found {
      visit.is_whole() and every j in 0..i { visit.is_apart_from(found[j]) }
    }

    invariant every visit in found {
      any k in 0..at { is_visit_to(visit, plan.museum.buildings[k], outcome) }
    }

    invariant are_visits_of(found, entries[..at], outcome)
    invariant found.sum(planned_bill) == entries[..at].sum(rulebook.bill)
    invariant found.sum(real_bill) == entries[..at].sum(it => outcome.bill(it.building))

    visit = visit_to(entry, outcome)
    prove identical(entry.building, plan.museum.buildings[at])
    prove is_visit_to(visit, plan.museum.buildings[at], outcome)
    prove every k in 0..at {
      plan.museum.buildings[at].is_apart_from(plan.museum.buildings[k])
    }

    prove every other in found { visit.is_apart_from(other) }
    prove if visit.repairs.is_empty() {
      planned_bill(visit) == 0 and real_bill(visit) == 0 and not outcome.has_work_on(entry.building)
    }

    if not visit.repairs.is_empty() { found.push(visit) }
  }

  found
}

spec fn is_visit_to(visit: Visit, building: Building, outcome: Outcome) -> Bool {
  visit.building == building.id
    and real_bill(visit) == outcome.bill(building)
    and every repair in visit.repairs { building.uses(repair.part) }
}

fn visit_to(entry: BuildingYear, outcome: Outcome) -> Visit {
  claim result.building == entry.building.id and result.name == entry.building.name
  claim planned_bill(result) == rulebook.bill(entry)
  claim real_bill(result) == outcome.bill(entry.building)

  claim are_repairs_of(result.repairs, entry, outcome)
  claim if entry.building.has_own_ids() { result.repairs.is_empty() or result.is_whole() }

  building = entry.building
  scaffold = outcome.scaffolds.get(building.id) else building.scaffold_cost
  Visit {
    building: building.id,
    name: building.name,
    repairs: repairs_on(entry, outcome),
    scaffold: Cost {
      planned: if entry.has_work() { building.scaffold_cost } else { none },
      real: if outcome.has_work_on(building) { scaffold } else { none },
    },
  }
}

fn repairs_on(entry: BuildingYear, outcome: Outcome) -> List<Repair> {
  spec parts = entry.building.parts
  claim are_repairs_of(result, entry, outcome)
  claim result.sum(it => Int(it.cost.planned else 0)) == rulebook.jobs(entry).sum(rulebook.price)
  claim result.sum(it => Int(it.cost.real else 0))
    == parts.sum(it => Int(outcome.repairs.get(it.id) else 0))
  claim if entry.building.has_own_ids() {
    every i, it in result {
      every j in 0..i { result[j].part != it.part }
    }
  }

  var found = List<Repair>()
  for at, part in entry.building.parts {
    invariant every repair in found {
      any k in 0..at { is_repair_of(repair, parts[k], entry, outcome) }
    }

    invariant every k in 0..at {
      if entry.repairs.has(parts[k].id) or outcome.repairs.has(parts[k].id) {
        any repair in found { repair.part == parts[k].id }
      }
    }

    invariant found.sum(it => Int(it.cost.planned else 0))
      == parts[..at].filter(it => entry.repairs.has(it.id)).sum(rulebook.price)
    invariant found.sum(it => Int(it.cost.real else 0))
      == parts[..at].sum(it => Int(outcome.repairs.get(it.id) else 0))
    invariant if entry.building.has_own_ids() {
      every i, it in found {
        every j in 0..i { found[j].part != it.part }
      }
    }

    if entry.repairs.has(part.id) or outcome.repairs.has(part.id) {
      found.push(repair_of(part, entry, outcome))
    }
  }

  found
}

// They're the parts that were planned or repaired, each with its own figures, and no others.
spec fn are_repairs_of(repairs: [Repair], entry: BuildingYear, outcome: Outcome) -> Bool {
  (every repair in repairs {
    any part in entry.building.parts { is_repair_of(repair, part, entry, outcome) }
  })
    and every part in entry.building.parts {
      if entry.repairs.has(part.id) or outcome.repairs.has(part.id) {
        any repair in repairs { repair.part == part.id }
      }
    }
}

spec fn is_repair_of(repair: Repair, part: Part, entry: BuildingYear, outcome: Outcome) -> Bool {
  (entry.repairs.has(part.id) or outcome.repairs.has(part.id))
    and repair.part == part.id
    and repair.name == part.name
    and repair.condition == part.condition
    and repair.cost.real == outcome.repairs.get(part.id)
    and (repair.cost.planned is not none) == entry.repairs.has(part.id)
    and if repair.cost.planned is some(price) { price == rulebook.price(part) }
}

fn repair_of(part: Part, entry: BuildingYear, outcome: Outcome) -> Repair {
  cost = Cost {
    planned: if entry.repairs.has(part.id) { Price(wear.price(part)) } else { none },
    real: outcome.repairs.get(part.id),
  }

  Repair { part: part.id, name: part.name, condition: part.condition, cost }
}

// The grants that paid something or let something lapse.
fn grant_years(plan: Plan, outcome: Outcome) -> List<GrantYear> {
  proved require outcome.is_possible(plan)
  spec years = plan.museum.record.years
  claim every i, it in result {
    every j in 0..i { result[j].grant.id != it.grant.id }
  }

  claim every it in result {
    plan.museum.grants.has(it.grant)
      and it.paid == outcome.payment(plan, it.grant)
      and it.is_settled(
        plan.museum.first_year,
        it.grant.amount - paid(years, it.grant.id) - it.paid,
      )
  }

  claim are_grants_of(result, plan, outcome)
  claim result.sum(it => Int(it.paid))
    == plan.museum.grants.sum(it => Int(outcome.payment(plan, it)))
  claim every building: Int {
    granted_to(result, building) == outcome.granted(plan, building)
  }

  all = plan.museum.grants.map(grant => grant_year(plan, outcome, grant))
  found = all.filter(it => it.paid > 0 or it.lapsed > 0)
  prove every i, it in all {
    every j in 0..i { all[j].grant.id != it.grant.id }
  }

  prove every i, grant in plan.museum.grants {
    all[i].grant == grant and all[i].paid == outcome.payment(plan, grant)
  }

  found
}

fn grant_year(plan: Plan, outcome: Outcome, grant: Grant) -> GrantYear {
  amount = outcome.payment(plan, grant)
  has_ended = grant.until <= plan.museum.first_year
  GrantYear {
    grant,
    building: entry_for(plan, grant).building.name,
    paid: amount,
    lapsed: if has_ended { plan.museum.record.left_of(grant) - amount } else { 0 },
  }
}

fn entry_for(plan: Plan, grant: Grant) -> read BuildingYear {
  plan.seasons[0].entries.first_where(entry => entry.building.id == grant.building)
    else panic("a grant names a building that's there")
}
