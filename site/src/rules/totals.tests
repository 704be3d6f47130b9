import ./audit
import ./fixtures { grant_for, house, logs, museum_of }
import ./museum { Part }
import ./plan { Job }
import ./planner
import ./random_museums { random_museum }

test "the totals are the auditor's" (seed: u32) {
  plan = planner.propose(random_museum(seed)).plan
  jobs = plan.jobs()
  var bills = 0, damage = 0, scaffolding_saved = 0, critical_parts = 0, backlog = 0
  for building in plan.museum.buildings {
    accounts = audit.accounts(building, jobs)
    bills += accounts.sum(it => it.bill)
    for i, part in building.parts {
      conditions = accounts.map(it => it.conditions[i])
      if conditions[..15].any(it => it <= 20) { critical_parts += 1 }
      if conditions[15] < 50 { backlog += audit.price(part, conditions[15]) }
      for index in 0..15 {
        year = 2027 + index
        if not jobs.has(Job { part: part.id, year }) { continue }
        damage += audit.price(part, conditions[index]) - part.cost
        if building.parts[..i].any(other => jobs.has(Job { part: other.id, year })) {
          scaffolding_saved += building.scaffold_cost
        }
      }
    }
  }

  granted = plan.museum.grants.sum(grant => grant.amount - plan.left_of(grant))
  expect of(plan) == Totals { bills, granted, damage, scaffolding_saved, critical_parts, backlog }
}

test "the largest sums that can be entered are planned and added up" {
  most = 1_000_000_000
  ruin = Part { ..logs(0, 0), decay: 100, cost: most, weeks: 100 }
  buildings = List.filled_by(60, i => house(i, [Part { ..ruin, id: 100 + i }]))
  grants = List.filled_by(180, i => grant_for(i / 3, most, 1000, 9999, id: 200 + i))
  plan = planner.propose(museum_of(buildings, money: most, weeks: 10_000, grants: grants)).plan

  // Each repair is 3,100,010,000, of which a building's grants can pay 3,000,000,000 once.
  totals = of(plan)
  expect totals.bills == 60 * 3_100_010_000 and totals.granted == 180 * most
  expect totals.backlog == 60 * 3_100_000_000
}
