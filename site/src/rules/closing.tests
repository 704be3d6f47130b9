import ./document { Document, next_year }
import ./fixtures { house_and_barn, the_house, two_funders }
import ./museum { Museum }
import ./planner

fn plan_of(museum: Museum) -> Plan { planner.propose(museum).plan }

// The plan that follows.
fn after(plan: Plan, outcome: Outcome) -> Plan {
  next = next_year(plan, outcome) else panic("that year can't be closed")
  planner.propose(next.museum, next.previous).plan
}

fn conditions(plan: Plan) -> List<Int> {
  plan.museum.buildings.flat_map(it => it.parts.map(part => Int(part.condition)))
}

test "a year that went as planned is recorded so" {
  plan = plan_of(the_house())
  later = after(plan, as_planned(plan))
  expect conditions(later) == [97, 89] and later.museum.grants == the_house().grants

  roofing = Cost { planned: 170_000, real: 170_000 }
  visit = Visit {
    building: 1,
    name: "House 1",
    repairs: [Repair { part: 11, name: "Roof", condition: 35, cost: roofing }],
    scaffold: Cost { planned: 10_000, real: 10_000 },
  }

  paid = GrantYear { grant: the_house().grants[0], building: "House 1", paid: 180_000, lapsed: 0 }
  expect later.museum.record.years
    == [ClosedYear { year: 2027, budget: 100_000, visits: [visit], grants: [paid] }]
}

test "a building with no work has no scaffold and no grant money, whatever was typed" {
  plan = plan_of(the_house())
  var outcome = Outcome { ..as_planned(plan), repairs: Map() }
  outcome.scaffolds[1] = 15_000
  later = after(plan, outcome)
  expect conditions(later) == [32, 86]
  expect later.seasons[0].granted() == 186_000 and later.seasons[0].own_money() == 0
  closed = later.museum.record.years[0]
  expect closed.visits[0].real() == 0 and closed.grants.is_empty()
}

test "a grant pays no more than the bill or than is left, and the budget may be broken" {
  plan = plan_of(the_house())
  grant = plan.museum.grants[0]
  var outcome = as_planned(plan)
  (outcome.repairs[11], outcome.scaffolds[1], outcome.payments[90]) = (240_000, 15_000, 255_001)
  expect overpayment(plan, outcome, grant) == :over_bill(255_000)
  expect next_year(plan, outcome) is none

  (outcome.repairs[11], outcome.payments[90]) = (400_000, 300_001)
  expect overpayment(plan, outcome, grant) == :over_grant(300_000)
  expect next_year(plan, outcome) is none

  outcome.payments[90] = 300_000
  later = after(plan, outcome)
  expect later.museum.budgets == plan.museum.budgets and later.museum.part(11)?.cost == 100_000
  expect later.museum.record.left_of(grant) == 0
}

test "two grants together can't pay more than the bill" {
  plan = plan_of(two_funders(is_tar_pinned: false))
  var outcome = as_planned(plan)
  outcome.repairs[11] = each(97_999, 98_000)
  expected: Overpayment? = if outcome.repairs[11] == 98_000 { none } else { :over_bill(129_999) }
  for grant in plan.museum.grants { expect overpayment(plan, outcome, grant) == expected }
}

test "a repair that wasn't planned resets its own part, which then isn't due" {
  plan = plan_of(house_and_barn())
  expect plan.jobs().first_where(job => job.part == 22)?.year == 2028
  var outcome = as_planned(plan)
  outcome.repairs[22] = 21_000
  later = after(plan, outcome)
  expect conditions(later) == [97, 89, 87, 92]
  expect later.jobs().first_where(job => job.part == 22)?.year == 2032
  expect later.museum.record.years[0].visits[1].scaffold == Cost { planned: none, real: 10_000 }
}
