import json
import random
import ./audit
import ./closing_pins { lost_pins }
import ./document
import ./fixtures {
  as_planned, endless_logs, held_for_logs, house, house_and_barn, logs, museum_of, pinned, roof,
  the_house, two_funders, ungranted_house,
}
import ./moving_on { next_year }
import ./museum { Budget, Museum, Pin }
import ./plan { Job }
import ./planner
import ./random_museums { crowded_museum, random_museum }

fn plan_of(museum: Museum) -> Plan { planner.propose(museum).plan }

// The plan that follows.
fn after(plan: Plan, outcome: Outcome) -> Plan {
  next = next_year(plan, outcome) else panic("that year can't be closed")
  planner.propose(next.museum, next.previous).plan
}

fn conditions(plan: Plan) -> List<Int> {
  plan.museum.buildings.flat_map(it => it.parts.map(part => Int(part.condition)))
}

test "a year that went as planned is recorded so" {
  plan = plan_of(the_house())
  later = after(plan, as_planned(plan))
  expect conditions(later) == [97, 89] and later.museum.grants == the_house().grants

  roofing = Cost { planned: 170_000, real: 170_000 }
  visit = Visit {
    building: 1,
    name: "House 1",
    repairs: [Repair { part: 11, name: "Roof", condition: 35, cost: roofing }],
    scaffold: Cost { planned: 10_000, real: 10_000 },
  }

  paid = GrantYear { grant: the_house().grants[0], building: "House 1", paid: 180_000, lapsed: 0 }
  expect later.museum.record.years
    == [ClosedYear { year: 2027, budget: 100_000, visits: [visit], grants: [paid] }]
}

test "a building with no work has no scaffold and no grant money, whatever was typed" {
  plan = plan_of(the_house())
  var outcome = Outcome { ..as_planned(plan), repairs: Map() }
  outcome.scaffolds[1] = 15_000
  later = after(plan, outcome)
  expect conditions(later) == [32, 86]
  expect later.seasons[0].granted() == 186_000 and later.seasons[0].own_money() == 0
  closed = later.museum.record.years[0]
  expect closed.visits[0].real() == 0 and closed.grants.is_empty()
}

test "a grant pays no more than the bill or than is left, and the budget may be broken" {
  plan = plan_of(the_house())
  grant = plan.museum.grants[0]
  var outcome = as_planned(plan)
  (outcome.repairs[11], outcome.scaffolds[1], outcome.payments[90]) = (240_000, 15_000, 255_001)
  expect overpayment(plan, outcome, grant) == :over_bill(255_000)
  expect next_year(plan, outcome) is none

  (outcome.repairs[11], outcome.payments[90]) = (400_000, 300_001)
  expect overpayment(plan, outcome, grant) == :over_grant(300_000)
  expect next_year(plan, outcome) is none

  outcome.payments[90] = 300_000
  later = after(plan, outcome)
  expect later.museum.budgets == plan.museum.budgets and later.museum.part(11)?.cost == 100_000
  expect later.museum.record.left_of(grant) == 0
}

test "two grants together can't pay more than the bill" {
  plan = plan_of(two_funders(is_tar_pinned: false))
  var outcome = as_planned(plan)
  outcome.repairs[11] = each(97_999, 98_000)
  expected: Overpayment? = if outcome.repairs[11] == 98_000 { none } else { :over_bill(129_999) }
  for grant in plan.museum.grants { expect overpayment(plan, outcome, grant) == expected }
}

test "a repair that wasn't planned resets its own part, which then isn't due" {
  plan = plan_of(house_and_barn())
  expect plan.jobs().first_where(job => job.part == 22)?.year == 2028
  var outcome = as_planned(plan)
  outcome.repairs[22] = 21_000
  later = after(plan, outcome)
  expect conditions(later) == [97, 89, 87, 92]
  expect later.jobs().first_where(job => job.part == 22)?.year == 2032
  expect later.museum.record.years[0].visits[1].scaffold == Cost { planned: none, real: 10_000 }
}

fn carrying(outcome: Outcome) -> Outcome { Outcome { ..outcome, carries_difference: true } }

test "the difference goes to the next year's money alone, which stops at both ends" {
  // The grant pays 180,000 and the scaffold is 10,000, so a roof of 270,000 just uses the year's
  // money.
  (roofing, before, expected) = each(
    (170_000, 100_000, 200_000),
    (269_999, 100_000, 100_001),
    (270_000, 100_000, 100_000),
    (285_000, 100_000, 85_000),
    (370_000, 100_000, 0),
    (480_000, 100_000, 0),
    (3_100_000_000, 1_000_000_000, 0),
    (285_000, 0, 0),
    (170_000, 999_950_000, 1_000_000_000),
    (170_000, 1_000_000_000, 1_000_000_000),
  )

  var museum = the_house()
  museum.budgets[1] = Budget { money: Kroner(before), weeks: 7 }
  plan = plan_of(museum)
  var outcome = as_planned(plan)
  outcome.repairs[11] = Price(roofing)
  later = after(plan, carrying(outcome)).museum
  expect later.budgets[0] == Budget { money: Kroner(expected), weeks: 7 }
  expect later.budgets[1..] == the_house().budgets[1..]
  expect later.record.years[0].carried == expected - before
  expect later.record.years[0].budget == 100_000
}

test "what's carried pays for a roof that no year could afford, and what's then left goes on" {
  plan = plan_of(ungranted_house())
  expect after(plan, Outcome {}).jobs().all(job => job.part != 11)
  second = after(plan, carrying(Outcome {}))
  expect second.museum.budgets[0].money == 360_000 and second.seasons[0].own_money() == 186_000
  third = after(second, carrying(as_planned(second))).museum
  expect third.budgets[0].money == 354_000
  expect third.record.years.map(it => (Int(it.budget), Int(it.carried)))
    == [(180_000, 180_000), (360_000, 174_000)]
}

fn pin_years(plan: Plan, part: Int) -> List<Int> {
  (plan.museum.part(part) else panic("there's no such part")).pins.map(pin => pin.year).sorted()
}

fn lost(plan: Plan, outcome: Outcome) -> List<Job> {
  lost_pins(plan, outcome, next_year(plan, outcome) else panic("that year can't be closed"))
}

test "an unticked job's pin moves to the next year, unless the part has one there" {
  other_year = each(2028, 2030)
  pins: List<Pin> = [2027, other_year].map(year => Pin { year, waits_from: year })
  plan = plan_of(museum_of([house(1, [Part { ..roof(11, 35), pins }])]))
  expect pin_years(after(plan, as_planned(plan)), 11) == [other_year]
  expect pin_years(after(plan, Outcome {}), 11)
    == if other_year == 2028 { [2028] } else { [2028, 2030] }
  expect lost(plan, Outcome {}).is_empty()
}

test "a pin that had no job in the closed year doesn't move, and an unpinned job gets none" {
  plan = plan_of(museum_of([house(1, [roof(11, 35), endless_logs(12, 2027)])]))
  later = after(plan, Outcome {})
  expect pin_years(later, 11).is_empty() and pin_years(later, 12).is_empty()
}

test "a pin that moves can't push out one that was already in that year" {
  buildings = [house(1, [pinned(logs(11, 90), 2027)]), house(2, [pinned(logs(21, 90), 2028)])]
  plan = plan_of(museum_of(buildings, money: 210_000))
  expect lost(plan, Outcome {}) == [Job { part: 11, year: 2028 }]
}

test "money that's held for a later pin may be spent, and the pin is named if that loses it" {
  plan = plan_of(held_for_logs())
  var outcome = as_planned(plan)
  expect outcome.payments.get(90) == 40_000
  outcome.payments[90] = 140_000
  expect lost(plan, outcome).is_empty() and after(plan, outcome).seasons[1].granted() == 110_000
  (outcome.repairs[11], outcome.payments[90]) = (150_000, 140_001)
  expect lost(plan, outcome) == [Job { part: 12, year: 2029 }]
}

// A third of the jobs are dropped, a few are added, and the sums are anything at all.
fn random_outcome(plan: Plan, edit dice: random.Rng) -> Outcome {
  var outcome = Outcome { carries_difference: dice.below(2) == 0 }
  for entry in plan.seasons[0].entries {
    outcome.scaffolds[entry.building.id] = dice.below(50_000)
    for part in entry.building.parts {
      chance = if entry.repairs.has(part.id) { 4 } else { 1 }
      if dice.below(6) < chance { outcome.repairs[part.id] = dice.below(200_000) }
    }
  }

  for grant in plan.museum.grants {
    outcome.payments[grant.id] = dice.below(3) * dice.below(100_000)
  }

  outcome
}

// The auditor starts from the first survey, and knows only what was entered for each year.
test "however the years go, the survey, money, grants and pins are the auditor's" (seed: u32) {
  first = each(random_museum(seed), crowded_museum(seed))
  var dice = random.new(seed), plan = plan_of(first), done = List<Job>()
  var left = first.grants.map(grant => Int(grant.amount))
  var budgets = first.budgets + List.filled(7, first.budgets[14])
  for year in 2027..2034 {
    var outcome = random_outcome(plan, edit dice), unspent = Int(budgets[year - 2027].money)
    for building in first.buildings {
      costs = building.parts.filter_map(part => outcome.repairs.get(part.id).map(it => Int(it)))
      var unpaid = costs.sum() + (outcome.scaffolds.get(building.id) else 0)
      for i, grant in first.grants {
        if costs.is_empty() or grant.building != building.id { continue }
        if year < grant.from or year > grant.until { continue }
        most = min(left[i], unpaid)
        if (outcome.payments.get(grant.id) else 0) > most {
          expect next_year(plan, outcome) is none
          outcome.payments[grant.id] = most
        }

        amount = outcome.payments.get(grant.id) else 0
        (left[i], unpaid) = (left[i] - amount, unpaid - amount)
      }

      if not costs.is_empty() { unspent -= unpaid }
    }

    carried = if outcome.carries_difference { max(unspent, -budgets[year - 2026].money) } else { 0 }
    budgets[year - 2026].money = Kroner(budgets[year - 2026].money + carried)

    saved = json.encode(next_year(plan, outcome) else panic("the auditor allows that"))
    next = document.parse(saved) else panic("it can't read what it saved")
    later = planner.propose(next.museum, next.previous).plan
    done.append(outcome.repairs.keys().map(part => Job { part, year }))
    expect conditions(later)
      == first.buildings.flat_map(it => audit.accounts(it, done)[year - 2026].conditions)
    expect first.grants.map(grant => next.museum.record.left_of(grant)) == left
    expect next.museum.record.years[..year - 2027] == plan.museum.record.years
    expect next.museum.budgets == budgets[year - 2026..year - 2011]
    expect next.museum.record.years[year - 2027].carried == carried

    // Each pinned job is done, or is still in the plan, or is named.
    pins = plan.museum.buildings.flat_map(audit.pinned_jobs)
    to_come = pins
      .filter(job => plan.jobs().has(job) and not done.has(job))
      .map(job => if job.year == year { Job { ..job, year: year + 1 } } else { job })
    expect Set.of(lost_pins(plan, outcome, next))
      == Set.of(to_come.filter(job => not later.jobs().has(job)))

    // The form relies on this, to find those pins without the costs if nothing is to be carried.
    uncarried = Outcome { ..outcome, carries_difference: false }
    uncosted = Outcome {
      ..uncarried,
      repairs: Map.of(outcome.repairs.keys(), id => (id, Price(record.dearest))),
    }

    expect after(plan, uncosted).seasons == after(plan, uncarried).seasons
    expect lost(plan, uncosted) == lost(plan, uncarried)

    plan = later
  }
}
