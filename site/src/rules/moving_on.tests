import json
import ./audit
import ./document { parse, reads_back }
import ./fixtures { as_planned, grant_for, hamlet, house, museum_of, pinned, roof }
import ./plan { Job }
import ./planner
import ./random_museums { crowded_museum, random_museum }
import ./shares

fn a_year_on(museum: Museum) -> Museum {
  plan = planner.propose(museum).plan
  next_year(plan, as_planned(plan))?.museum else panic("it can't move on")
}

test "a museum moves on until its plan ends in 9999, and is then left as it is" {
  last = a_year_on(Museum("Museum", 9984, hamlet().budgets))
  expect last.last_year() == 9999 and reads_back(last)
  plan = planner.propose(last).plan
  expect next_year(plan, as_planned(plan)) is none
}

test "a year on, a grant has its amount and what was left, and the budgets keep their years" {
  parts = [pinned(roof(11, 70), 2027), pinned(roof(12, 100), 2035)]
  grants = [grant_for(1, 10_000, 2027, 2027, id: 90), grant_for(1, 500_000, 2027, 2028, id: 91)]
  var museum = museum_of([house(1, parts)], grants: grants)
  museum.budgets[1].money = 1
  museum.budgets[14].money = 2
  later = a_year_on(museum)
  expect later.grants == [grants[1]] and later.record.left_of(grants[1]) == 400_000
  expect [0, 1, 13, 14].map(i => Int(later.budgets[i].money)) == [1, 1_000_000, 2, 2]
  expect later.buildings[0].parts.map(part => Int(part.pins.size)) == [0, 1]
}

// The auditor starts from the first survey, and knows only which jobs were done. Each year's plan
// is made from the file that the year before it saved.
test "year after year, the survey is the auditor's, and each grant is spent once" (seed: u32) {
  first = each(random_museum(seed), crowded_museum(seed))
  var current = Document { museum: first }, done = List<Job>(), paid = Map<Int, Int>()
  for index in 0..15 {
    (museum, year) = (current.museum, 2027 + index)
    expect museum.first_year == year and museum.budgets[0] == first.budgets[index]
    expect museum.buildings.map(it => it.parts.map(part => Int(part.condition)))
      == first.buildings.map(it => audit.accounts(it, done)[index].conditions)
    expect museum.buildings.flat_map(audit.pinned_jobs)
      == first.buildings.flat_map(audit.pinned_jobs).filter(job => job.year >= year)

    // A grant that had lapsed before the first year stays until that year is done.
    running = first.grants.filter(grant => index == 0 or grant.until >= year)
    expect museum.grants == running
    expect first.grants.map(it => museum.record.left_of(it))
      == first.grants.map(it => it.amount - (paid.get(it.id) else 0))

    plan = planner.propose(museum, current.previous).plan
    done.append(plan.jobs().filter(job => job.year == year))
    for grant in first.grants {
      card = shares.jobs_paid_by(plan, grant.id)
      expect (paid.get(grant.id) else 0) + card.sum(it => it.amount) <= grant.amount
      paid.get_or_insert(grant.id, 0) += card.filter(it => it.job.year == year).sum(it => it.amount)
    }

    saved = json.encode(next_year(plan, as_planned(plan)) else panic("it can't move on"))
    current = parse(saved) else panic("it can't read what it saved")
    expect current.previous == plan.jobs().filter(job => job.year != year)
  }
}

// A year on as it was before there was a record, when each grant just lost what it had paid.
fn without_a_record(plan: Plan) -> Museum {
  (before, done) = (plan.museum, plan.seasons[0])
  budgets = before.budgets[1..] + [before.budgets[14]]
  var later = Museum(before.name, done.year + 1, budgets, before.min_open)
  for entry in plan.seasons[1].entries {
    var building = copy entry.building
    for edit part in building.parts { part.pins.retain(pin => pin.year > done.year) }
    later.put_building(building)
  }

  for grant in before.grants {
    if grant.until <= done.year { continue }
    later.put_grant(Grant { ..grant, amount: grant.amount - done.paid_by(grant.id) })
  }

  later
}

test "a year that goes as planned gives the plan that it did without a record" (seed: u32) {
  var plan = planner.propose(each(random_museum(seed), crowded_museum(seed))).plan
  var plain = copy plan
  for year in 2027..2031 {
    next = next_year(plan, as_planned(plan)) else panic("it can't move on")
    found = planner.propose(next.museum, next.previous)
    expected = planner.propose(without_a_record(plain), plain.jobs().filter(it => it.year > year))
    expect found.plan.seasons == expected.plan.seasons and found.missed_pins == expected.missed_pins
    (plan, plain) = (found.plan, expected.plan)
  }
}
