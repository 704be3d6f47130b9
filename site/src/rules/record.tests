import json
import ./document { Document }
import ./fixtures { grant_for, house, museum_of, roof }
import ./museum { Misfit, Museum }
import ./planner

fn cost(planned: Price?, real: Price?) -> Cost { Cost { planned, real } }

fn fund() -> Grant { grant_for(1, 300_000, 2024, 2030) }

// House 1's roof, for 180,000 with its scaffold.
fn roofing(year: Year, grant: Grant, amount: Kroner) -> ClosedYear {
  repair = Repair { part: 11, name: "Roof", condition: 35, cost: cost(170_000, 170_000) }
  visit = Visit { building: 1, name: "House 1", repairs: [repair], scaffold: cost(10_000, 10_000) }
  paid = GrantYear { grant, building: "House 1", paid: amount, lapsed: 0 }
  ClosedYear { year, budget: 100_000, visits: [visit], grants: [paid] }
}

// The fund has paid 250,000.
fn two_years() -> List<ClosedYear> {
  [roofing(2025, fund(), 180_000), roofing(2026, fund(), 70_000)]
}

// Opens a file for 2027 that has this record.
fn opened(years: List<ClosedYear>, grants: [Grant] = [fund()]) -> Museum? {
  museum = museum_of([house(1, [roof(11, 35)]), house(2, [])], grants: grants)
  text = json.encode(Document { museum })
  if not text.contains(`"years":[]`) { panic("the file has no record") }
  document.parse(text.replace(`"years":[]`, "\"years\":{json.encode(years)}"))?.museum
}

fn with_history() -> Museum { opened(two_years()) else panic("that's a sound record") }

test "a file with no record opens with an empty one" {
  museum = museum_of([house(1, [roof(11, 35)])], grants: [fund()])
  text = json.encode(Document { museum }).replace(`,"record":{"years":[]}`, "")
  expect not text.contains("record") and document.parse(text)?.museum == museum
}

test "a plan uses only what the closed years have left of a grant" {
  plan = planner.propose(with_history()).plan
  expect plan.seasons[0].granted() == 50_000 and plan.left_of(fund()) == 0
}

test "a grant that has paid keeps that sum, its building and those years" {
  var museum = with_history()
  expect museum.put_grant(Grant { ..fund(), amount: 249_999 }) fails Misfit.has_paid_more
  expect museum.put_grant(Grant { ..fund(), building: 2 }) fails Misfit.has_paid_elsewhere
  expect museum.put_grant(Grant { ..fund(), from: 2026 }) fails Misfit.has_paid_in_other_years
  expect museum.put_grant(Grant { ..fund(), until: 2025 }) fails Misfit.has_paid_in_other_years
  expect museum == with_history()

  museum.put_grant(Grant { ..fund(), name: "County", amount: 250_000, from: 2025, until: 2026 })
  museum.put_grant(grant_for(2, 0, 2030, 2030, id: 91))
  museum.remove_building(1)
  expect museum.record.years == two_years()
}

test "the closed years have to run up to the plan's first" {
  (first, second) = (each(2024..=2027), each(2024..=2027))
  years: List<ClosedYear> = [roofing(first, fund(), 1), roofing(second, fund(), 1)]
  expect (opened(years) is not none) == ((first, second) == (2025, 2026))
}

test "a file's grant has to agree with what it paid" {
  expect opened(two_years(), [Grant { ..fund(), amount: 250_000 }]) is not none
  grant = each(
    Grant { ..fund(), amount: 249_999 },
    Grant { ..fund(), building: 2 },
    Grant { ..fund(), from: 2026 },
  )
  expect opened(two_years(), [grant]) is none
}

type Slip =
  | over_the_bill
  | over_the_grant
  | paid_without_work
  | paid_another_building
  | paid_outside_its_years
  | paid_twice
  | job_twice
  | job_on_two_buildings
  | building_twice
  | no_jobs
  | job_neither_planned_nor_done
  | no_scaffold
  | no_planned_scaffold
  | scaffold_without_work

test "a year that doesn't add up is refused, even once its grant is gone" {
  expect opened(two_years(), []) is not none
  var years = two_years()
  edit year = years[1]
  visit = copy year.visits[0]
  other_job = Repair { ..visit.repairs[0], part: 12 }
  match each(Slip.all) {
    :over_the_bill => year.visits[0].repairs[0].cost.real = 59_999
    :over_the_grant => year.grants[0].paid = 120_001
    :paid_without_work => year.visits = []
    :paid_another_building => (year.visits[0].building, year.grants[0].grant.building) = (2, 2)
    :paid_outside_its_years => year.grants[0].grant.from = 2027
    :paid_twice => year.grants.push(GrantYear { ..year.grants[0], paid: 1 })
    :job_twice => year.visits[0].repairs.push(visit.repairs[0])
    :job_on_two_buildings => year.visits.push(Visit { ..visit, building: 2 })
    :building_twice => year.visits.push(Visit { ..visit, repairs: [other_job] })
    :no_jobs =>
      year.visits.push(Visit { ..visit, building: 2, repairs: [], scaffold: cost(none, none) })
    :job_neither_planned_nor_done => {
      year.visits[0].repairs.push(Repair { ..other_job, cost: cost(none, none) })
    }
    :no_scaffold => year.visits[0].scaffold.real = none
    :no_planned_scaffold => year.visits[0].scaffold.planned = none
    :scaffold_without_work => (year.visits[0].repairs[0].cost.real, year.grants) = (none, [])
  }

  expect opened(years, []) is none
}

test "a year can't have carried more than its difference, or the wrong way" {
  // 2025 is 100,000 under its money, and 2026 is 10,000 over.
  (at, least, most) = each((0, 0, 100_000), (1, -10_000, 0))
  for carried in [least - 1, least, least + 1, most - 1, most, most + 1] {
    var years = two_years()
    years[at].carried = Carried(carried)
    expect (opened(years) is not none) == (least <= carried <= most)
  }
}

fn with_lapse(until: Year, amount: Kroner) -> List<ClosedYear> {
  var years = two_years()
  (years[1].grants[0].grant.until, years[1].grants[0].lapsed) = (until, amount)
  years
}

test "a grant lapses at its end, with just what was left, and can't come back" {
  var museum = opened(with_lapse(2026, 50_000), []) else panic("that's a sound record")
  expect museum.put_grant(fund()) fails Misfit.id_taken
  expect opened(with_lapse(2026, 50_000), [fund()]) is none
  expect opened(with_lapse(2026, each(0, 49_999, 50_001)), []) is none
  expect opened(with_lapse(each(2025, 2027), 50_000), []) is none
}
