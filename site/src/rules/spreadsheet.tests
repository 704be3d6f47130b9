import ./audit
import ./closing { Outcome }
import ./fixtures { grant_for, house, museum_of, roof }
import ./moving_on
import ./museum { Building, Grant, Part }
import ./plan { Job }
import ./planner
import ./random_museums { crowded_museum }
import ./shares

fn rows_of(plan: Plan) -> List<List<Text>> { csv.rows(of(plan), ',') }

fn figure(row: [Text], column: Int) -> Int { row[column].to_int() else panic("that's no number") }

test "the plan's CSV has the auditor's jobs, bills and weeks, and the cards' sums" (seed: u32) {
  var museum = crowded_museum(seed)
  for building in copy museum.buildings {
    parts = building.parts.map(part => Part { ..part, name: "Part {part.id}" })
    museum.put_building(Building { ..building, name: "House {building.id}", parts })
  }

  plan = planner.propose(museum).plan
  (jobs, rows) = (plan.jobs(), rows_of(plan))
  cards = museum.grants.flat_map(grant => shares.jobs_paid_by(plan, grant.id))
  expect rows.size == 1 + jobs.size
  for building in museum.buildings {
    for index, account in audit.accounts(building, jobs) {
      year = 2027 + index
      visit = rows.filter(row => row[0] == "{year}" and row[1] == building.name)
      expect visit.sum(row => figure(row, 4) + figure(row, 5)) == account.bill
      expect visit.sum(row => figure(row, 7)) == account.weeks
      for i, part in building.parts {
        job = Job { part: part.id, year }
        if not jobs.has(job) { continue }
        row = visit.first_where(it => it[2] == part.name) else panic("{part.name} has no row")
        expect figure(row, 3) == account.conditions[i]
        expect figure(row, 4) == audit.price(part, account.conditions[i])
        expect figure(row, 6) == cards.filter(it => it.job == job).sum(it => it.amount)
        expect row[8] == if audit.pinned_jobs(building).has(job) { "yes" } else { "no" }
      }
    }
  }
}

test "a name can't shift the columns, or run as a formula" {
  building = Building { ..house(1, [Part { ..roof(11, 55), name: "=1+1" }]), name: `Åsen, "øvre"` }
  expect rows_of(planner.propose(museum_of([building])).plan) == [
    [
      "Year", "Building", "Part", "Condition", "Repair", "Scaffolding", "From grants", "Weeks",
      "Pinned",
    ],
    ["2027", `Åsen, "øvre"`, "'=1+1", "55", "130000", "10000", "0", "5", "no"],
  ]
}

test "the record's file has each figure under its heading, and its names are as safe" {
  building = Building { ..house(1, [Part { ..roof(11, 90), name: "=1+1" }]), name: `Åsen, "øvre"` }
  grant = Grant { ..grant_for(1, 50_000, 2027, 2027), name: "@fund" }
  plan = planner.propose(museum_of([building], grants: [grant])).plan
  var outcome = Outcome { carries_difference: true }
  (outcome.repairs[11], outcome.payments[90]) = (70_000, 30_000)
  next = moving_on.next_year(plan, outcome) else panic("that year can be closed")
  expect csv.rows(of_record(next.museum.record), ',').map(row => row.join("|")) == [
    "Year|Entry|Building|Name|Condition|Planned|Real|From grants|Lapsed|Own money|Budget|Note|Carried",
    `2027|Repair|Åsen, "øvre"|'=1+1|90||70000|||||Not planned|`,
    `2027|Scaffold|Åsen, "øvre"|Scaffold|||10000|||||Not planned|`,
    `2027|Grant|Åsen, "øvre"|'@fund||||30000|||||`,
    `2027|Lapse|Åsen, "øvre"|'@fund|||||20000||||`,
    "2027|Total||||0|80000|30000||50000|1000000||",
    "2027|Carried||||||||||Added to 2028|950000",
  ]
}
