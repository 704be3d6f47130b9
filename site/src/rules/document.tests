import ./audit
import ./fixtures { as_planned, grant_for, hamlet, house, museum_of, pinned, roof, the_house }
import ./museum { Pin }
import ./planner
import ./random_museums { crowded_museum, random_museum }
import ./sample
import ./shares

fn reads_back(museum: Museum) -> Bool {
  document = Document { museum, previous: [Job { part: 11, year: 2030 }] }
  parse(json.encode(document)) == document
}

expect reads_back(hamlet()) and reads_back(sample.museum())

// Whether the museum's file is still read once it's been changed by hand.
fn is_read(museum: Museum, found: Str, put: Str) -> Bool {
  text = json.encode(Document { museum })
  if not text.contains(found) { panic("the file has no {found}") }
  parse(text.replace(found, put)) is not none
}

test "nothing can take the id of a building, a part or a grant" {
  id = each(1, 2, 11, 12, 21, 90, 91)
  grants = [grant_for(3, 1, 2027, 2027, id: 90), grant_for(3, 1, 2027, 2027, id: 91)]
  buildings = [house(1, [roof(11, 50), roof(12, 50)]), house(2, [roof(21, 50)]), house(3, [])]
  museum = museum_of(buildings, grants: grants)
  for other in [1, 2, 3, 11, 12, 21, 90, 91, 500] {
    expect is_read(museum, "\"id\":{id},", "\"id\":{other},") == (other == id or other == 500)
  }
}

test "a grant has to name a building that's there" {
  expect is_read(hamlet(), `"building":3`, `"building":4`)
  expect not is_read(hamlet(), `"building":3`, each(`"building":5`, `"building":31`))
}

test "a pin has to be in one of the plan's years" {
  museum = museum_of([house(1, [pinned(roof(11, 50), 2030)])])
  for year in [2026, 2027, 2041, 2042] {
    expect is_read(museum, `"year":2030`, "\"year\":{year}") == (year is 2027 | 2041)
  }
}

test "a grant can't end before it begins" {
  expect is_read(hamlet(), `"from":2030,"until":2031`, `"from":2031,"until":2031`)
  expect not is_read(hamlet(), `"from":2030,"until":2031`, `"from":2031,"until":2028`)
  expect not is_read(hamlet(), `"from":2030,"until":2031`, `"from":2031,"until":2030`)
}

test "a part can't be pinned twice in a year" {
  pins: List<Pin> = [2030, 2031, 2032].map(year => Pin { year, waits_from: year - 3 })
  museum = museum_of([house(1, [Part { ..roof(11, 50), pins }, pinned(roof(12, 50), 2033)])])
  expect is_read(museum, `"year":2032`, `"year":2033`)
  expect not is_read(museum, `"year":2032`, each(`"year":2030`, `"year":2031`))
}

test "all of a plan's years have four digits" {
  for year in [999, 1000, 9985, 9986, 9999] {
    expect is_read(hamlet(), `"first_year":2027`, "\"first_year\":{year}") == (year is 1000 | 9985)
  }
}

test "a number that's out of range is refused" {
  text = json.encode(Document { museum: hamlet() })
  expect parse(text.replace(`"condition":40`, `"condition":140`)) is none
  expect parse(text.replace(`"budgets":[`, `"budgets":[{"money":1,"weeks":1},`)) is none
}

// The page wrote this before a difference could be carried. The house's roof was unticked in 2027.
fn file_from_before_carrying() -> Text {
  budgets = List.filled(15, Text(`{"money":100000,"weeks":50}`)).join(",")
  `{"museum":{"name":"Test museum","first_year":2028,"budgets":[`
    + budgets
    + `],"min_open":0,`
    + `"buildings":[{"id":1,"name":"House 1","shape":"farmhouse","scaffold_cost":10000,`
    + `"scaffold_weeks":1,"parts":[{"id":11,"name":"Roof","trade":"turf","condition":32,"decay":3,`
    + `"cost":100000,"weeks":4,"pins":[]},{"id":12,"name":"Logs","trade":"timber","condition":86,`
    + `"decay":1,"cost":200000,"weeks":6,"pins":[]}]}],"grants":[{"id":90,"name":"Fund 90",`
    + `"building":1,"amount":300000,"from":2027,"until":2030}],"record":{"years":[{"year":2027,`
    + `"budget":100000,"visits":[{"building":1,"name":"House 1","repairs":[{"part":11,`
    + `"name":"Roof","condition":35,"cost":{"planned":170000}}],"scaffold":{"planned":10000}}],`
    + `"grants":[]}]}},"previous":[]}`
}

test "an older file has its budgets and its plan, and is what closing without carrying gives" {
  older = parse(file_from_before_carrying()) else panic("it can't read an older file")
  expect older.museum.budgets == the_house().budgets and older.museum.record.years[0].carried == 0
  expect planner.propose(older.museum, older.previous).plan.jobs() == [Job { part: 11, year: 2028 }]
  expect next_year(planner.propose(the_house()).plan, Outcome {}) == older
}

fn a_year_on(museum: Museum) -> Museum {
  plan = planner.propose(museum).plan
  next_year(plan, as_planned(plan))?.museum else panic("it can't move on")
}

test "a museum moves on until its plan ends in 9999, and is then left as it is" {
  last = a_year_on(Museum("Museum", 9984, hamlet().budgets))
  expect last.last_year() == 9999 and reads_back(last)
  plan = planner.propose(last).plan
  expect next_year(plan, as_planned(plan)) is none
}

test "a year on, a grant has its amount and what was left, and the budgets keep their years" {
  parts = [pinned(roof(11, 70), 2027), pinned(roof(12, 100), 2035)]
  grants = [grant_for(1, 10_000, 2027, 2027, id: 90), grant_for(1, 500_000, 2027, 2028, id: 91)]
  var museum = museum_of([house(1, parts)], grants: grants)
  museum.budgets[1].money = 1
  museum.budgets[14].money = 2
  later = a_year_on(museum)
  expect later.grants == [grants[1]] and later.record.left_of(grants[1]) == 400_000
  expect [0, 1, 13, 14].map(i => Int(later.budgets[i].money)) == [1, 1_000_000, 2, 2]
  expect later.buildings[0].parts.map(part => Int(part.pins.size)) == [0, 1]
}

// The auditor starts from the first survey, and knows only which jobs were done. Each year's plan
// is made from the file that the year before it saved.
test "year after year, the survey is the auditor's, and each grant is spent once" (seed: u32) {
  first = each(random_museum(seed), crowded_museum(seed))
  var document = Document { museum: first }, done = List<Job>(), paid = Map<Int, Int>()
  for index in 0..15 {
    (museum, year) = (document.museum, 2027 + index)
    expect museum.first_year == year and museum.budgets[0] == first.budgets[index]
    expect museum.buildings.map(it => it.parts.map(part => Int(part.condition)))
      == first.buildings.map(it => audit.accounts(it, done)[index].conditions)
    expect museum.buildings.flat_map(audit.pinned_jobs)
      == first.buildings.flat_map(audit.pinned_jobs).filter(job => job.year >= year)

    // A grant that had lapsed before the first year stays until that year is done.
    running = first.grants.filter(grant => index == 0 or grant.until >= year)
    expect museum.grants == running
    expect first.grants.map(it => museum.record.left_of(it))
      == first.grants.map(it => it.amount - (paid.get(it.id) else 0))

    plan = planner.propose(museum, document.previous).plan
    done.append(plan.jobs().filter(job => job.year == year))
    for grant in first.grants {
      card = shares.jobs_paid_by(plan, grant.id)
      expect (paid.get(grant.id) else 0) + card.sum(it => it.amount) <= grant.amount
      paid.get_or_insert(grant.id, 0) += card.filter(it => it.job.year == year).sum(it => it.amount)
    }

    saved = json.encode(next_year(plan, as_planned(plan)) else panic("it can't move on"))
    document = parse(saved) else panic("it can't read what it saved")
    expect document.previous == plan.jobs().filter(job => job.year != year)
  }
}

// A year on as it was before there was a record, when each grant just lost what it had paid.
fn without_a_record(plan: Plan) -> Museum {
  (before, done) = (plan.museum, plan.seasons[0])
  budgets = before.budgets[1..] + [before.budgets[14]]
  var later = Museum(before.name, done.year + 1, budgets, before.min_open)
  for entry in plan.seasons[1].entries {
    var building = copy entry.building
    for edit part in building.parts { part.pins.retain(pin => pin.year > done.year) }
    later.put_building(building)
  }

  for grant in before.grants {
    if grant.until <= done.year { continue }
    later.put_grant(Grant { ..grant, amount: grant.amount - done.paid_by(grant.id) })
  }

  later
}

test "a year that goes as planned gives the plan that it did without a record" (seed: u32) {
  var plan = planner.propose(each(random_museum(seed), crowded_museum(seed))).plan
  var plain = copy plan
  for year in 2027..2031 {
    next = next_year(plan, as_planned(plan)) else panic("it can't move on")
    found = planner.propose(next.museum, next.previous)
    expected = planner.propose(without_a_record(plain), plain.jobs().filter(it => it.year > year))
    expect found.plan.seasons == expected.plan.seasons and found.missed_pins == expected.missed_pins
    (plan, plain) = (found.plan, expected.plan)
  }
}
