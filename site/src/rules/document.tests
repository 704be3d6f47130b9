import ./closing { Outcome }
import ./fixtures { grant_for, hamlet, house, museum_of, pinned, roof, the_house }
import ./moving_on { next_year }
import ./museum { Part, Pin }
import ./planner
import ./sample

pub fn reads_back(museum: Museum) -> Bool {
  document = Document { museum, previous: [Job { part: 11, year: 2030 }] }
  parse(json.encode(document)) == document
}

expect reads_back(hamlet()) and reads_back(sample.museum())

// Whether the museum's file is still read once it's been changed by hand.
fn is_read(museum: Museum, found: Str, put: Str) -> Bool {
  text = json.encode(Document { museum })
  if not text.contains(found) { panic("the file has no {found}") }
  parse(text.replace(found, put)) is not none
}

test "nothing can take the id of a building, a part or a grant" {
  id = each(1, 2, 11, 12, 21, 90, 91)
  grants = [grant_for(3, 1, 2027, 2027, id: 90), grant_for(3, 1, 2027, 2027, id: 91)]
  buildings = [house(1, [roof(11, 50), roof(12, 50)]), house(2, [roof(21, 50)]), house(3, [])]
  museum = museum_of(buildings, grants: grants)
  for other in [1, 2, 3, 11, 12, 21, 90, 91, 500] {
    expect is_read(museum, "\"id\":{id},", "\"id\":{other},") == (other == id or other == 500)
  }
}

test "a grant has to name a building that's there" {
  expect is_read(hamlet(), `"building":3`, `"building":4`)
  expect not is_read(hamlet(), `"building":3`, each(`"building":5`, `"building":31`))
}

test "a pin has to be in one of the plan's years" {
  museum = museum_of([house(1, [pinned(roof(11, 50), 2030)])])
  for year in [2026, 2027, 2041, 2042] {
    expect is_read(museum, `"year":2030`, "\"year\":{year}") == (year is 2027 | 2041)
  }
}

test "a grant can't end before it begins" {
  expect is_read(hamlet(), `"from":2030,"until":2031`, `"from":2031,"until":2031`)
  expect not is_read(hamlet(), `"from":2030,"until":2031`, `"from":2031,"until":2028`)
  expect not is_read(hamlet(), `"from":2030,"until":2031`, `"from":2031,"until":2030`)
}

test "a part can't be pinned twice in a year" {
  pins: List<Pin> = [2030, 2031, 2032].map(year => Pin { year, waits_from: year - 3 })
  museum = museum_of([house(1, [Part { ..roof(11, 50), pins }, pinned(roof(12, 50), 2033)])])
  expect is_read(museum, `"year":2032`, `"year":2033`)
  expect not is_read(museum, `"year":2032`, each(`"year":2030`, `"year":2031`))
}

test "all of a plan's years have four digits" {
  for year in [999, 1000, 9985, 9986, 9999] {
    expect is_read(hamlet(), `"first_year":2027`, "\"first_year\":{year}") == (year is 1000 | 9985)
  }
}

test "a number that's out of range is refused" {
  text = json.encode(Document { museum: hamlet() })
  expect parse(text.replace(`"condition":40`, `"condition":140`)) is none
  expect parse(text.replace(`"budgets":[`, `"budgets":[{"money":1,"weeks":1},`)) is none
}

// The page wrote this before a difference could be carried. The house's roof was unticked in 2027.
fn file_from_before_carrying() -> Text {
  budgets = List.filled(15, Text(`{"money":100000,"weeks":50}`)).join(",")
  `{"museum":{"name":"Test museum","first_year":2028,"budgets":[`
    + budgets
    + `],"min_open":0,`
    + `"buildings":[{"id":1,"name":"House 1","shape":"farmhouse","scaffold_cost":10000,`
    + `"scaffold_weeks":1,"parts":[{"id":11,"name":"Roof","trade":"turf","condition":32,"decay":3,`
    + `"cost":100000,"weeks":4,"pins":[]},{"id":12,"name":"Logs","trade":"timber","condition":86,`
    + `"decay":1,"cost":200000,"weeks":6,"pins":[]}]}],"grants":[{"id":90,"name":"Fund 90",`
    + `"building":1,"amount":300000,"from":2027,"until":2030}],"record":{"years":[{"year":2027,`
    + `"budget":100000,"visits":[{"building":1,"name":"House 1","repairs":[{"part":11,`
    + `"name":"Roof","condition":35,"cost":{"planned":170000}}],"scaffold":{"planned":10000}}],`
    + `"grants":[]}]}},"previous":[]}`
}

test "an older file has its budgets and its plan, and is what closing without carrying gives" {
  older = parse(file_from_before_carrying()) else panic("it can't read an older file")
  expect older.museum.budgets == the_house().budgets and older.museum.record.years[0].carried == 0
  expect planner.propose(older.museum, older.previous).plan.jobs() == [Job { part: 11, year: 2028 }]
  expect next_year(planner.propose(the_house()).plan, Outcome {}) == older
}
