import ./fixtures { grant_for, hamlet, house, museum_of, pinned, roof }
import ./planner
import ./sample

fn reads_back(museum: Museum) -> Bool {
  document = Document { museum, previous: [Job { part: 11, year: 2030 }] }
  parse(json.encode(document)) == document
}

expect reads_back(hamlet()) and reads_back(sample.museum())

// Whether the museum's file is still read once it's been changed by hand.
fn is_read(museum: Museum, found: Str, put: Str) -> Bool {
  text = json.encode(Document { museum })
  if not text.contains(found) { panic("the file has no {found}") }
  parse(text.replace(found, put)) is not none
}

test "nothing can take the id of a building, a part or a grant" {
  id = each(1, 2, 11, 12, 21, 90, 91)
  grants = [grant_for(3, 1, 2027, 2027, id: 90), grant_for(3, 1, 2027, 2027, id: 91)]
  buildings = [house(1, [roof(11, 50), roof(12, 50)]), house(2, [roof(21, 50)]), house(3, [])]
  museum = museum_of(buildings, grants: grants)
  for other in [1, 2, 3, 11, 12, 21, 90, 91, 500] {
    expect is_read(museum, "\"id\":{id},", "\"id\":{other},") == (other == id or other == 500)
  }
}

test "a grant has to name a building that's there" {
  expect is_read(hamlet(), `"building":3`, `"building":4`)
  expect not is_read(hamlet(), `"building":3`, each(`"building":5`, `"building":31`))
}

test "a pin has to be in one of the plan's years" {
  museum = museum_of([house(1, [pinned(roof(11, 50), 2030)])])
  for year in [2026, 2027, 2041, 2042] {
    expect is_read(museum, `"year":2030`, "\"year\":{year}") == (year is 2027 | 2041)
  }
}

test "a number that's out of range is refused" {
  text = json.encode(Document { museum: hamlet() })
  expect parse(text.replace(`"condition":40`, `"condition":140`)) is none
  expect parse(text.replace(`"budgets":[`, `"budgets":[{"money":1,"weeks":1},`)) is none
}

test "a year on, what was spent of a grant is gone, and the budgets keep their years" {
  parts = [pinned(roof(11, 70), 2027), pinned(roof(12, 100), 2035)]
  grants = [grant_for(1, 10_000, 2027, 2027, id: 90), grant_for(1, 500_000, 2027, 2028, id: 91)]
  var museum = museum_of([house(1, parts)], grants: grants)
  museum.budgets[1].money = 1
  museum.budgets[14].money = 2
  later = next_year(planner.propose(museum).plan).museum
  expect later.grants == [grant_for(1, 400_000, 2027, 2028, id: 91)]
  expect [0, 1, 13, 14].map(i => Int(later.budgets[i].money)) == [1, 1_000_000, 2, 2]
  expect later.buildings[0].parts.map(part => Int(part.pins.size)) == [0, 1]
}
