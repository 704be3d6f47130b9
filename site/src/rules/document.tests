import ./fixtures { grant_for, hamlet, house, museum_of, pinned, roof }
import ./planner
import ./sample

fn reads_back(museum: Museum) -> Bool {
  document = Document { museum, previous: [Job { part: 11, year: 2030 }] }
  parse(json.encode(document)) == document
}

expect reads_back(hamlet()) and reads_back(sample.museum())

test "two parts can't share an id" {
  var museum = hamlet()
  museum.buildings[1].parts[0].id = 11
  expect not reads_back(museum)
}

test "a grant has to name a building that's there" {
  var museum = hamlet()
  museum.grants[0].building = 5
  expect not reads_back(museum)
}

test "a pin has to be in one of the plan's years" {
  expect reads_back(museum_of([house(1, [pinned(roof(11, 50), 2041)])]))
  expect not reads_back(museum_of([house(1, [pinned(roof(11, 50), 2042)])]))
}

test "a number that's out of range is refused" {
  text = json.encode(Document { museum: hamlet() })
  expect parse(text.replace(`"condition":40`, `"condition":140`)) is none
  expect parse(text.replace(`"budgets":[`, `"budgets":[{"money":1,"weeks":1},`)) is none
}

test "a year on, what was spent of a grant is gone, and the budgets keep their years" {
  var museum = museum_of([house(1, [pinned(roof(11, 70), 2027), pinned(roof(12, 100), 2035)])])
  museum.grants = [
    grant_for(1, 10_000, 2027, 2027, id: 90),
    grant_for(1, 500_000, 2027, 2028, id: 91),
  ]
  museum.budgets[1].money = 1
  museum.budgets[14].money = 2
  later = next_year(planner.propose(museum).plan).museum
  expect later.grants == [grant_for(1, 400_000, 2027, 2028, id: 91)]
  expect [0, 1, 13, 14].map(i => Int(later.budgets[i].money)) == [1, 1_000_000, 2, 2]
  expect later.buildings[0].parts.map(part => Int(part.pins.size)) == [0, 1]
}
