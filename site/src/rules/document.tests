import ./fixtures { hamlet }
import ./sample

fn reads_back(museum: Museum) -> Bool {
  document = Document { museum, previous: [Job { part: 11, year: 2030 }] }
  parse(json.encode(document)) == document
}

expect reads_back(hamlet()) and reads_back(sample.museum())

test "two parts can't share an id" {
  var museum = hamlet()
  museum.buildings[1].parts[0].id = 11
  expect not reads_back(museum)
}

test "a grant has to name a building that's there" {
  var museum = hamlet()
  museum.grants[0].building = 5
  expect not reads_back(museum)
}

test "a number that's out of range is refused" {
  text = json.encode(Document { museum: hamlet() })
  expect parse(text.replace(`"condition":40`, `"condition":140`)) is none
  expect parse(text.replace(`"budgets":[`, `"budgets":[{"money":1,"weeks":1},`)) is none
}
