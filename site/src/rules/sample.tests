import ./critical
import ./planner
import ./spreadsheet
import ./totals

test "the sample has sixty buildings, each with a name of its own" {
  expect Set.of(museum().buildings.map(building => building.name)).size == 60
}

test "the sample's plan keeps its pin, and saves most of what neglect would lose" {
  proposal = planner.propose(museum())
  expect proposal.missed_pins.is_empty()
  expect critical.warnings(proposal.plan).size * 10
    < critical.warnings(planner.neglect(museum())).size
}

test "replanning with nothing changed moves nothing" {
  jobs = planner.propose(museum()).plan.jobs()
  expect Set.of(planner.propose(museum(), jobs).plan.jobs()) == Set.of(jobs)
}

test "the church's pinned timber is paid in full before its tarring gets anything" {
  plan = planner.propose(museum()).plan
  rows = spreadsheet.of(plan).replace("\"", "").lines()
  expect rows.filter(row => row.starts_with("2030,Granheim stave church")) == [
    "2030,Granheim stave church,Tarred shingles,31,333600,0,99000,5,no",
    "2030,Granheim stave church,Tarred walls,57,124300,0,0,3,no",
    "2030,Granheim stave church,Staves and sills,47,1521000,180000,1701000,19,yes",
  ]
  expect totals.of(plan).bills == 29_600_890 and totals.of(plan).granted == 2_348_550
}
