import ./critical
import ./planner

test "the sample has sixty buildings, each with a name of its own" {
  expect Set.of(museum().buildings.map(building => building.name)).size == 60
}

test "its plan keeps the pin, and saves most of what neglect would lose" {
  proposal = planner.propose(museum())
  expect proposal.missed_pins.is_empty()
  expect critical.warnings(proposal.plan).size * 10
    < critical.warnings(planner.neglect(museum())).size
}

test "replanning with nothing changed moves nothing" {
  jobs = planner.propose(museum()).plan.jobs()
  expect Set.of(planner.propose(museum(), jobs).plan.jobs()) == Set.of(jobs)
}
