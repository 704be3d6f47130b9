import ./fixtures { house, museum_of, pinned, roof, tar }
import ./planner

test "jobs that move together aren't charged for scaffolds, and only the first tarring is listed" {
  before = planner.propose(museum_of([house(1, [tar(12, 60), roof(11, 55)])])).plan
  after = planner.propose(museum_of([
    house(1, [pinned(tar(12, 60), 2028), pinned(roof(11, 55), 2028)]),
  ])).plan
  listed = between(before.jobs(), after).map(move => (move.part_id, move.damage else 0))
  expect listed == [(11, 6_000), (12, 1_600)]
}
