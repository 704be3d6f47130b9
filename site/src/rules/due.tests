// When a part falls due, and that the planner leaves none overdue.
import ./audit
import ./fixtures { grant_for, house, logs, museum_of, pinned, roof, tar, with_free_scaffolds }
import ./museum { Condition, Museum, Part }
import ./planner
import ./proposed { first_year, work }
import ./random_museums { crowded_museum, random_museum, worn_museum }
import ./totals

fn under_a_pinned_leak(condition: Condition) -> Museum {
  museum_of([house(1, [pinned(roof(11, 5), 2030), logs(12, condition)])])
}

test "logs under a roof that waits for its pin are repaired before the rot takes them below 55" {
  expect work(under_a_pinned_leak(57)) == [(12, 2027, 278_000), (11, 2030, 240_000)]
  expect totals.of(planner.propose(under_a_pinned_leak(57)).plan).bills == 538_000
  expect work(under_a_pinned_leak(64))[0] == (12, 2027, 236_000)
  expect work(under_a_pinned_leak(65))[0] == (12, 2028, 290_000)
}

test "logs under a roof that no year can pay for are repaired each time that they fall due" {
  museum =
    museum_of([house(1, [Part { ..roof(11, 5), cost: 900_000 }, logs(12, 57)])], money: 500_000)
  expect work(museum).map(job => (job.0, job.1)) == [(12, 2027), (12, 2031), (12, 2035), (12, 2039)]
}

test "logs under a roof that loses its turn are repaired in the room that's left" {
  // Either roof takes 6 of the 8 weeks, and the other one has more timber to save.
  long_roof = Part { ..roof(11, 5), weeks: 5 }
  buildings = [
    house(1, [long_roof, Part { ..logs(12, 64), weeks: 1 }]),
    house(2, [Part { ..long_roof, id: 21 }, Part { ..logs(22, 70), cost: 900_000 }]),
  ]
  expect first_year(museum_of(buildings, weeks: 8)) == [12, 21]
}

test "a leak that's mended that summer doesn't make the logs due" {
  museum = museum_of([house(1, [roof(11, 5), logs(12, 64)])])
  expect work(museum).map(job => (job.0, job.1)) == [(11, 2027), (12, 2036)]
}

test "a leak that's mended with the money that mending another sets free doesn't make logs due" {
  // While either leaks, the grant holds back more for the pinned logs than the roof can spare.
  parts = [
    Part { ..roof(11, 5), cost: 120_000 },
    Part { ..tar(12, 16), decay: 0 },
    pinned(logs(13, 62), 2035),
    Part { ..logs(14, 58), cost: 25_000 },
  ]
  grants = [grant_for(1, 500_000, 2027, 2038)]
  museum = museum_of([house(1, parts)], money: 130_000, grants: grants)
  expect first_year(with_free_scaffolds(museum)) == [11, 12]
}

fn expect_nothing_overdue(museum: Museum) {
  plan = planner.propose(museum).plan
  overdue = audit.undone(plan)
    .filter(it => audit.is_due(it.job, museum.buildings[it.position], plan.jobs()))
  expect overdue == []
}

test "no part is left to be below 55 next spring while there's room to repair it" (seed: u32) {
  expect_nothing_overdue(each(random_museum(seed), crowded_museum(seed), worn_museum(seed)))
}
