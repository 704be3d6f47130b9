import ./fixtures { house, logs, museum_of, pinned, roof, tar }
import ./planner

// Each warning's part, its year and the year of its repair.
fn listed(plan: Plan) -> List<(Int, Int, Int?)> {
  warnings(plan)
    .map(it => (it.part_in(plan).id, plan.seasons[it.season].year, it.repair_year(plan)))
}

test "a neglected roof is listed once, and then the logs beneath it" {
  plan = planner.neglect(museum_of([house(1, [logs(12, 90), roof(11, 30)])]))
  expect listed(plan) == [(11, 2031, none), (12, 2036, none)]
}

test "a part that's critical already is listed, even if it's repaired at once" {
  plan = planner.propose(museum_of([house(1, [roof(11, 21)]), house(2, [roof(21, 20)])])).plan
  expect listed(plan) == [(21, 2027, 2027)]
}

test "a part that turns critical in the last year is listed" {
  plan = planner.neglect(museum_of([house(1, [roof(11, 62), roof(12, 63)])]))
  expect listed(plan) == [(11, 2041, none)]
}

test "a part that fails again after each repair is listed each time" {
  brittle = Part { ..tar(11, 50), decay: 80 }
  plan = planner.propose(museum_of([house(1, [pinned(brittle, 2040)])])).plan
  expect listed(plan) == [(11, 2028, 2040), (11, 2041, 2041)]
}
