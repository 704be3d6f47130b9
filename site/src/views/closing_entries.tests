import ../rules/fixtures { as_planned }
import ../rules/moving_on
import ../rules/planner
import ../rules/random_museums { crowded_museum, random_museum }

test "a form that's left as it is closes the year as planned" (seed: u32) {
  plan = planner.propose(each(random_museum(seed), crowded_museum(seed))).plan
  outcome = Entries.as_planned(plan).outcome(plan) else panic("every field can be read")
  expected = moving_on.next_year(plan, as_planned(plan)) else panic("a plan keeps the rules")
  expect moving_on.next_year(plan, outcome) == expected
}
