import ./critical
import ./fixtures { grant_for, house, logs, museum_of, pinned, roof, tar }
import ./museum { Kroner, Museum }
import ./planner
import ./shares
import ./totals

// One house, in a museum that has no money of its own unless that's given.
fn plan_for(parts: [Part], grants: [Grant], money: Kroner = 0) -> Plan {
  planner.propose(Museum { ..museum_of([house(1, parts)], money: money), grants }).plan
}

// Each grant's jobs, as the part, the year and the sum.
fn cards(plan: Plan) -> List<List<(Int, Int, Int)>> {
  plan.museum.grants.map(grant => {
    shares.jobs_paid_by(plan, grant.id).map(it => (it.job.part, it.job.year, it.amount))
  })
}

fn leaking_house() -> List<Part> { [roof(11, 26), pinned(logs(12, 90), 2029)] }

test "two grants mend a leaking roof as soon as one of the same sum does" {
  halves = [grant_for(1, 210_000, 2027, 2030, id: 90), grant_for(1, 210_000, 2027, 2030, id: 91)]
  split = plan_for(leaking_house(), halves)
  expect cards(split) == [[(11, 2027, 198_000), (12, 2029, 12_000)], [(12, 2029, 198_000)]]
  expect totals.of(split).bills == 408_000 and critical.warnings(split).is_empty()

  whole = plan_for(leaking_house(), [grant_for(1, 420_000, 2027, 2030)])
  expect cards(whole) == [[(11, 2027, 198_000), (12, 2029, 210_000)]]
  expect totals.of(whole) == totals.of(split)
}

test "a grant that starts later frees the one that's running" {
  grants = [grant_for(1, 210_000, 2027, 2029, id: 90), grant_for(1, 210_000, 2029, 2030, id: 91)]
  expect cards(plan_for(leaking_house(), grants))
    == [[(11, 2027, 198_000), (12, 2029, 12_000)], [(12, 2029, 198_000)]]
}

test "a grant that starts after the pin frees nothing" {
  grants = [grant_for(1, 210_000, 2027, 2029, id: 90), grant_for(1, 100_000, 2030, 2031, id: 91)]
  expect cards(plan_for(leaking_house(), grants)) == [[(12, 2029, 210_000)], []]
}

test "a pin that doesn't fit gives other work no call on a later pin's money" {
  too_long = Part { ..pinned(logs(12, 90), 2027), weeks: 60 }
  parts = [roof(11, 55), too_long, pinned(tar(13, 90), 2029)]
  plan = plan_for(parts, [grant_for(1, 50_000, 2027, 2030)], money: 1_000_000)
  expect cards(plan) == [[(11, 2027, 20_000), (13, 2029, 30_000)]]
}

test "nothing is held back for rot that this summer's roof prevents" {
  // Under the leak the logs would fall to 59, and cost 66,000 more.
  plan = plan_for([roof(11, 26), pinned(logs(12, 72), 2029)], [grant_for(1, 408_000, 2027, 2030)])
  expect cards(plan) == [[(11, 2027, 198_000), (12, 2029, 210_000)]]
}
