import ./audit
import ./fixtures { house, logs, roof, tar }
import ./planner
import ./random_museums { random_museum }

const roofing = Job { part: 11, year: 2027 }

test "a leaking roof that waits two years is dearer, and so are the logs under it" {
  // The roof goes from 40 to 34, which is 12%. The logs lose 2 and then 3 more points, or 15%.
  building = house(1, [roof(11, 40), logs(12, 60)])
  expected = Cost { repair: 12_000, timber: 30_000, scaffolding: 0, turns_critical: false }
  expect cost(building, 2027, [roofing, Job { part: 12, year: 2033 }], roofing, 2029) == expected

  // The rot costs as much if the plan leaves it for later.
  expect cost(building, 2027, [roofing], roofing, 2029) == expected
}

test "a sound part can wait for nothing" {
  expect cost(house(1, [roof(11, 90), logs(12, 60)]), 2027, [roofing], roofing, 2030).total() == 0
}

test "leaving a shared scaffold costs one, and joining another saves one" {
  building = house(1, [roof(11, 90), tar(12, 90)])
  expect cost(building, 2027, [roofing, Job { part: 12, year: 2027 }], roofing, 2028).total()
    == 10_000
  expect cost(building, 2027, [roofing, Job { part: 12, year: 2028 }], roofing, 2028).total()
    == -10_000
}

test "a postponement's cost says when the wait lets a part become critical" {
  building = house(1, [roof(11, 26)])
  expect not cost(building, 2027, [roofing], roofing, 2028).turns_critical
  expect cost(building, 2027, [roofing], roofing, 2029).turns_critical
}

test "a job that leaves the plan is priced in the spring after it" {
  expect cost(house(1, [roof(11, 70)]), 2027, [roofing], roofing, 2042).total() == 90_000
}

test "a job that's put off past the part's next one takes its place" {
  jobs = [Job { part: 11, year: 2027 }, Job { part: 11, year: 2029 }]
  expect cost(house(1, [tar(11, 70)]), 2027, jobs, jobs[0], 2032).repair == 8_000
}

test "a last tarring that waits also lasts a year longer, which spares the logs" {
  // The tar leaks for a winter less. The logs end at 38 in place of 34, which is 12%.
  building = house(1, [tar(11, 90), logs(12, 70)])
  expect cost(building, 2027, [roofing], roofing, 2028).timber == -24_000
}

test "a postponement adds what the auditor finds, and the job is no cheaper" (seed: u32, wait: u8) {
  plan = planner.propose(random_museum(seed)).plan
  for building in plan.museum.buildings {
    jobs = plan.jobs().filter(job => building.has_part(job.part))
    for job in jobs {
      // The page offers the years before the part's next repair.
      next = jobs.first_where(it => it.part == job.part and it.year > job.year)?.year else 2042
      until = min(job.year + 1 + wait % 5, next - 1)
      later = Job { ..job, year: until }
      moved = jobs.map(it => if it == job { later } else { it })
      added = cost(building, 2027, jobs, job, until)
      expect added.repair >= 0

      expect added.total()
        == audit.outlay(building, moved, later) - audit.outlay(building, jobs, job)
    }
  }
}
