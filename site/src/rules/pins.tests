import ./fixtures { hamlet }
import ./planner
import ./random_museums { random_museum }

const tarrings: List<Job> = [2027, 2032, 2037].map(year => Job { part: 13, year })

fn pins_of(museum: Museum) -> List<(Int, Int)> {
  (museum.part(13) else panic("the tar is gone")).pins.map(it => (it.waits_from, it.year))
}

test "a part waits for its pin from halfway since its previous repair" {
  var museum = hamlet()
  pin(edit museum, tarrings, tarrings[0], 2029)
  pin(edit museum, tarrings, tarrings[2], 2037)
  expect pins_of(museum) == [(2027, 2029), (2035, 2037)]
}

test "a postponement takes the place of the pins that it passes, and of no others" {
  var museum = hamlet()
  for job in tarrings { pin(edit museum, tarrings, job, job.year) }
  pin(edit museum, tarrings, tarrings[1], 2036)
  expect pins_of(museum) == [(2027, 2027), (2035, 2037), (2030, 2036)]
  pin(edit museum, tarrings, tarrings[1], 2037)
  expect pins_of(museum) == [(2027, 2027), (2030, 2037)]
}

test "unpinning one year leaves the part's other pins" {
  var museum = hamlet()
  for job in tarrings { pin(edit museum, tarrings, job, job.year) }
  unpin(edit museum, tarrings[1])
  expect pins_of(museum) == [(2027, 2027), (2035, 2037)]
}

test "however often a job is postponed, its part gets no repair in its place" (
  seed: u32,
  which: u8,
) {
  var museum = random_museum(seed)
  var jobs = planner.propose(museum).plan.jobs()
  if jobs.is_empty() { return }
  first = copy jobs[which % jobs.size]
  var job = copy first

  // The page offers the years before the part's next repair.
  while jobs.has(job) and job.year + 1 < (next_repair(jobs, job)?.year else 2042) {
    pin(edit museum, jobs, job, job.year + 1)
    job.year += 1
    jobs = planner.propose(museum, jobs).plan.jobs()
    expect not jobs.any(it => it.part == job.part and first.year <= it.year < job.year)
  }
}
