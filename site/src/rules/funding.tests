import ./audit
import ./critical
import ./fixtures { endless_logs, grant_for, house, logs, museum_of, pinned, roof, tar }
import ./museum { Budget, Kroner, Museum, Part }
import ./plan { Job }
import ./planner
import ./random_museums { crowded_museum }
import ./shares
import ./totals

// One house, in a museum that has no money of its own unless that's given.
fn plan_for(parts: [Part], grants: [Grant], money: Kroner = 0) -> Plan {
  planner.propose(museum_of([house(1, parts)], money: money, grants: grants)).plan
}

// Each grant's jobs, as the part, the year and the sum.
fn cards(plan: Plan) -> List<List<(Int, Int, Int)>> {
  plan.museum.grants.map(grant => {
    shares.jobs_paid_by(plan, grant.id).map(it => (it.job.part, it.job.year, it.amount))
  })
}

fn leaking_house() -> List<Part> { [roof(11, 26), pinned(logs(12, 90), 2029)] }

test "two grants mend a leaking roof as soon as one of the same sum does" {
  halves = [grant_for(1, 210_000, 2027, 2030, id: 90), grant_for(1, 210_000, 2027, 2030, id: 91)]
  split = plan_for(leaking_house(), halves)
  expect cards(split) == [[(11, 2027, 198_000), (12, 2029, 12_000)], [(12, 2029, 198_000)]]
  expect totals.of(split).bills == 408_000 and critical.warnings(split).is_empty()

  whole = plan_for(leaking_house(), [grant_for(1, 420_000, 2027, 2030)])
  expect cards(whole) == [[(11, 2027, 198_000), (12, 2029, 210_000)]]
  expect totals.of(whole) == totals.of(split)
}

test "a grant that starts later frees the one that's running" {
  grants = [grant_for(1, 210_000, 2027, 2029, id: 90), grant_for(1, 210_000, 2029, 2030, id: 91)]
  expect cards(plan_for(leaking_house(), grants))
    == [[(11, 2027, 198_000), (12, 2029, 12_000)], [(12, 2029, 198_000)]]
}

test "a grant that starts after the pin frees nothing" {
  grants = [grant_for(1, 210_000, 2027, 2029, id: 90), grant_for(1, 100_000, 2030, 2031, id: 91)]
  expect cards(plan_for(leaking_house(), grants)) == [[(12, 2029, 210_000)], []]
}

test "a pin that doesn't fit gives other work no call on a later pin's money" {
  too_long = Part { ..pinned(logs(12, 90), 2027), weeks: 60 }
  parts = [roof(11, 55), too_long, pinned(tar(13, 90), 2029)]
  plan = plan_for(parts, [grant_for(1, 50_000, 2027, 2030)], money: 1_000_000)
  expect cards(plan) == [[(11, 2027, 20_000), (13, 2029, 30_000)]]
}

fn missed(museum: Museum) -> List<Job> { planner.propose(museum).missed_pins.map(it => it.job) }

test "a leaking roof doesn't wait for the money of a pin that doesn't fit" {
  plan = plan_for(
    [roof(11, 35), endless_logs(12, 2033)],
    [grant_for(1, 210_000, 2027, 2035)],
    money: 50_000,
  )
  expect plan.jobs() == [Job { part: 11, year: 2027 }] and cards(plan) == [[(11, 2027, 180_000)]]
  expect critical.warnings(plan).is_empty()
  expect missed(plan.museum) == [Job { part: 12, year: 2033 }]
}

test "a pin that doesn't fit holds no money, and holds it again once it does" {
  var museum = museum_of([house(1, [roof(11, 55), endless_logs(12, 2029)])], grants: [
    grant_for(1, 140_000, 2027, 2029),
  ])
  before = planner.propose(museum).plan
  expect cards(before) == [[(11, 2027, 140_000)]]
  expect missed(museum) == [Job { part: 12, year: 2029 }]

  museum.resurvey(logs(12, 90))
  after = planner.propose(museum, before.jobs())
  expect cards(after.plan) == [[(12, 2029, 140_000)]] and after.missed_pins.is_empty()
  expect after.plan.jobs().has(Job { part: 11, year: 2027 })
}

test "a pin whose money is freed is still reported for its weeks" {
  // Once the roof has had the grant, 2029 is short of money too, but more wouldn't help.
  buildings = [house(1, [roof(11, 55), endless_logs(12, 2029)])]
  museum = museum_of(buildings, money: 50_000, grants: [grant_for(1, 210_000, 2027, 2035)])
  proposal = planner.propose(museum)
  expect cards(proposal.plan) == [[(11, 2027, 140_000)]]
  expect proposal.missed_pins.map(it => it.limits) == [[:weeks]]
}

test "a pin that fits once its money is freed is kept" {
  // Six more years of the leak would make the logs cost 474,000, and 2033 has 440,000 at most.
  var museum = museum_of([house(1, [roof(11, 26), pinned(logs(12, 72), 2033)])], money: 0, grants: [
    grant_for(1, 340_000, 2027, 2033),
  ])
  museum.budgets[6].money = 100_000
  proposal = planner.propose(museum)
  expect cards(proposal.plan) == [[(11, 2027, 198_000), (12, 2033, 142_000)]]
  expect proposal.missed_pins.is_empty()
}

test "money stays held where freeing it would cost another pin, and is freed elsewhere" {
  // The logs' need is forecast as if the roof were done, at 252,000, but they come to 366,000. So
  // they'd be lost if the roof's money went to 33,000 of tarring.
  endless_roof = Part { ..pinned(roof(11, 26), 2028), weeks: 60 }
  buildings = [
    house(1, [endless_roof, pinned(logs(12, 72), 2031), tar(13, 55)]),
    house(2, [roof(21, 35), endless_logs(22, 2033)]),
  ]
  grants = [grant_for(1, 380_000, 2027, 2031, id: 90), grant_for(2, 210_000, 2027, 2035, id: 91)]
  museum = museum_of(buildings, money: 0, grants: grants)
  expect cards(planner.propose(museum).plan) == [[(12, 2031, 366_000)], [(21, 2027, 180_000)]]
  expect missed(museum) == [Job { part: 11, year: 2028 }, Job { part: 22, year: 2033 }]
}

test "nothing is held back for rot that this summer's roof prevents" {
  // Under the leak the logs would fall to 59, and cost 66,000 more.
  plan = plan_for([roof(11, 26), pinned(logs(12, 72), 2029)], [grant_for(1, 408_000, 2027, 2030)])
  expect cards(plan) == [[(11, 2027, 198_000), (12, 2029, 210_000)]]
}

test "splitting a grant changes no job's year and no total" (seed: u32, which: u8, part: u8) {
  museum = crowded_museum(seed)
  grant = museum.grants[which % museum.grants.size]
  amount = grant.amount * part / 255
  var divided = copy museum
  divided.put_grant(Grant { ..grant, amount: grant.amount - amount })
  divided.put_grant(Grant { ..grant, id: 200, amount })

  (whole, split) = (planner.propose(museum).plan, planner.propose(divided).plan)
  expect split.jobs() == whole.jobs() and totals.of(split) == totals.of(whole)
  expect split.seasons.map(it => it.granted()) == whole.seasons.map(it => it.granted())
}

// The building's grants, less what they pay for the jobs that are chosen.
fn left_after(plan: Plan, building: Building, is_chosen: fn(Job) -> Bool) -> List<Grant> {
  plan.museum.grants.filter(grant => grant.building == building.id).map(grant => {
    paid = shares.jobs_paid_by(plan, grant.id).filter(it => is_chosen(it.job))
    Grant { ..grant, amount: grant.amount - paid.sum(it => it.amount) }
  })
}

// Other work gets all that the later pins in `held` can spare, and no more.
fn expect_money_held_for(held: [Job], plan: Plan) {
  for position, building in plan.museum.buildings {
    pins = audit.pinned_jobs(building)
    for season in plan.seasons {
      (year, entry) = (season.year, season.entries[position])
      if not entry.has_work() { continue }
      jobs = plan.jobs().filter(job => job.year <= year) + pins.filter(job => job.year > year)
      accounts = audit.billed_for(held, building, jobs)
      before_others =
        left_after(plan, building, job => job.year < year or (job.year == year and pins.has(job)))
      left = left_after(plan, building, job => job.year <= year)
      for_pins = audit.most_payable(left, accounts, after: year)
      expect for_pins == audit.most_payable(before_others, accounts, after: year)

      for at, grant in left {
        if grant.amount == 0 or not grant.from <= year <= grant.until { continue }

        // This grant has money left, so it has paid this year's pins, and none behind it has paid.
        expect shares.of(entry, year)
          .all(it => not it.is_pinned or it.granted == it.repair + it.scaffolding)
        for other_at, other in left {
          expect (other.until, other_at) <= (grant.until, at) or entry.paid_by(other.id) == 0
        }

        // If the museum pays too, then a later pin would miss even one more krone.
        var poorer = copy left
        poorer[at].amount -= 1
        expect entry.own_money() == 0
          or audit.most_payable(poorer, accounts, after: year) < for_pins
      }
    }
  }
}

test "other work gets all that later pins can spare, and no more" (seed: u32) {
  plan = planner.propose(crowded_museum(seed)).plan
  pins = plan.museum.buildings.flat_map(audit.pinned_jobs)
  expect_money_held_for(pins.filter(pin => not plan.freed.has(pin)), plan)
}

test "where no pin depends on a grant, money is held only for pins that are in the plan" (
  seed: u32,
) {
  // With this much money, only the weeks decide which pins fit.
  var museum = crowded_museum(seed)
  museum.budgets = museum.budgets.map(it => Budget { money: 100_000_000, weeks: it.weeks / 2 })
  plan = planner.propose(museum).plan
  pins = museum.buildings.flat_map(audit.pinned_jobs)
  expect_money_held_for(pins.filter(pin => plan.jobs().has(pin)), plan)
}
