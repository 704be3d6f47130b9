// Which work the planner takes on, and that it leaves none undone that it should have done.
import ./audit
import ./fixtures { grant_for, house, logs, museum_of, pinned, roof, tar }
import ./museum { Condition, Grant, Kroner }
import ./plan { Job }
import ./planner
import ./random_museums { crowded_museum, random_museum, worn_museum }
import ./sample
import ./totals

// Each job's part, year and price.
fn work(museum: Museum) -> List<(Int, Int, Int)> {
  planner.propose(museum).plan.seasons.flat_map(season => {
    jobs = season.entries.flat_map(entry => entry.jobs())
    jobs.map(part => (part.id, season.year, wear.price(part)))
  })
}

fn first_year(museum: Museum) -> List<Int> {
  work(museum).filter(job => job.1 == 2027).map(job => job.0)
}

fn worn_house(money: Kroner, is_roof_first: Bool) -> Museum {
  parts = [Part { ..roof(11, 65), cost: 300_000 }, Part { ..logs(12, 65), cost: 100_000 }]
  building = house(1, if is_roof_first { parts } else { parts.reversed() })
  museum_of([building], money: money, grants: [grant_for(1, 200_000, 2027, 2029)])
}

test "a worn roof that no year can pay for leaves the grant to the logs" {
  museum = worn_house(100_000, is_roof_first: each(true, false))
  sums = totals.of(planner.propose(museum).plan)
  expect work(museum) == [(12, 2027, 115_000)]
  expect sums.granted == 125_000 and sums.backlog == 600_000
}

test "of two worn parts that both have room, the first gets the grant" {
  museum = worn_house(140_000, is_roof_first: true)
  expect work(museum) == [(11, 2027, 330_000)]
  expect totals.of(planner.propose(museum).plan).granted == 200_000
}

test "a worn part that loses its turn leaves the grant to the next one, and not to the last" {
  // After the roof's 120,000, the grant would pay half of the tar, and not of the logs' 230,000.
  parts = [roof(11, 65), Part { ..logs(12, 65), weeks: 1 }, Part { ..tar(13, 65), decay: 1 }]
  buildings = [house(1, parts), house(2, [roof(21, 22)])]
  grants = [grant_for(1, 135_000, 2027, 2027)]
  expect first_year(museum_of(buildings, weeks: 11, grants: grants)) == [11, 13, 21]
  expect first_year(museum_of(buildings, weeks: 8, grants: grants)) == [12, 21]
}

test "a grant for the sample's Tofte loft pays for its tarred walls" {
  var museum = sample.museum()
  previous = planner.propose(museum).plan.jobs()
  grant = grant_for(300, 100_000, 2028, 2028, id: 4)
  museum.put_grant(grant)
  plan = planner.propose(museum, each(previous, [])).plan
  expect plan.jobs().has(Job { part: 302, year: 2028 })
  expect plan.left_of(grant) == 100_000 - 59_240
}

fn under_a_pinned_leak(condition: Condition) -> Museum {
  museum_of([house(1, [pinned(roof(11, 5), 2030), logs(12, condition)])])
}

test "logs under a roof that waits for its pin are repaired before the rot takes them below 55" {
  expect work(under_a_pinned_leak(57)) == [(12, 2027, 278_000), (11, 2030, 240_000)]
  expect totals.of(planner.propose(under_a_pinned_leak(57)).plan).bills == 538_000
  expect work(under_a_pinned_leak(64))[0] == (12, 2027, 236_000)
  expect work(under_a_pinned_leak(65))[0] == (12, 2028, 290_000)
}

test "so are logs under a roof that no year can pay for" {
  museum =
    museum_of([house(1, [Part { ..roof(11, 5), cost: 900_000 }, logs(12, 57)])], money: 500_000)
  expect work(museum).map(job => (job.0, job.1)) == [(12, 2027), (12, 2031), (12, 2035), (12, 2039)]
}

test "so are logs under a roof that loses its turn" {
  // Either roof takes 6 of the 8 weeks, and the other one has more timber to save.
  long_roof = Part { ..roof(11, 5), weeks: 5 }
  buildings = [
    house(1, [long_roof, Part { ..logs(12, 64), weeks: 1 }]),
    house(2, [Part { ..long_roof, id: 21 }, Part { ..logs(22, 70), cost: 900_000 }]),
  ]
  expect first_year(museum_of(buildings, weeks: 8)) == [12, 21]
}

test "a leak that's mended that summer doesn't make the logs due" {
  museum = museum_of([house(1, [roof(11, 5), logs(12, 64)])])
  expect work(museum).map(job => (job.0, job.1)) == [(11, 2027), (12, 2036)]
}

test "nor does one that's mended with the money that mending another sets free" {
  // While either leaks, the grant holds back more for the pinned logs than the roof can spare.
  parts = [
    Part { ..roof(11, 5), cost: 120_000 },
    Part { ..tar(12, 16), decay: 0 },
    pinned(logs(13, 62), 2035),
    Part { ..logs(14, 58), cost: 25_000 },
  ]
  building = Building { ..house(1, parts), scaffold_cost: 0 }
  grants = [grant_for(1, 500_000, 2027, 2038)]
  expect first_year(museum_of([building], money: 130_000, grants: grants)) == [11, 12]
}

test "logs that fall due as their roof loses its turn have the grant before worn tar does" {
  // After the roof's 29,900, the grant would pay for the tar. After the logs it wouldn't.
  parts = [
    Part { ..roof(11, 5), cost: 13_000, weeks: 8 },
    Part { ..logs(12, 64), weeks: 1 },
    Part { ..tar(13, 65), decay: 1 },
  ]
  other = house(2, [Part { ..roof(21, 5), weeks: 5 }, Part { ..logs(22, 70), cost: 9_000_000 }])
  grants = [grant_for(1, 70_000, 2027, 2027)]
  building = Building { ..house(1, parts), scaffold_cost: 0 }
  expect first_year(museum_of([building, other], weeks: 9, grants: grants)) == [12, 21]
}

test "a due roof that fits only once a leak is mended has the grant before worn logs do" {
  // Tarring stops the rot in the pinned logs, and leaves 200,000 spare for 201,600 of due work.
  parts = [
    Part { ..roof(11, 56), cost: 135_000 },
    tar(12, 26),
    pinned(logs(13, 83), 2034),
    Part { ..logs(14, 68), cost: 7_000 },
  ]
  grants = [grant_for(1, 400_000, 2027, 2035)]
  building = Building { ..house(1, parts), scaffold_cost: 0 }
  expect first_year(museum_of([building], money: 30_000, grants: grants)) == [11, 12]
}

fn expect_nothing_overdue(museum: Museum) {
  plan = planner.propose(museum).plan
  overdue = audit.undone(plan)
    .filter(it => audit.is_due(it.job, museum.buildings[it.position], plan.jobs()))
  expect overdue == []
}

test "no part is left to be below 55 next spring while there's room to repair it" (seed: u32) {
  expect_nothing_overdue(each(random_museum(seed), crowded_museum(seed), worn_museum(seed)))
}

fn expect_no_grant_idle(museum: Museum) {
  idle = audit.undone(planner.propose(museum).plan).filter(it => {
    it.part.condition < 70 and it.price > 0 and (it.granted - it.bill) * 2 >= it.price
  })

  expect idle == []
}

test "no worn part is left undone while there's room, and grant money for half of it" (seed: u32) {
  expect_no_grant_idle(each(random_museum(seed), crowded_museum(seed), worn_museum(seed)))
}

test "a worn part that never fits changes no job, wherever it's listed" (seed: u32, at: u8) {
  museum = worn_museum(seed)
  var building = copy museum.buildings[0], with_it = copy museum
  endless = Part { ..tar(9, 65), decay: 0, cost: 150_000, weeks: 60 }
  building.parts.insert(at % (building.parts.size + 1), endless)
  with_it.put_building(building)
  expect work(with_it) == work(museum)
}

fn expect_grants_in_order(take museum: Museum) {
  // With free scaffolds, a grant is the only reason to repair a part early.
  for building in copy museum.buildings {
    museum.put_building(Building { ..building, scaffold_cost: 0 })
  }

  plan = planner.propose(museum).plan
  for it in audit.undone(plan) {
    if it.part.condition >= 70 or it.price == 0 { continue }

    // A building's parts have rising ids.
    entry = plan.seasons[it.job.year - 2027].entries[it.position]
    behind = entry.jobs().filter(part => {
      job = Job { part: part.id, year: it.job.year }
      part.id > it.part.id and not audit.is_due(job, museum.buildings[it.position], plan.jobs())
    })

    ahead = it.bill - behind.sum(part => audit.price(part, part.condition))
    expect (it.granted - ahead) * 2 < it.price
  }
}

test "no worn part that has room loses its grant money to one that's listed after it" (seed: u32) {
  expect_grants_in_order(worn_museum(seed))
}
