// Work that's done before it's due, to share a scaffold or to use a grant.
import ./audit
import ./fixtures { grant_for, house, logs, museum_of, pinned, roof, tar, with_free_scaffolds }
import ./museum { Building, Kroner, Museum, Part }
import ./plan { Job }
import ./planner
import ./proposed { first_year, granted, work, years_of }
import ./random_museums { crowded_museum, random_museum, worn_museum }
import ./sample
import ./totals

test "tarring is brought forward to share the roofer's scaffold, if that saves money" {
  var museum = museum_of([house(1, [roof(11, 55), tar(12, 76)])])
  expect years_of(12, museum)[0] == 2027
  museum.put_building(Building { ..museum.buildings[0], scaffold_cost: 1_000 })
  expect years_of(12, museum)[0] == 2029
}

test "worn logs are done early for half their price, after a roof that's due and fits" {
  // The roof and its scaffold cost 140,000, and the logs 206,000.
  buildings = [house(1, [logs(12, 69), roof(11, 55)])]
  for amount in [242_999, 243_000] {
    museum = museum_of(buildings, grants: [grant_for(1, amount, 2027, 2027)])
    expect years_of(12, museum).has(2027) == (amount == 243_000)
  }

  too_long = [house(1, [logs(12, 69), Part { ..roof(11, 55), weeks: 60 }])]
  expect years_of(12, museum_of(too_long, grants: [grant_for(1, 103_000, 2027, 2027)])).has(2027)
}

test "a roof that isn't due isn't done for a grant that pinned work has used up" {
  parts = [Part { ..roof(11, 69), decay: 0, cost: 400_000 }, pinned(logs(12, 90), 2027)]
  museum = museum_of([house(1, parts)], grants: [grant_for(1, 210_000, 2027, 2027)])
  expect years_of(11, museum).is_empty() and granted(museum) == [(2027, 210_000)]
}

fn worn_house(money: Kroner, is_roof_first: Bool) -> Museum {
  parts = [Part { ..roof(11, 65), cost: 300_000 }, Part { ..logs(12, 65), cost: 100_000 }]
  building = house(1, if is_roof_first { parts } else { parts.reversed() })
  museum_of([building], money: money, grants: [grant_for(1, 200_000, 2027, 2029)])
}

test "a worn roof that no year can pay for leaves the grant to the logs" {
  museum = worn_house(100_000, is_roof_first: each(true, false))
  sums = totals.of(planner.propose(museum).plan)
  expect work(museum) == [(12, 2027, 115_000)]
  expect sums.granted == 125_000 and sums.backlog == 600_000
}

test "of two worn parts that both have room, the first gets the grant" {
  museum = worn_house(140_000, is_roof_first: true)
  expect work(museum) == [(11, 2027, 330_000)]
  expect totals.of(planner.propose(museum).plan).granted == 200_000
}

test "a worn part that loses its turn leaves the grant to the next one, and not to the last" {
  // After the roof's 120,000, the grant would pay half of the tar, and not of the logs' 230,000.
  parts = [roof(11, 65), Part { ..logs(12, 65), weeks: 1 }, Part { ..tar(13, 65), decay: 1 }]
  buildings = [house(1, parts), house(2, [roof(21, 22)])]
  grants = [grant_for(1, 135_000, 2027, 2027)]
  expect first_year(museum_of(buildings, weeks: 11, grants: grants)) == [11, 13, 21]
  expect first_year(museum_of(buildings, weeks: 8, grants: grants)) == [12, 21]
}

test "a grant for the sample's Tofte loft pays for its tarred walls" {
  var museum = sample.museum()
  previous = planner.propose(museum).plan.jobs()
  grant = grant_for(300, 100_000, 2028, 2028, id: 4)
  museum.put_grant(grant)
  plan = planner.propose(museum, each(previous, [])).plan
  expect plan.jobs().has(Job { part: 302, year: 2028 })
  expect plan.left_of(grant) == 100_000 - 59_240
}

test "logs that fall due as their roof loses its turn have the grant before worn tar does" {
  // After the roof's 29,900, the grant would pay for the tar. After the logs it wouldn't.
  parts = [
    Part { ..roof(11, 5), cost: 13_000, weeks: 8 },
    Part { ..logs(12, 64), weeks: 1 },
    Part { ..tar(13, 65), decay: 1 },
  ]
  other = house(2, [Part { ..roof(21, 5), weeks: 5 }, Part { ..logs(22, 70), cost: 9_000_000 }])
  grants = [grant_for(1, 70_000, 2027, 2027)]
  building = Building { ..house(1, parts), scaffold_cost: 0 }
  expect first_year(museum_of([building, other], weeks: 9, grants: grants)) == [12, 21]
}

test "a due roof that fits only once a leak is mended has the grant before worn logs do" {
  // Tarring stops the rot in the pinned logs, and leaves 200,000 spare for 201,600 of due work.
  parts = [
    Part { ..roof(11, 56), cost: 135_000 },
    tar(12, 26),
    pinned(logs(13, 83), 2034),
    Part { ..logs(14, 68), cost: 7_000 },
  ]
  grants = [grant_for(1, 400_000, 2027, 2035)]
  museum = museum_of([house(1, parts)], money: 30_000, grants: grants)
  expect first_year(with_free_scaffolds(museum)) == [11, 12]
}

fn expect_early_work_half_paid(museum: Museum) {
  plan = planner.propose(with_free_scaffolds(museum)).plan
  jobs = plan.jobs()
  for season in plan.seasons {
    for position, entry in season.entries {
      early = entry.jobs().filter(it => {
        job = Job { part: it.id, year: season.year }
        not audit.is_due(job, plan.museum.buildings[position], jobs)
          and not it.is_pinned_in(job.year)
      })

      price = early.sum(part => audit.price(part, part.condition))
      left_for_it = entry.granted() - (entry.bill() - price)
      expect early.is_empty() or left_for_it * 2 >= price
    }
  }
}

test "work that isn't due is half paid by grant money that other work didn't need" (seed: u32) {
  expect_early_work_half_paid(each(random_museum(seed), crowded_museum(seed), worn_museum(seed)))
}

fn expect_no_grant_idle(museum: Museum) {
  idle = audit.undone(planner.propose(museum).plan).filter(it => {
    it.part.condition < 70 and it.price > 0 and (it.granted - it.bill) * 2 >= it.price
  })

  expect idle == []
}

test "no worn part is left undone while there's room, and grant money for half of it" (seed: u32) {
  expect_no_grant_idle(each(random_museum(seed), crowded_museum(seed), worn_museum(seed)))
}

test "a worn part that never fits changes no job, wherever it's listed" (seed: u32, at: u8) {
  museum = worn_museum(seed)
  var building = copy museum.buildings[0], with_it = copy museum
  endless = Part { ..tar(9, 65), decay: 0, cost: 150_000, weeks: 60 }
  building.parts.insert(at % (building.parts.size + 1), endless)
  with_it.put_building(building)
  expect work(with_it) == work(museum)
}

fn expect_grants_in_order(museum: Museum) {
  plan = planner.propose(with_free_scaffolds(museum)).plan
  for it in audit.undone(plan) {
    if it.part.condition >= 70 or it.price == 0 { continue }

    // A building's parts have rising ids.
    entry = plan.seasons[it.job.year - 2027].entries[it.position]
    behind = entry.jobs().filter(part => {
      job = Job { part: part.id, year: it.job.year }
      part.id > it.part.id
        and not audit.is_due(job, plan.museum.buildings[it.position], plan.jobs())
    })

    ahead = it.bill - behind.sum(part => audit.price(part, part.condition))
    expect (it.granted - ahead) * 2 < it.price
  }
}

test "no worn part that has room loses its grant money to one that's listed after it" (seed: u32) {
  expect_grants_in_order(worn_museum(seed))
}
