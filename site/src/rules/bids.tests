// Which work the planner takes on, and that it leaves none undone that it should have done.
import ./fixtures { grant_for, house, logs, museum_of, roof }
import ./museum { Kroner }
import ./plan { Job }
import ./planner
import ./sample
import ./totals

// Each job's part, year and price.
fn work(museum: Museum) -> List<(Int, Int, Int)> {
  planner.propose(museum).plan.seasons.flat_map(season => {
    jobs = season.entries.flat_map(entry => entry.jobs())
    jobs.map(part => (part.id, season.year, wear.price(part)))
  })
}

fn worn_house(money: Kroner, is_roof_first: Bool) -> Museum {
  parts = [Part { ..roof(11, 65), cost: 300_000 }, Part { ..logs(12, 65), cost: 100_000 }]
  building = house(1, if is_roof_first { parts } else { parts.reversed() })
  museum_of([building], money: money, grants: [grant_for(1, 200_000, 2027, 2029)])
}

test "a worn roof that no year can pay for leaves the grant to the logs" {
  museum = worn_house(100_000, is_roof_first: each(true, false))
  sums = totals.of(planner.propose(museum).plan)
  expect work(museum) == [(12, 2027, 115_000)]
  expect sums.granted == 125_000 and sums.backlog == 600_000
}

test "of two worn parts that both have room, the first gets the grant" {
  museum = worn_house(140_000, is_roof_first: true)
  expect work(museum) == [(11, 2027, 330_000)]
  expect totals.of(planner.propose(museum).plan).granted == 200_000
}

test "a grant for the sample's Tofte loft pays for its tarred walls" {
  var museum = sample.museum()
  previous = planner.propose(museum).plan.jobs()
  grant = grant_for(300, 100_000, 2028, 2028, id: 4)
  museum.put_grant(grant)
  plan = planner.propose(museum, each(previous, [])).plan
  expect plan.jobs().has(Job { part: 302, year: 2028 })
  expect plan.left_of(grant) == 100_000 - 59_240
}
