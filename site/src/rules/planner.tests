import ./audit
import ./critical
import ./fixtures { grant_for, house, logs, museum_of, pinned, roof, tar }
import ./museum { Budget, Building, Part }
import ./proposed { granted, years_of }
import ./random_museums { crowded_museum, random_museum }

test "a museum with no buildings gets fifteen empty years" {
  expect propose(museum_of([])).plan.jobs().is_empty()
}

test "tarring comes round again before the coat fails" {
  expect years_of(11, museum_of([house(1, [tar(11, 68)])])) == [2028, 2033, 2038]
}

test "with money for one roof, the one that's rotting logs goes first" {
  museum =
    museum_of([house(1, [roof(11, 40)]), house(2, [roof(21, 42), logs(22, 72)])], money: 200_000)
  expect years_of(21, museum) == [2027] and years_of(11, museum) == [2028]
}

test "roofs take turns when only one building may close" {
  museum = museum_of([house(1, [roof(11, 45)]), house(2, [roof(21, 40)])], min_open: 1)
  expect years_of(21, museum) == [2027] and years_of(11, museum) == [2028]
}

test "a pinned job waits for its year, and then goes ahead of more urgent work" {
  expect years_of(11, museum_of([house(1, [pinned(roof(11, 40), 2031)])])) == [2031]

  museum = museum_of([house(1, [roof(11, 40)]), house(2, [pinned(roof(21, 90), 2027)])], weeks: 5)
  expect years_of(21, museum) == [2027] and years_of(11, museum) == [2028]
}

test "a pin that doesn't fit is reported, and isn't forced in" {
  proposal = propose(museum_of([house(1, [pinned(roof(11, 90), 2028)])], weeks: 4))
  expect proposal.missed_pins == [MissedPin { job: Job { part: 11, year: 2028 }, limits: [:weeks] }]
  expect proposal.plan.jobs().is_empty()
}

test "of two pins that can't both be kept, the older one is" {
  museum = museum_of(
    [house(1, [pinned(roof(11, 90), 2028)]), house(2, [pinned(roof(21, 90), 2028)])],
    weeks: 5,
  )
  older = Job { part: 21, year: 2028 }
  expect propose(museum, [older]).missed_pins.map(missed => missed.job.part) == [11]
}

test "a job keeps its year against slightly more urgent work, but not against an emergency" {
  previous = [Job { part: 11, year: 2027 }]
  close = museum_of([house(1, [roof(11, 50)]), house(2, [roof(21, 48)])], weeks: 5)
  expect years_of(11, close) == [2028]
  expect years_of(11, close, previous) == [2027]

  emergency = museum_of([house(1, [roof(11, 50)]), house(2, [roof(21, 22)])], weeks: 5)
  expect years_of(11, emergency, previous) == [2028]
}

test "a grant pays for its own building's roof, and none of its neighbor's" {
  buildings = [house(1, [roof(11, 30)]), house(2, [roof(21, 65)])]
  museum = museum_of(buildings, money: 0, grants: [grant_for(2, 900_000, 2027, 2030)])
  expect years_of(11, museum).is_empty() and years_of(21, museum) == [2027]
  expect granted(museum) == [(2027, 120_000)]
}

test "a grant is kept for the work that's pinned to it" {
  buildings = [house(1, [roof(11, 55), pinned(logs(12, 90), 2029)])]
  museum = museum_of(buildings, grants: [grant_for(1, 250_000, 2027, 2030)])
  expect granted(museum) == [(2027, 40_000), (2029, 210_000)]
}

test "the grant that lapses first is spent first" {
  grants = [grant_for(1, 100_000, 2027, 2035, id: 90), grant_for(1, 100_000, 2027, 2027, id: 91)]
  plan = propose(museum_of([house(1, [roof(11, 55)])], grants: grants)).plan
  expect grants.map(grant => plan.left_of(grant)) == [60_000, 0]
}

test "a neglected roof ruins the logs beneath it" {
  plan = neglect(museum_of([house(1, [roof(11, 30), logs(12, 90)])]))
  logs_by_year = plan.seasons.map(season => Int(season.entries[0].building.parts[1].condition))
  expect logs_by_year == [90, 85, 79, 72, 65, 57, 49, 40, 30, 20, 9, 0, 0, 0, 0]
}

test "an auditor gets the plan's figures, and finds them within the limits" (seed: u32) {
  museum = random_museum(seed)
  plan = propose(museum).plan
  jobs = plan.jobs()
  expect Set.of(jobs).size == jobs.size
  books = museum.buildings.map(building => audit.accounts(building, jobs))
  for index, season in plan.seasons {
    year = books.map(accounts => accounts[index])
    for position, entry in season.entries {
      conditions = entry.building.parts.map(part => Int(part.condition))
      expect year[position] == audit.Account {
        conditions,
        bill: entry.bill(),
        weeks: entry.weeks(),
        is_safe: entry.is_safe(),
        is_open: entry.is_open(),
      }
    }

    expect year.sum(it => it.bill) - season.granted() <= museum.budgets[index].money
    expect year.sum(it => it.weeks) <= museum.budgets[index].weeks
    expect year.count(it => it.is_open) >= min(museum.min_open, year.count(it => it.is_safe))
  }
}

test "every pin is either kept or reported, and its part waits for it" (seed: u32) {
  museum = random_museum(seed)
  proposal = propose(museum)
  jobs = proposal.plan.jobs()
  for part in museum.buildings.flat_map(building => building.parts) {
    for pin in part.pins {
      job = Job { part: part.id, year: pin.year }
      expect jobs.has(job) != proposal.missed_pins.any(missed => missed.job == job)
      expect not jobs.any(it => it.part == part.id and pin.waits_from <= it.year < pin.year)
    }
  }
}

test "a pin is reported for just the limits that it would break beside the other pins" (seed: u32) {
  museum = each(random_museum(seed), crowded_museum(seed))
  all_held = draft(museum, Set(), Set())
  for missed in propose(museum).missed_pins {
    expect missed.limits == audit.broken_limits(all_held.plan, missed.job)
  }
}

test "a pin is reported for the weeks that a pin behind it has taken" {
  // Once it's in the plan, that one goes first. So finding the money wouldn't be enough.
  buildings = [house(1, [pinned(logs(11, 90), 2027)]), house(2, [pinned(tar(21, 90), 2027)])]
  proposal = propose(museum_of(buildings, money: 100_000, weeks: 8))
  expect proposal.missed_pins.map(it => it.limits) == [[:money, :weeks]]
  richer = propose(museum_of(buildings, weeks: 8), proposal.plan.jobs())
  expect richer.missed_pins.map(it => it.job.part) == [11]
}

fn expect_money_freed_at_no_cost(museum: Museum) {
  (all_held, proposal) = (draft(museum, Set(), Set()), propose(museum))
  (fitting, kept) = (all_held.plan.jobs(), proposal.plan.jobs())
  pins = museum.buildings.flat_map(audit.pinned_jobs)
  for pin in pins {
    if fitting.has(pin) { expect kept.has(pin) and not proposal.plan.freed.has(pin) }
    if kept.has(pin) { continue }

    // Either no money is held for this pin, or another pin would be lost without it.
    var freed = copy proposal.plan.freed
    freed.add(pin)
    without = draft(museum, Set(), freed).plan
    expect without.seasons == proposal.plan.seasons
      or pins.any(other => kept.has(other) and not without.jobs().has(other))
  }

  // A pin is reported for what stops it while its money is held.
  expect proposal.missed_pins.all(missed => all_held.missed_pins.has(missed))
  if pins.all(pin => fitting.has(pin)) { expect proposal == all_held }
}

test "a pin that's left out holds money only to save another, and no pin that fits is lost" (
  seed: u32,
) {
  expect_money_freed_at_no_cost(each(random_museum(seed), crowded_museum(seed)))
}

test "no pin that fits is lost in the rare museums where money stays held, or a freed pin fits" {
  expect_money_freed_at_no_cost(crowded_museum(each(3888, 13636, 15581, 17863, 3831, 4097)))
}

test "with means to spare, nothing that isn't pinned becomes critical" (seed: u32) {
  var museum = random_museum(seed)
  museum.budgets = List.filled(15, Budget { money: 100_000_000, weeks: 1_000 })
  museum.min_open = 0
  plan = propose(museum).plan
  expect critical.warnings(plan).all(it => it.season == 0 or not it.part_in(plan).pins.is_empty())
}
