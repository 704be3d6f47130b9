// Checks a plan as an auditor would, from the survey and the list of jobs. It repeats the sums on
// purpose, and calls none of the code that the plan's claims rely on.
import random
import ./fixtures { grant_for, museum_of }
import ./museum { Budget, Building, Grant, Museum, Part, Pin, Trade }
import ./plan { Job }

// One building's year.
pub data Account { conditions: List<Int>, bill: Int, weeks: Int, is_safe: Bool, is_open: Bool }

pub fn price(part: Part, condition: Int) -> Int {
  part.cost * (100 + max(0, 70 - condition) * [1, 2, 3][Int(part.trade)]) / 100
}

// The plan's fifteen years, and the spring after them.
pub fn accounts(building: Building, jobs: [Job]) -> List<Account> {
  var conditions = building.parts.map(part => Int(part.condition)), years = List<Account>()
  for year in 2027..=2042 {
    var account = Account { conditions, bill: 0, weeks: 0, is_safe: true, is_open: true }
    for i, part in building.parts {
      if part.trade == :timber and conditions[i] <= 20 {
        (account.is_safe, account.is_open) = (false, false)
      }

      if not jobs.has(Job { part: part.id, year }) { continue }
      account.bill += price(part, conditions[i])
      account.weeks += part.weeks
      if part.trade != :tar { account.is_open = false }
      conditions[i] = 100
    }

    if building.parts.any(part => jobs.has(Job { part: part.id, year })) {
      account.bill += building.scaffold_cost
      account.weeks += building.scaffold_weeks
    }

    years.push(account)
    pass_winter(building.parts, edit conditions)
  }

  years
}

fn pass_winter(parts: [Part], edit conditions: List<Int>) {
  var water = 0
  for i, part in parts {
    if part.trade == :turf { water = max(water, (54 - conditions[i]) / 5) }
    if part.trade == :tar { water = max(water, (64 - conditions[i]) / 15) }
  }

  for i, part in parts {
    conditions[i] =
      max(0, conditions[i] - part.decay - if part.trade == :timber { water } else { 0 })
  }
}

// Whether the job's part would be below 55 next spring, if all of `jobs` were done but that one.
pub fn is_due(job: Job, building: Building, jobs: [Job]) -> Bool {
  place = building.parts.find_where(it => it.id == job.part) else panic("it's another building's")
  accounts(building, jobs.filter(it => it != job))[job.year + 1 - 2027].conditions[place] < 55
}

pub fn pinned_jobs(building: Building) -> List<Job> {
  building.parts.flat_map(part => part.pins.map(pin => Job { part: part.id, year: pin.year }))
}

// The building's years as they're forecast with `jobs` done, but billed only for those in `held`.
pub fn billed_for(held: [Job], building: Building, jobs: [Job]) -> List<Account> {
  var years = accounts(building, jobs)
  for index, edit account in years {
    var prices = List<Int>()
    for i, part in building.parts {
      if held.has(Job { part: part.id, year: 2027 + index }) {
        prices.push(price(part, account.conditions[i]))
      }
    }

    account.bill = if prices.is_empty() { 0 } else { prices.sum() + building.scaffold_cost }
  }

  years
}

// The most that one building's grants could pay of its bills after a year, however they were spent.
// Any set of them pays at most what it holds, and the rest at most the bills in their years. The
// least of those limits can always be reached, as a largest flow equals a smallest cut.
pub fn most_payable(grants: [Grant], accounts: [Account], after: Int) -> Int {
  var least = Int.max_value()
  for set in 0..1 << grants.size {
    var limit = 0, rest = List<Grant>()
    for i, grant in grants {
      if ((set >> i) & 1) == 1 { limit += grant.amount } else { rest.push(grant) }
    }

    for year in after + 1..=2041 {
      if rest.any(grant => grant.from <= year <= grant.until) {
        limit += accounts[year - 2027].bill
      }
    }

    least = min(least, limit)
  }

  least
}

// A small museum in which money, weeks and open buildings all run short now and then.
pub fn random_museum(seed: u32) -> Museum {
  var dice = random.new(seed)
  count = 1 + dice.below(6)
  buildings = List.filled_by(count, i => random_building(i * 10, edit dice))
  budgets = List.filled_by(15, _ => Budget { money: dice.below(600_000), weeks: dice.below(20) })
  grants = List.filled_by(dice.below(4), i => {
    from = 2025 + dice.below(18)
    Grant {
      id: 100 + i,
      name: "Fund",
      building: dice.below(count) * 10,
      amount: dice.below(500_000),
      from,
      until: from + dice.below(8),
    }
  })

  var museum = museum_of(buildings, min_open: dice.below(count + 2), grants: grants)
  museum.budgets = budgets
  museum
}

// One or two buildings whose pins and grants crowd into the first years, and compete.
pub fn crowded_museum(seed: u32) -> Museum {
  var dice = random.new(seed)
  var buildings = List.filled_by(1 + dice.below(2), i => random_building(i * 10, edit dice))
  for edit building in buildings {
    for edit part in building.parts {
      year = 2027 + dice.below(5)
      if dice.below(2) == 0 { part.pins = [Pin { year, waits_from: year - dice.below(4) }] }
    }
  }

  grants = List.filled_by(1 + dice.below(4), i => {
    from = 2026 + dice.below(5)
    Grant {
      id: 100 + i,
      name: "Fund",
      building: dice.below(buildings.size) * 10,
      amount: dice.below(400_000),
      from,
      until: from + dice.below(5),
    }
  })

  var museum = museum_of(buildings, grants: grants)
  museum.budgets =
    List.filled_by(15, _ => Budget { money: dice.below(4) * 150_000, weeks: dice.below(30) })
  museum
}

// Buildings with no pins, whose parts are worn or leaking, and whose grants pay for some of them.
pub fn worn_museum(seed: u32) -> Museum {
  var dice = random.new(seed)
  var buildings = List.filled_by(1 + dice.below(3), i => random_building(i * 10, edit dice))
  for edit building in buildings {
    for edit part in building.parts {
      is_leaking = part.trade != :timber and dice.below(3) == 0
      part.condition = if is_leaking { dice.below(50) } else { 58 + dice.below(14) }
      part.decay = dice.below(4)
      part.pins = []
    }
  }

  grants = buildings.map(building => {
    from = 2027 + dice.below(2)
    amount = dice.below(400_000)
    grant_for(building.id, amount, from, from + dice.below(3), id: 100 + building.id)
  })

  var museum = museum_of(buildings, min_open: dice.below(buildings.size), grants: grants)
  museum.budgets =
    List.filled_by(15, _ => Budget { money: dice.below(300_000), weeks: dice.below(20) })
  museum
}

fn random_building(id: Int, edit dice: random.Rng) -> Building {
  parts = List.filled_by(dice.below(5), i => {
    year = 2027 + dice.below(15)
    pins: List<Pin> = if dice.below(4) == 0 {
      [Pin { year, waits_from: year - dice.below(6) }]
    } else {
      []
    }

    Part {
      id: id + 1 + i,
      name: "Part",
      trade: Trade.all[dice.below(3)],
      condition: dice.below(101),
      decay: dice.below(12),
      cost: dice.below(200_000),
      weeks: dice.below(8),
      pins,
    }
  })

  Building {
    id,
    name: "House",
    shape: :hut,
    scaffold_cost: dice.below(50_000),
    scaffold_weeks: dice.below(3),
    parts,
  }
}
