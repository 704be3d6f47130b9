// Checks a plan as an auditor would, from the survey and the plan's jobs and payments. It repeats
// the sums on purpose, and calls none of the code that prices work, ages a part or judges a limit.
import ./museum { Building, Grant, Part }
import ./plan { Job, Plan }
import ./season { Limit }

// One building's year.
pub data Account { conditions: List<Int>, bill: Int, weeks: Int, is_safe: Bool, is_open: Bool }

pub fn price(part: Part, condition: Int) -> Int {
  part.cost * (100 + max(0, 70 - condition) * [1, 2, 3][Int(part.trade)]) / 100
}

// The plan's fifteen years, and the spring after them.
pub fn accounts(building: Building, jobs: [Job]) -> List<Account> {
  var conditions = building.parts.map(part => Int(part.condition)), years = List<Account>()
  for year in 2027..=2042 {
    var account = Account { conditions, bill: 0, weeks: 0, is_safe: true, is_open: true }
    for i, part in building.parts {
      if part.trade == :timber and conditions[i] <= 20 {
        (account.is_safe, account.is_open) = (false, false)
      }

      if not jobs.has(Job { part: part.id, year }) { continue }
      account.bill += price(part, conditions[i])
      account.weeks += part.weeks
      if part.trade != :tar { account.is_open = false }
      conditions[i] = 100
    }

    if building.parts.any(part => jobs.has(Job { part: part.id, year })) {
      account.bill += building.scaffold_cost
      account.weeks += building.scaffold_weeks
    }

    years.push(account)
    pass_winter(building.parts, edit conditions)
  }

  years
}

fn pass_winter(parts: [Part], edit conditions: List<Int>) {
  var water = 0
  for i, part in parts {
    if part.trade == :turf { water = max(water, (54 - conditions[i]) / 5) }
    if part.trade == :tar { water = max(water, (64 - conditions[i]) / 15) }
  }

  for i, part in parts {
    conditions[i] =
      max(0, conditions[i] - part.decay - if part.trade == :timber { water } else { 0 })
  }
}

// Whether the job's part would be below 55 next spring, if all of `jobs` were done but that one.
pub fn is_due(job: Job, building: Building, jobs: [Job]) -> Bool {
  place = building.parts.find_where(it => it.id == job.part) else panic("it's another building's")
  accounts(building, jobs.filter(it => it != job))[job.year + 1 - 2027].conditions[place] < 55
}

pub fn pinned_jobs(building: Building) -> List<Job> {
  building.parts.flat_map(part => part.pins.map(pin => Job { part: part.id, year: pin.year }))
}

// The building's years as they're forecast with `jobs` done, but billed only for those in `held`.
pub fn billed_for(held: [Job], building: Building, jobs: [Job]) -> List<Account> {
  var years = accounts(building, jobs)
  for index, edit account in years {
    var prices = List<Int>()
    for i, part in building.parts {
      if held.has(Job { part: part.id, year: 2027 + index }) {
        prices.push(price(part, account.conditions[i]))
      }
    }

    account.bill = if prices.is_empty() { 0 } else { prices.sum() + building.scaffold_cost }
  }

  years
}

// The most that one building's grants could pay of its bills after a year, however they were spent.
// Any set of them pays at most what it holds, and the rest at most the bills in their years. The
// least of those limits can always be reached, as a largest flow equals a smallest cut.
pub fn most_payable(grants: [Grant], years: [Account], after: Int) -> Int {
  var least = Int.max_value()
  for set in 0..1 << grants.size {
    var limit = 0, rest = List<Grant>()
    for i, grant in grants {
      if ((set >> i) & 1) == 1 { limit += grant.amount } else { rest.push(grant) }
    }

    for year in after + 1..=2041 {
      if rest.any(grant => grant.from <= year <= grant.until) { limit += years[year - 2027].bill }
    }

    least = min(least, limit)
  }

  least
}

// A part in a year when it's neither repaired nor waiting, though the year has room for it too.
// `granted` is what the building's grants could then pay in all, and `bill` is without the part.
pub data Undone { job: Job, position: Size, part: Part, price: Int, bill: Int, granted: Int }

pub fn undone(plan: Plan) -> List<Undone> {
  (museum, jobs) = (plan.museum, plan.jobs())
  books = museum.buildings.map(building => accounts(building, jobs))
  var found = List<Undone>()
  for index, season in plan.seasons {
    (year, budget) = (books.map(it => it[index]), museum.budgets[index])
    for position, building in museum.buildings {
      for place, part in building.parts {
        job = Job { part: part.id, year: season.year }
        if jobs.has(job) or part.pins.any(it => it.waits_from <= job.year < it.year) { continue }
        (before, after) = (year[position], accounts(building, jobs + [job])[index])
        granted = grant_money(plan, building, job)
        others = year.sum(it => it.bill)
          - before.bill
          - season.granted()
          + season.entries[position].granted()
        has_room = others + max(0, after.bill - granted) <= budget.money
          and year.sum(it => it.weeks) - before.weeks + after.weeks <= budget.weeks
          and (after.is_open == before.is_open or year.count(it => it.is_open) > museum.min_open)
        if not has_room { continue }
        condition = before.conditions[place]
        found.push(Undone {
          job,
          position,
          part: Part { ..part, condition },
          price: price(part, condition),
          bill: before.bill,
          granted,
        })
      }
    }
  }

  found
}

// What the grants could pay for the building in the job's year, if that's done too. It's what they
// have beyond the need of later pins, though this year's pins come before those.
fn grant_money(plan: Plan, building: Building, job: Job) -> Int {
  (year, index) = (job.year, job.year - 2027)
  grants = plan.museum.grants
    .filter(it => it.building == building.id and it.until >= year)
    .map(it => Grant {
      ..it,
      amount: it.amount - plan.seasons[..index].sum(past => past.paid_by(it.id)),
    })

  coming = grants.filter(it => it.from > year)
  running = grants.sum(it => Int(it.amount)) - coming.sum(it => Int(it.amount))
  if running == 0 { return 0 }
  pins = pinned_jobs(building)
  jobs = plan.jobs().filter(it => it.year <= year) + [job] + pins.filter(it => it.year > year)
  later = billed_for(pins.filter(it => not plan.freed.has(it)), building, jobs)
  held = most_payable(grants, later, after: year) - most_payable(coming, later, after: year)
  for_pins = billed_for(pins.filter(it => jobs.has(it)), building, jobs)[index].bill
  max(running - held, min(running, for_pins))
}

// The limits that the job's year would break, with just this job and the pins that it keeps.
pub fn broken_limits(plan: Plan, job: Job) -> List<Limit> {
  (museum, index) = (plan.museum, job.year - 2027)
  jobs = plan.jobs().filter(it => it.year < job.year or museum.has_pin(it.part, it.year)) + [job]
  var money = 0, weeks = 0, open = 0, safe = 0
  for building in museum.buildings {
    account = accounts(building, jobs)[index]
    grants = museum.grants.filter(it => it.covers(building.id, job.year))
    left = grants.sum(it => it.amount - plan.seasons[..index].sum(past => past.paid_by(it.id)))
    money += max(0, account.bill - left)
    weeks += account.weeks
    if account.is_open { open += 1 }
    if account.is_safe { safe += 1 }
  }

  var limits = List<Limit>()
  if money > museum.budgets[index].money { limits.push(:money) }
  if weeks > museum.budgets[index].weeks { limits.push(:weeks) }
  if open < min(museum.min_open, safe) { limits.push(:open_buildings) }
  limits
}

// The building's bills, and what its other parts would cost to put right once the plan is over.
// The part's other repairs are left out, as README.md says.
pub fn outlay(building: Building, jobs: [Job], job: Job) -> Int {
  years = accounts(building, jobs)
  var total = years[..15].sum(it => it.bill)
  for i, part in building.parts {
    if part.id != job.part {
      total += price(part, years[15].conditions[i])
    } else {
      others = jobs.filter(it => it.part == job.part and it != job)
      total -= others.sum(it => price(part, years[it.year - 2027].conditions[i]))
    }
  }

  total
}
