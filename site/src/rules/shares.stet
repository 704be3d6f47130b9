// Each job's share of its building's scaffold and grant money. The year's list, the CSV and the
// grants' cards all take their figures from here.
import ./building_year { BuildingYear }
import ./museum { Part }
import ./plan { Job, Plan }
import ./rulebook
import ./wear

// `granted` is what the job gets from all of the grants together.
pub data Share {
  part: Part,
  is_pinned: Bool,
  repair: Int,
  scaffolding: Int,
  shares_scaffold: Bool,
  granted: Int,
  weeks: Int,
}

// The jobs in the order that they're paid: the pinned ones and then the others, each group in the
// order of the building's parts. The first carries the scaffold that the others share.
pub fn of(entry: BuildingYear, year: Int) -> List<Share> {
  claim every later, share in result {
    every earlier in 0..later {
      ahead = result[earlier]
      (ahead.is_pinned or not share.is_pinned)
        and (ahead.granted == ahead.repair + ahead.scaffolding or share.granted == 0)
    }
  }

  claim every share in result {
    share.is_pinned == share.part.is_pinned_in(year) and share.repair == rulebook.price(share.part)
  }

  claim every share in result { 0 <= share.granted <= share.repair + share.scaffolding }
  claim result.sum(share => share.granted) == min(rulebook.granted(entry), rulebook.bill(entry))
  claim is_permutation(result.map(share => share.part), rulebook.jobs(entry))
  claim every place, share in result {
    share.shares_scaffold == (place > 0)
      and share.weeks
        == share.part.weeks + (if place > 0 { 0 } else { entry.building.scaffold_weeks })
      and share.scaffolding == if place > 0 { 0 } else { entry.building.scaffold_cost }
  }

  claim result.sum(share => share.repair + share.scaffolding) == rulebook.bill(entry)
  claim result.sum(share => share.weeks) == rulebook.weeks(entry)

  queue = entry.jobs().sorted_by(part => not part.is_pinned_in(year))
  var left = entry.granted(), found = List<Share>()
  for place, part in queue {
    invariant found.size == place
    invariant every i, share in found { share.is_pinned == queue[i].is_pinned_in(year) }
    invariant every share in found {
      share.granted == share.repair + share.scaffolding or left == 0
    }

    invariant identical(found.map(share => share.part), queue[..place])
    invariant found.sum(share => share.repair + share.scaffolding)
      == queue[..place].sum(rulebook.price)
        + if place > 0 { entry.building.scaffold_cost } else { 0 }
    invariant found.sum(share => share.weeks)
      == queue[..place].sum(it => Int(it.weeks))
        + if place > 0 { entry.building.scaffold_weeks } else { 0 }
    invariant found.sum(share => share.granted) + left == entry.granted()
    invariant left == max(
      0,
      entry.granted()
        - queue[..place].sum(rulebook.price)
        - if place > 0 { entry.scaffolding() } else { 0 },
    )

    (is_pinned, repair, shares_scaffold) = (part.is_pinned_in(year), wear.price(part), place > 0)
    scaffolding = if shares_scaffold { 0 } else { entry.scaffolding() }
    granted = min(left, repair + scaffolding)
    weeks = part.weeks + if shares_scaffold { 0 } else { entry.building.scaffold_weeks }
    found.push(Share { part, is_pinned, repair, scaffolding, shares_scaffold, granted, weeks })
    left -= granted
  }

  found
}

pub data PaidJob { job: Job, amount: Int }

// The jobs that get money from the grant, in the order that they get it.
pub fn jobs_paid_by(plan: Plan, grant: Int) -> List<PaidJob> {
  plan.seasons.flat_map(season => {
    season.entries.flat_map(entry => paid_in(entry, season.year, grant))
  })
}

// A building's payments are spent one after another, so this one goes to the jobs that are still
// short once those before it have been shared out.
fn paid_in(entry: BuildingYear, year: Int, grant: Int) -> List<PaidJob> {
  at = entry.payments.find_where(payment => payment.grant == grant) else return []
  before = of(BuildingYear { ..entry, payments: entry.payments[..at] }, year)
  after = of(BuildingYear { ..entry, payments: entry.payments[..at + 1] }, year)
  var found = List<PaidJob>()
  for place, share in after {
    amount = share.granted - before[place].granted
    if amount > 0 {
      found.push(PaidJob { job: Job { part: share.part.id, year }, amount })
    }
  }

  found
}
