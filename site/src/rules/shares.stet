// Each job's share of its building's scaffold and grant money. The year's list, the CSV and the
// grants' cards all take their figures from here.
import ./building_year { BuildingYear }
import ./museum { Museum, Part }
import ./plan { Job, Plan, spent, spent_in, spent_on }
import ./rulebook
import ./wear

// `granted` is what the job gets from all of the grants together.
pub data Share {
  part: Part,
  is_pinned: Bool,
  repair: Int,
  scaffolding: Int,
  shares_scaffold: Bool,
  granted: Int,
  weeks: Int,
}

// The jobs in the order that they're paid: the pinned ones and then the others, each group in the
// order of the building's parts. The first carries the scaffold that the others share.
pub fn of(entry: BuildingYear, year: Int) -> List<Share> {
  claim every later, share in result {
    every earlier in 0..later {
      ahead = result[earlier]
      (ahead.is_pinned or not share.is_pinned)
        and (ahead.granted == ahead.repair + ahead.scaffolding or share.granted == 0)
    }
  }

  claim every share in result {
    share.is_pinned == share.part.is_pinned_in(year) and share.repair == rulebook.price(share.part)
  }

  claim every share in result { 0 <= share.granted <= share.repair + share.scaffolding }
  claim result.sum(share => share.granted) == min(rulebook.granted(entry), rulebook.bill(entry))
  claim is_permutation(result.map(share => share.part), rulebook.jobs(entry))
  claim every place, share in result {
    share.shares_scaffold == (place > 0)
      and share.weeks
        == share.part.weeks + (if place > 0 { 0 } else { entry.building.scaffold_weeks })
      and share.scaffolding == if place > 0 { 0 } else { entry.building.scaffold_cost }
  }

  claim result.sum(share => share.repair + share.scaffolding) == rulebook.bill(entry)
  claim result.sum(share => share.weeks) == rulebook.weeks(entry)

  queue = entry.jobs().sorted_by(part => not part.is_pinned_in(year))
  var left = entry.granted(), found = List<Share>()
  for place, part in queue {
    invariant found.size == place
    invariant every i, share in found { share.is_pinned == queue[i].is_pinned_in(year) }
    invariant every share in found {
      share.granted == share.repair + share.scaffolding or left == 0
    }

    invariant identical(found.map(share => share.part), queue[..place])
    invariant found.sum(share => share.repair + share.scaffolding)
      == queue[..place].sum(rulebook.price)
        + if place > 0 { entry.building.scaffold_cost } else { 0 }
    invariant found.sum(share => share.weeks)
      == queue[..place].sum(it => Int(it.weeks))
        + if place > 0 { entry.building.scaffold_weeks } else { 0 }
    invariant found.sum(share => share.granted) + left == entry.granted()
    invariant left == max(
      0,
      entry.granted()
        - queue[..place].sum(rulebook.price)
        - if place > 0 { entry.scaffolding() } else { 0 },
    )

    (is_pinned, repair, shares_scaffold) = (part.is_pinned_in(year), wear.price(part), place > 0)
    scaffolding = if shares_scaffold { 0 } else { entry.scaffolding() }
    granted = min(left, repair + scaffolding)
    weeks = part.weeks + if shares_scaffold { 0 } else { entry.building.scaffold_weeks }
    found.push(Share { part, is_pinned, repair, scaffolding, shares_scaffold, granted, weeks })
    left -= granted
  }

  found
}

pub data PaidJob { job: Job, amount: Int }

// The jobs that get money from the grant, in the order that they get it.
pub fn jobs_paid_by(plan: Plan, grant: Int) -> List<PaidJob> {
  // The card adds up to what the grant spent.
  claim result.sum(paid => paid.amount) == spent(plan.seasons, grant)

  // A funder is shown only work that's in the plan, on its own building and in its own years.
  claim every paid in result { paid.amount > 0 and plan.has_job(paid.job) }
  claim every paid in result { is_under(paid.job, grant, plan.museum) }

  var found = List<PaidJob>()
  for index in 0..plan.seasons.size { found.append(paid_in_season(plan, index, grant)) }

  found
}

fn paid_in_season(plan: Plan, index: Size, grant: Int) -> List<PaidJob> {
  claim result.sum(paid => paid.amount) == spent_in(plan.seasons[index], grant)
  claim every paid in result { paid.amount > 0 and plan.has_job(paid.job) }
  claim every paid in result { is_under(paid.job, grant, plan.museum) }

  season = plan.seasons[index]
  proof plan.keeps_ids(index)
  var found = List<PaidJob>()
  for at, entry in season.entries {
    invariant found.sum(paid => paid.amount) == season.entries[..at].sum(it => spent_on(it, grant))

    more = paid_in(entry, season.year, grant)
    prove every paid in more { plan.museum.buildings[at].has_parts([paid.job.part]) }
    prove every paid in more { is_under(paid.job, grant, plan.museum) }
    found.append(more)
  }

  found
}

spec fn is_under(job: Job, id: Int, museum: Museum) -> Bool {
  any grant in museum.grants {
    grant.id == id and grant.from <= job.year <= grant.until and any building in museum.buildings {
      building.id == grant.building and building.has_parts([job.part])
    }
  }
}

// A building's payments are spent one after another, so this one goes to the jobs that are still
// short once those before it have been shared out.
fn paid_in(entry: BuildingYear, year: Int, grant: Int) -> List<PaidJob> {
  proved require entry.payments.all_distinct(payment => payment.grant)
  proved require rulebook.granted(entry) <= rulebook.bill(entry)
  claim result.sum(paid => paid.amount) == spent_on(entry, grant)
  claim every paid in result {
    paid.amount > 0 and paid.job.year == year and entry.repairs.has(paid.job.part)
  }

  claim result.is_empty() or any payment in entry.payments { payment.grant == grant }

  at = entry.payments.find_where(payment => payment.grant == grant) else return []
  from = entry.payments[..at].sum(payment => Int(payment.amount))
  until = from + entry.payments[at].amount
  prove spent_on(entry, grant) == entry.payments[at].amount
  prove 0 <= from <= until <= rulebook.granted(entry)
  queue = of(entry, year)
  var shared_out = 0, found = List<PaidJob>()
  for place, share in queue {
    invariant shared_out == queue[..place].sum(it => it.granted)
    invariant found.sum(paid => paid.amount) == max(0, min(shared_out, until) - from)

    amount = min(shared_out + share.granted, until) - max(shared_out, from)
    if amount > 0 {
      found.push(PaidJob { job: Job { part: share.part.id, year }, amount })
    }

    shared_out += share.granted
  }

  found
}
