// The years that are closed, as they really went. Each has its own copy of the names and of the
// grants' terms, so it reads the same whatever is later renamed or removed.
import json { Json }
import ./museum { Condition, Grant, Kroner, Name, Year, most_kroner }

// The dearest timber costs this much once it's ruined.
pub const dearest = 3_100_000_000
pub type Price = Int where 0 <= it <= dearest

// `planned` is none for work that wasn't planned, and `real` for work that wasn't done.
pub data Cost { planned: Price?, real: Price? }

// `condition` is that spring's.
pub data Repair { part: Int, name: Name, condition: Condition, cost: Cost }

// One building's work in a year, whether it was planned, done or both.
pub data Visit { building: Int, name: Name, repairs: List<Repair>, scaffold: Cost }

// What a grant paid in a year, and what was left of it if it ended then.
pub data GrantYear { grant: Grant, building: Name, paid: Kroner, lapsed: Kroner }

// What closing a year added to the next one's money. It's below 0 for a sum that was taken off.
pub type Carried = Int where -most_kroner <= it <= most_kroner

pub data ClosedYear {
  year: Year,
  budget: Kroner,
  visits: List<Visit>,
  grants: List<GrantYear>,
  carried: Carried = 0,
}

pub ClosedYear is Json

// A file is tested by these claims as it's read, so they can't call std's spec functions, such as
// all_distinct, or pass a spec function by name.
pub type Record { pub readonly years: List<ClosedYear> }
  // allow(slow-guard): A record gains one entry a year, and is tested only as it's read.
  claim every closed in @years { closed.has_its_work_once() }
  // allow(slow-guard): Payments are compared with bills only as a record is read.
  claim every closed in @years { closed.pays_only_its_bills() }
  // allow(slow-guard): What was carried is tested only as a record is read.
  claim every closed in @years { closed.carries_only_its_difference() }
  // allow(slow-guard): The grants' terms are tested only as a record is read.
  claim every closed in @years {
    every it in closed.grants { had_kept_terms(@years, it.grant, closed.year) }
  }
  // allow(slow-guard): The grants' lapses are tested only as a record is read.
  claim every closed in @years {
    every it in closed.grants {
      it.is_settled(closed.year, it.grant.amount - paid_until(@years, it.grant.id, closed.year))
    }
  }

pub Record is Json

pub fn Record.new() -> Record { Record { years: [] } }

pub fn Record.with_year(self, closed: ClosedYear) -> Record {
  proved require @can_take(closed)
  claim identical(result.years, @years + [closed]) and result.runs_up_to(closed.year + 1)
  claim every grant: Int {
    paid(result.years, grant) == paid(@years, grant) + paid_in(closed.grants, grant)
  }

  Record { years: @years + [closed] }
}

// Whether this year adds up, and follows from those that are closed.
pub spec fn Record.can_take(self, closed: ClosedYear) -> Bool {
  @runs_up_to(closed.year)
    and closed.has_its_work_once()
    and closed.pays_only_its_bills()
    and closed.carries_only_its_difference()
    and every it in closed.grants {
      @agrees_with(it.grant)
        and it.is_within(it.grant, closed.year)
        and it.is_settled(closed.year, it.grant.amount - paid(@years, it.grant.id) - it.paid)
    }
}

// The years are in order, and the last is the one before `year`.
pub spec fn Record.runs_up_to(self, year: Int) -> Bool {
  every i, closed in @years { closed.year == year - @years.size + i }
}

pub spec fn ClosedYear.has_its_work_once(self) -> Bool {
  every i, visit in @visits {
    visit.is_whole() and every j in 0..i { visit.is_apart_from(@visits[j]) }
  }
}

// Each job was planned or done, and there's a scaffold just where there's work.
pub spec fn Visit.is_whole(self) -> Bool {
  @repairs.size > 0
    and (every i, it in @repairs {
      every j in 0..i { @repairs[j].part != it.part }
    })
    and (every it in @repairs { it.cost.planned is not none or it.cost.real is not none })
    and (@scaffold.planned is none) == (every it in @repairs { it.cost.planned is none })
    and (@scaffold.real is none) == (every it in @repairs { it.cost.real is none })
}

pub spec fn Visit.is_apart_from(self, other: Visit) -> Bool {
  @building != other.building and every repair in @repairs {
    every it in other.repairs { it.part != repair.part }
  }
}

// Each grant is there once, and a building's grants pay no more than its real bill.
pub spec fn ClosedYear.pays_only_its_bills(self) -> Bool {
  (every visit in @visits { granted_to(@grants, visit.building) <= real_bill(visit) })
    and every i, it in @grants {
      (every j in 0..i { @grants[j].grant.id != it.grant.id })
        and (it.paid == 0 or any visit in @visits { visit.building == it.grant.building })
    }
}

// The next year gains no more than this one left unspent, and loses no more than it overran by.
pub spec fn ClosedYear.carries_only_its_difference(self) -> Bool {
  unspent = @budget + @grants.sum(it => Int(it.paid)) - @visits.sum(it => real_bill(it))
  @carried == 0 or 0 < @carried <= unspent or unspent <= @carried < 0
}

// The grant isn't overspent, and if it has ended, what's `left` has lapsed.
pub spec fn GrantYear.is_settled(self, year: Int, left: Int) -> Bool {
  left >= 0 and @lapsed == if @grant.until <= year { left } else { 0 }
}

// Whether the grant had paid only as these terms allow up to `year`, and hadn't lapsed before it.
pub spec fn had_kept_terms(years: [ClosedYear], grant: Grant, year: Int) -> Bool {
  every closed in years {
    every it in closed.grants {
      it.grant.id != grant.id
        or closed.year > year
        or (it.is_within(grant, closed.year) and (it.lapsed == 0 or closed.year == year))
    }
  }
}

// Whether a grant on these terms could have paid what it did, and still be there.
pub spec fn Record.agrees_with(self, grant: Grant) -> Bool {
  paid(@years, grant.id) <= grant.amount and every closed in @years {
    every it in closed.grants {
      it.grant.id != grant.id or (it.is_within(grant, closed.year) and it.lapsed == 0)
    }
  }
}

// Whether what was paid in `year` went to this grant's building, in one of its years.
pub spec fn GrantYear.is_within(self, grant: Grant, year: Int) -> Bool {
  @paid == 0 or (@grant.building == grant.building and grant.from <= year <= grant.until)
}

pub spec fn paid(years: [ClosedYear], grant: Int) -> Int {
  years.sum(closed => paid_in(closed.grants, grant))
}

pub spec fn paid_until(years: [ClosedYear], grant: Int, year: Int) -> Int {
  years.sum(closed => if closed.year <= year { paid_in(closed.grants, grant) } else { 0 })
}

pub spec fn paid_in(grants: [GrantYear], grant: Int) -> Int {
  grants.sum(it => if it.grant.id == grant { Int(it.paid) } else { 0 })
}

pub spec fn granted_to(grants: [GrantYear], building: Int) -> Int {
  grants.sum(it => if it.grant.building == building { Int(it.paid) } else { 0 })
}

pub spec fn planned_bill(visit: Visit) -> Int {
  visit.repairs.sum(repair => Int(repair.cost.planned else 0)) + (visit.scaffold.planned else 0)
}

pub spec fn real_bill(visit: Visit) -> Int {
  visit.repairs.sum(repair => Int(repair.cost.real else 0)) + (visit.scaffold.real else 0)
}

// What the closed years have left of the grant.
pub fn Record.left_of(self, grant: Grant) -> Int {
  claim result == grant.amount - paid(@years, grant.id)

  grant.amount - @years.sum(closed => closed.paid_by(grant.id))
}

pub fn ClosedYear.paid_by(self, grant: Int) -> Int {
  claim result == paid_in(@grants, grant)

  @grants.sum(it => if it.grant.id == grant { Int(it.paid) } else { 0 })
}

pub data Payout { year: Int, amount: Int }

// What the grant paid in each closed year, oldest first.
pub fn Record.payouts(self, grant: Int) -> List<Payout> {
  claim result.sum(payout => payout.amount) == paid(@years, grant)

  @years
    .map(closed => Payout { year: closed.year, amount: closed.paid_by(grant) })
    .filter(payout => payout.amount != 0)
}

pub fn Record.last_repaired(self, part: Int) -> Int? {
  closed = try @years.last_where(year => {
    year.visits.any(visit => visit.repairs.any(it => it.part == part and it.cost.real is not none))
  })

  closed.year
}

pub fn Visit.real(self) -> Int {
  claim result == real_bill(self)

  @repairs.sum(repair => Int(repair.cost.real else 0)) + (@scaffold.real else 0)
}

pub fn ClosedYear.planned(self) -> Int {
  claim result == @visits.sum(planned_bill)

  @visits.sum(visit => {
    visit.repairs.sum(repair => Int(repair.cost.planned else 0)) + (visit.scaffold.planned else 0)
  })
}

pub fn ClosedYear.real(self) -> Int {
  claim result == @visits.sum(real_bill)

  @visits.sum(visit => visit.real())
}

pub fn ClosedYear.granted(self) -> Int { @grants.sum(it => Int(it.paid)) }

pub fn ClosedYear.own_money(self) -> Int {
  claim result + @grants.sum(it => Int(it.paid)) == @visits.sum(real_bill)

  @real() - @granted()
}

// What our own money is under the year's money. It's below 0 for an overrun.
pub fn ClosedYear.difference(self) -> Int { @budget - @own_money() }

// So the museum's own money is never below nothing.
pub proof fn grants_pay_no_more_than_the_year_cost(record: Record, closed: ClosedYear) {
  require record.years.has(closed)
  claim closed.grants.sum(it => Int(it.paid)) <= closed.visits.sum(real_bill)

  grants_go_to_their_visits(closed.grants, closed.visits)
}

proof fn grants_go_to_their_visits(grants: [GrantYear], visits: [Visit]) {
  require every i, visit in visits {
    every j in 0..i { visits[j].building != visit.building }
  }

  require every it in grants {
    it.paid == 0 or any visit in visits { visit.building == it.grant.building }
  }

  claim visits.sum(visit => granted_to(grants, visit.building)) == grants.sum(it => Int(it.paid))

  if grants.size > 0 {
    spec rest = grants[..grants.size - 1]
    spec last = grants[grants.size - 1]
    grants_go_to_their_visits(rest, visits)
    prove every building: Int {
      granted_to(grants, building)
        == granted_to(rest, building)
          + if last.grant.building == building { Int(last.paid) } else { 0 }
    }
  }
}
