// One building in one year: how it's found in spring, what's done that summer, and who pays.
import ./museum { Building, Part }
import ./rulebook
import ./wear

pub data Payment { grant: Int, amount: Size }

// `repairs` has the ids of the parts to repair, and is empty in a year with no work.
pub data BuildingYear { building: Building, repairs: List<Int> = [], payments: List<Payment> = [] }

pub fn BuildingYear.jobs(self) -> List<Part> {
  @building.parts.filter(part => @repairs.has(part.id))
}

// The planner asks this of every building for every bid, and most have no repairs.
pub fn BuildingYear.has_work(self) -> Bool {
  not @repairs.is_empty() and @building.parts.any(part => @repairs.has(part.id))
}

// All of a summer's jobs on a building share one scaffold.
pub fn BuildingYear.scaffolding(self) -> Int {
  if @has_work() { @building.scaffold_cost } else { 0 }
}

pub fn BuildingYear.bill(self) -> Int {
  claim result == rulebook.bill(self)

  if not @has_work() { return 0 }
  @jobs().sum(wear.price) + @building.scaffold_cost
}

pub fn BuildingYear.weeks(self) -> Int {
  claim result == rulebook.weeks(self)

  if not @has_work() { return 0 }
  @jobs().sum(part => Int(part.weeks)) + @building.scaffold_weeks
}

pub fn BuildingYear.granted(self) -> Int { @payments.sum(payment => Int(payment.amount)) }

pub fn BuildingYear.paid_by(self, grant: Int) -> Int {
  @payments.sum(payment => if payment.grant == grant { Int(payment.amount) } else { 0 })
}

pub fn BuildingYear.own_money(self) -> Int {
  claim result == rulebook.own_money(self)

  @bill() - @granted()
}

pub fn BuildingYear.is_safe(self) -> Bool {
  claim result == rulebook.is_safe(self)

  wear.is_safe(@building)
}

pub fn BuildingYear.is_open(self) -> Bool {
  claim result == rulebook.is_open(self)

  @is_safe() and not @jobs().any(part => part.trade.closes_building)
}

pub fn BuildingYear.next_spring(self) -> Building {
  claim rulebook.is_next_spring(self, result)

  // The forecast never credits a part with work that was done on another.
  claim result.parts.size == @building.parts.size
  claim every i, part in @building.parts {
    @repairs.has(part.id) or result.parts[i].condition <= max(0, part.condition - part.decay)
  }

  wear.weathered(wear.repaired(@building, @repairs))
}
