// One year's work on the whole museum, which can't go beyond that year's means.
import ./building_year { BuildingYear }
import ./museum { Budget, Building, Trade }
import ./rulebook
import ./wear

// The limit that stops a piece of work.
pub type Limit = money | weeks | open_buildings | grant

pub type Season {
  pub readonly year: Int,
  pub readonly budget: Budget,
  pub readonly min_open: Int,
  pub readonly entries: List<BuildingYear>,
}
  claim @entries.sum(rulebook.own_money) <= @budget.money
  claim @entries.sum(rulebook.weeks) <= @budget.weeks
  // Decay alone may close too many buildings, and then the work closes no more.
  claim @entries.count(rulebook.is_open) >= min(@min_open, @entries.count(rulebook.is_safe))

// A season with no work in it yet.
pub fn Season.new(year: Int, budget: Budget, min_open: Int, buildings: [Building]) -> Season {
  claim result.year == year and result.budget == budget and result.min_open == min_open
  claim result.entries.size == buildings.size
  claim every i, entry in result.entries {
    identical(entry.building, buildings[i])
      and entry.repairs.is_empty()
      and entry.payments.is_empty()
  }

  Season { year, budget, min_open, entries: buildings.map(building => BuildingYear { building }) }
}

pub fn Season.own_money(self) -> Int {
  claim result == @entries.sum(rulebook.own_money)

  @entries.sum(entry => entry.own_money())
}

pub fn Season.granted(self) -> Int {
  claim result == @entries.sum(rulebook.granted)

  @entries.sum(entry => entry.granted())
}

pub fn Season.paid_by(self, grant: Int) -> Int { @entries.sum(entry => entry.paid_by(grant)) }

pub fn Season.weeks(self) -> Int {
  claim result == @entries.sum(rulebook.weeks)

  @entries.sum(entry => entry.weeks())
}

pub fn Season.open_count(self) -> Int {
  claim result == @entries.count(rulebook.is_open)

  @entries.count(entry => entry.is_open())
}

// The first limit that would be broken if `work` took the place of the entry at `position`.
pub fn Season.limit_on(self, position: Size, work: BuildingYear) -> Limit? {
  // Work that keeps the rules is never turned away.
  spec after = @entries.with_item_at(position, work)
  claim if identical(work.building, @entries[position].building) {
    (result is none)
      == (after.sum(rulebook.own_money) <= @budget.money
        and after.sum(rulebook.weeks) <= @budget.weeks
        and after.count(rulebook.is_open) >= min(@min_open, @entries.count(rulebook.is_open)))
  }

  Limit.all.first_where(limit => @breaks(limit, position, work))
}

// Whether this limit would be broken if `work` took the place of the entry at `position`.
pub fn Season.breaks(self, limit: Limit, position: Size, work: BuildingYear) -> Bool {
  spec after = @entries.with_item_at(position, work)
  claim if identical(work.building, @entries[position].building) {
    result == match limit {
      :money => after.sum(rulebook.own_money) > @budget.money
      :weeks => after.sum(rulebook.weeks) > @budget.weeks
      :open_buildings =>
        after.count(rulebook.is_open) < min(@min_open, @entries.count(rulebook.is_open))
      :grant => false
    }
  }

  current = @entries[position]
  match limit {
    :money => @own_money() - current.own_money() + work.own_money() > @budget.money
    :weeks => @weeks() - current.weeks() + work.weeks() > @budget.weeks
    :open_buildings => current.is_open() and not work.is_open() and @open_count() <= @min_open
    :grant => false  // Grants outlast a season, so the plan judges those.
  }
}

pub fn Season.book(edit self, position: Size, take work: BuildingYear) {
  proved require position < @entries.size and identical(work.building, @entries[position].building)
  claim succeeds == (old @limit_on(position, work) is none)
  claim if fails { identical(self, old self) } else { identical(@entries[position], work) }

  if @limit_on(position, work) is some(limit) { fail limit }
  @entries[position] = work
}

pub fn Season.job_count(self) -> Int { @entries.sum(entry => entry.repairs.size) }

pub fn Season.scaffolding(self) -> Int { @entries.sum(entry => entry.scaffolding()) }

pub fn Season.spent_on(self, trade: Trade) -> Int {
  @entries.sum(entry => entry.jobs().filter(part => part.trade == trade).sum(wear.price))
}
