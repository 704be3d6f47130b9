// A plan, built a year at a time. Its claims are the museum's rules, and only this file can change
// one, so a planner may try whatever it likes.
import json { Json }
import ./building_year { BuildingYear, Payment }
import ./museum { Grant, Museum, years_planned }
import ./rulebook
import ./season { Limit, Season }

pub type Plan { pub readonly museum: Museum, pub readonly seasons: List<Season> }
  claim 1 <= @seasons.size <= years_planned
  // Each season is held to the limits that the curator gave for its year.
  claim every i, season in @seasons {
    season.year == @museum.first_year + i
      and season.budget == @museum.budgets[i]
      and season.min_open == @museum.min_open
      and season.entries.size == @museum.buildings.size
  }
  // The forecast starts from the survey, and only repairs and winters change it.
  claim every at, entry in @seasons[0].entries { identical(entry.building, @museum.buildings[at]) }
  claim every i in 1..@seasons.size {
    every at, entry in @seasons[i].entries {
      rulebook.is_next_spring(@seasons[i - 1].entries[at], entry.building)
    }
  }
  // A grant is spent only on its named building, and in its years.
  claim every season in @seasons {
    every entry in season.entries {
      every payment in entry.payments {
        any grant in @museum.grants {
          grant.id == payment.grant
            and grant.building == entry.building.id
            and grant.from <= season.year <= grant.until
        }
      }
    }
  }
  // No building is paid more than its bill, which would leave grant money over for the others.
  claim every season in @seasons {
    every entry in season.entries { rulebook.granted(entry) <= rulebook.bill(entry) }
  }
  claim every grant in @museum.grants { spent(@seasons, grant.id) <= grant.amount }

pub spec fn spent(seasons: [Season], grant: Int) -> Int {
  seasons.sum(season => spent_in(season, grant))
}

pub spec fn spent_in(season: Season, grant: Int) -> Int {
  season.entries.sum(entry => spent_on(entry, grant))
}

pub spec fn spent_on(entry: BuildingYear, grant: Int) -> Int {
  entry.payments.sum(payment => if payment.grant == grant { Int(payment.amount) } else { 0 })
}

// A plan that has only its first season, with no work in it.
pub fn Plan.new(take museum: Museum) -> Plan {
  claim identical(result.museum, museum) and result.seasons.size == 1

  first = Season(museum.first_year, museum.budgets[0], museum.min_open, museum.buildings)
  Plan { museum, seasons: [first] }
}

// The season that's being planned.
pub fn Plan.current(self) -> read Season { @seasons[@seasons.size - 1] }

pub fn Plan.left_of(self, grant: Grant) -> Int {
  claim result == grant.amount - spent(@seasons, grant.id)

  grant.amount - @seasons.sum(season => season.paid_by(grant.id))
}

// Lets a winter pass, and opens the next season.
pub fn Plan.advance(edit self) {
  require @seasons.size < years_planned
  claim identical(@museum, old @museum) and @seasons.size == old @seasons.size + 1

  buildings = @current().entries.map(entry => entry.next_spring())
  index = @seasons.size
  @seasons.push(
    Season(@museum.first_year + index, @museum.budgets[index], @museum.min_open, buildings)
  )
  prove every grant: Int { spent_in(@current(), grant) == 0 }
}

// Sets the current season's work on the building at `position`, or fails with the limit that
// stops it.
pub fn Plan.book(edit self, position: Size, take repairs: List<Int>, take payments: List<Payment>) {
  require position < @museum.buildings.size
  claim identical(@museum, old @museum) and @seasons.size == old @seasons.size
  claim if fails {
    identical(self, old self)
  } else {
    @current().entries[position].repairs == repairs
  }

  work = BuildingYear { building: @current().entries[position].building, repairs, payments }
  if not @can_grant(position, work) { fail Limit.grant }
  @seasons[@seasons.size - 1].book(position, work)
  prove every grant: Int {
    spent_in(@current(), grant) - spent_on(@current().entries[position], grant)
      == spent_in(old @current(), grant) - spent_on(old @current().entries[position], grant)
  }

  prove every grant: Int {
    spent(@seasons, grant) - spent_in(@current(), grant)
      == spent(old @seasons, grant) - spent_in(old @current(), grant)
  }
}

fn Plan.can_grant(self, position: Size, work: BuildingYear) -> Bool {
  year = @current().year
  replaced = @current().entries[position]
  is_entitled = work.payments.all(payment => {
    @museum.grants.any(grant => grant.id == payment.grant and grant.covers(work.building.id, year))
  })

  is_covered = @museum.grants.all(grant => {
    more = work.paid_by(grant.id) - replaced.paid_by(grant.id)
    more <= 0 or more <= @left_of(grant)
  })

  is_entitled and is_covered and work.granted() <= work.bill()
}

// A repair, named by its part's id and its year.
pub data Job { part: Int, year: Int }
pub Job is Json

pub fn Plan.jobs(self) -> List<Job> {
  @seasons.flat_map(season => {
    season.entries.flat_map(entry => entry.repairs.map(part => Job { part, year: season.year }))
  })
}
