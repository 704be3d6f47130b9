// What the curator enters: the buildings and their parts, each year's means, and the grants.
import json { Json }
import ./record { Record }

pub const years_planned = 15
pub const as_new = 100
pub const most_kroner = 1_000_000_000

pub type Name = Text where not it.is_blank(), "Enter a name."
pub type Year = Int where 1000 <= it <= 9999, "Enter a year with four digits."
pub type Condition = Int where 0 <= it <= as_new, "Enter a condition from 0 to 100."
pub type Decay = Int where 0 <= it <= as_new, "Enter 0 to 100 points a year."
pub type Kroner = Int where 0 <= it <= most_kroner, "Enter 0 to 1,000,000,000 kroner."
pub type Weeks = Int where 0 <= it <= 10_000, "Enter 0 to 10,000 whole weeks."

// `surcharge` is the percent that each point of damage adds to a repair.
pub table Trade | label: Str     | surcharge: Int | closes_building: Bool {
  tar           | "Tarring"      | 1              | false
  turf          | "Turf roofing" | 2              | true
  timber        | "Timber"       | 3              | true
}

// A building's shape decides only how it's drawn.
pub table Shape | label: Str {
  farmhouse     | "Farmhouse"
  storehouse    | "Storehouse"
  barn          | "Barn"
  hut           | "Hut or workshop"
  mill          | "Mill"
  church        | "Church"
}

// A repair that the curator has fixed in `year`. The planner leaves the part alone from
// `waits_from` until then, or it would just put a postponed job back where it was.
pub data Pin { year: Int, waits_from: Int }

// `cost` is the price of a repair that's made in time, before any damage adds to it.
pub data Part {
  key id: Int,
  name: Name,
  trade: Trade,
  condition: Condition,
  decay: Decay,
  cost: Kroner,
  weeks: Weeks,
  pins: List<Pin> = [],
}

pub data Building {
  key id: Int,
  name: Name,
  shape: Shape,
  scaffold_cost: Kroner,
  scaffold_weeks: Weeks,
  parts: List<Part> = [],
}

pub data Grant { key id: Int, name: Name, building: Int, amount: Kroner, from: Year, until: Year }

pub data Budget { money: Kroner, weeks: Weeks }
pub type Budgets = List<Budget> where it.size == years_planned, "There must be fifteen budgets."

// The parts' conditions are those of the spring of `first_year`. Only this file can change the
// buildings, the grants and the record, and saved text that breaks a claim isn't read.
pub type Museum {
  pub name: Name,
  pub readonly first_year: Year,
  pub budgets: Budgets,
  pub min_open: Size,
  pub readonly buildings: List<Building> = [],
  pub readonly grants: List<Grant> = [],
  pub readonly record: Record = Record(),
}
  // All fifteen years have four digits, so that a grant can name any of them.
  claim @first_year + 14 <= 9999
  claim every grant in @grants { grant.from <= grant.until }
  // allow(slow-guard): Ids are tested only as a museum is read, which is quicker than planning it.
  claim have_own_ids(@buildings)
  // allow(slow-guard): The grants' ids and buildings are tested only as a museum is read.
  claim are_for(@grants, @buildings)
  claim every building in @buildings { building.has_pins_that_fit(@first_year) }
  claim @record.runs_up_to(@first_year)
  // allow(slow-guard): The grants are compared with the record only as a museum is read.
  claim every grant in @grants { @record.agrees_with(grant) }
  // No edit changes a closed year.
  claim every method { identical(@record, old @record) }

pub Museum is Json

// Repairs and payments go by id. Buildings, parts and grants share one series, and no two have the
// same.
pub spec fn have_own_ids(buildings: [Building]) -> Bool {
  every i, building in buildings {
    building.has_own_ids()
      and every j, other in buildings { i == j or building.is_apart_from(other) }
  }
}

// Each grant has its own id, and names a building that's there.
pub spec fn are_for(grants: [Grant], buildings: [Building]) -> Bool {
  every i, grant in grants {
    (every j in 0..i { grants[j].id != grant.id })
      and (every building in buildings { not building.uses(grant.id) })
      and any building in buildings { building.id == grant.building }
  }
}

pub spec fn Building.uses(self, id: Int) -> Bool {
  @id == id or any part in @parts { part.id == id }
}

pub spec fn Building.has_parts(self, ids: [Int]) -> Bool {
  every id in ids {
    any part in @parts { part.id == id }
  }
}

pub spec fn Building.has_own_ids(self) -> Bool {
  every i, part in @parts {
    part.id != @id and every j in 0..i { @parts[j].id != part.id }
  }
}

pub spec fn Building.is_apart_from(self, other: Building) -> Bool {
  not other.uses(@id) and every part in @parts { not other.uses(part.id) }
}

// Whether this is `other` in another year, as far as ids go.
pub spec fn Building.has_ids_of(self, other: Building) -> Bool {
  @id == other.id
    and @parts.size == other.parts.size
    and every i, part in @parts { part.id == other.parts[i].id }
}

pub proof fn ids_carry_over(museum: Museum, later: [Building], grants: [Grant]) {
  require later.size == museum.buildings.size
  require every at, building in later { building.has_ids_of(museum.buildings[at]) }
  require are_for(grants, museum.buildings)
  claim have_own_ids(later) and are_for(grants, later)
}

pub spec fn Building.has_pins_that_fit(self, first_year: Int) -> Bool {
  every part in @parts { pins_fit(part.pins, first_year) }
}

// A part's pins are in the plan's years, and no two are in the same one.
pub spec fn pins_fit(pins: [Pin], first_year: Int) -> Bool {
  every i, pin in pins {
    first_year <= pin.year < first_year + 15 and every j in 0..i { pins[j].year != pin.year }
  }
}

// Why a building or a grant can't go into the museum.
pub type Misfit =
  | id_taken
  | no_such_building
  | backward_years
  | bad_pin
  | has_paid_more
  | has_paid_elsewhere
  | has_paid_in_other_years

pub fn Museum.new(
  take name: Name,
  first_year: Year,
  take budgets: Budgets,
  min_open: Size = 0,
  take buildings: List<Building> = [],
  take grants: List<Grant> = [],
  take record: Record = Record(),
) -> Museum {
  proved require first_year + 14 <= 9999 and every grant in grants { grant.from <= grant.until }
  proved require have_own_ids(buildings) and are_for(grants, buildings)
  proved require every building in buildings { building.has_pins_that_fit(first_year) }
  proved require record.runs_up_to(first_year)
  proved require every grant in grants { record.agrees_with(grant) }

  Museum { name, first_year, budgets, min_open, buildings, grants, record }
}

pub fn Museum.last_year(self) -> Int { @first_year + years_planned - 1 }

pub fn Museum.can_move_on(self) -> Bool { Year.of(@last_year() + 1) is not none }

pub fn Part.is_pinned_in(self, year: Int) -> Bool { @pins.any(pin => pin.year == year) }

pub fn Building.has_pin(self, part: Int, year: Int) -> Bool {
  @parts.any(it => it.id == part and it.is_pinned_in(year))
}

pub fn Museum.has_pin(self, part: Int, year: Int) -> Bool {
  @buildings.any(building => building.has_pin(part, year))
}

pub fn Grant.covers(self, building: Int, year: Int) -> Bool {
  @building == building and @from <= year <= @until
}

// Whether this pin keeps the planner from repairing its part in `year`.
pub fn Pin.is_awaited_in(self, year: Int) -> Bool { @waits_from <= year < @year }

pub fn Part.is_waiting_in(self, year: Int) -> Bool { @pins.any(pin => pin.is_awaited_in(year)) }

pub fn Museum.position_of(self, building: Int) -> Size? {
  @buildings.find_where(it => it.id == building)
}

pub fn Museum.building_of(self, part: Int) -> read Building? {
  @buildings.first_where(building => building.has_part(part))
}

pub fn Museum.part(self, id: Int) -> read Part? {
  (position, index) = try @place_of(id)
  @buildings[position].parts[index]
}

// The positions of the part's building in the museum, and of the part in that building.
fn Museum.place_of(self, part: Int) -> (Size, Size)? {
  position = try @buildings.find_where(building => building.has_part(part))
  (position, try @buildings[position].parts.find_where(it => it.id == part))
}

pub fn Building.has_part(self, id: Int) -> Bool { @parts.any(part => part.id == id) }

fn Building.has_id(self, id: Int) -> Bool { @id == id or @has_part(id) }

// Adds the building, or replaces the one that has its id.
pub fn Museum.put_building(edit self, take building: Building) {
  claim succeeds
    == (building.has_own_ids()
      and building.has_pins_that_fit(@first_year)
      and (every other in old @buildings {
        other.id == building.id or building.is_apart_from(other)
      })
      and every grant in @grants { not building.uses(grant.id) })

  claim if fails { identical(self, old self) } else { @buildings.has(building) }
  claim every at, other in old @buildings {
    other.id == building.id or identical(@buildings[at], other)
  }

  claim identical(@grants, old @grants) and @first_year == old @first_year

  if not @has_ids_for(building) { fail Misfit.id_taken }
  if not building.parts.all(part => @can_pin(part.pins)) { fail Misfit.bad_pin }
  if @position_of(building.id) is some(position) {
    @buildings[position] = building
  } else {
    @buildings.push(building)
  }
}

fn Museum.has_ids_for(self, building: Building) -> Bool {
  for i, part in building.parts {
    if part.id == building.id or building.parts[..i].any(it => it.id == part.id) { return false }
  }

  @grants.all(grant => not building.has_id(grant.id)) and @buildings.all(other => {
    other.id == building.id
      or not (other.has_id(building.id) or building.parts.any(part => other.has_id(part.id)))
  })
}

fn Museum.can_pin(self, pins: [Pin]) -> Bool {
  for i, pin in pins {
    if not @first_year <= pin.year <= @last_year() { return false }
    if pins[..i].any(other => other.year == pin.year) { return false }
  }

  true
}

// Its grants go with it, since no other building may have them.
pub fn Museum.remove_building(edit self, id: Int) {
  claim identical(@buildings, (old @buildings).filter(building => building.id != id))
  claim identical(@grants, (old @grants).filter(grant => grant.building != id))

  @buildings.retain(building => building.id != id)
  @grants.retain(grant => grant.building != id)
}

// Whether this is `before`, apart from the one part that has this id.
pub spec fn Museum.changes_only(self, before: Museum, id: Int) -> Bool {
  (@name, @first_year, @min_open) == (before.name, before.first_year, before.min_open)
    and identical(@budgets, before.budgets)
    and identical(@grants, before.grants)
    and identical(@record, before.record)
    and @buildings.size == before.buildings.size
    and every at, building in before.buildings {
      identical(@buildings[at], Building { ..building, parts: @buildings[at].parts })
        and @buildings[at].has_ids_of(building)
        and every i, part in building.parts {
          part.id == id or identical(@buildings[at].parts[i], part)
        }
    }
}

// Gives the part that has this id these figures. It keeps the pins that it has.
pub fn Museum.resurvey(edit self, take part: Part) {
  claim @changes_only(old self, part.id)
  claim every building in @buildings {
    every it in building.parts {
      it.id != part.id or identical(it, Part { ..part, pins: it.pins })
    }
  }

  (position, index) = @place_of(part.id) else return
  pins = copy @buildings[position].parts[index].pins
  @buildings[position].parts[index] = Part { ..part, pins }
}

pub fn Museum.set_pins(edit self, part: Int, take pins: List<Pin>) {
  proved require pins_fit(pins, @first_year)
  claim @changes_only(old self, part)
  claim every building in @buildings {
    every it in building.parts { it.id != part or identical(it.pins, pins) }
  }

  (position, index) = @place_of(part) else return
  @buildings[position].parts[index].pins = pins
}

// Adds the grant, or replaces the one that has its id.
pub fn Museum.put_grant(edit self, take grant: Grant) {
  claim succeeds
    == (grant.from <= grant.until
      and @record.agrees_with(grant)
      and (any building in @buildings { building.id == grant.building })
      and every building in @buildings { not building.uses(grant.id) })

  claim if fails { identical(self, old self) } else { @grants.has(grant) }
  claim every at, other in old @grants { other.id == grant.id or identical(@grants[at], other) }
  claim identical(@buildings, old @buildings) and @first_year == old @first_year

  if grant.until < grant.from { fail Misfit.backward_years }
  if @position_of(grant.building) is none { fail Misfit.no_such_building }
  if @buildings.any(building => building.has_id(grant.id)) { fail Misfit.id_taken }
  if @clash_with_record(grant) is some(misfit) { fail misfit }
  if @grants.find_where(it => it.id == grant.id) is some(at) {
    @grants[at] = grant
  } else {
    @grants.push(grant)
  }
}

fn Museum.clash_with_record(self, grant: Grant) -> Misfit? {
  claim (result is none) == @record.agrees_with(grant)

  for closed in @record.years {
    for it in closed.grants {
      if it.grant.id != grant.id { continue }
      if it.lapsed > 0 { return :id_taken }
      if it.paid == 0 { continue }
      if it.grant.building != grant.building { return :has_paid_elsewhere }
      if not grant.from <= closed.year <= grant.until { return :has_paid_in_other_years }
    }
  }

  if @record.left_of(grant) < 0 { :has_paid_more } else { none }
}

pub fn Museum.remove_grant(edit self, id: Int) {
  claim identical(@grants, (old @grants).filter(grant => grant.id != id))

  @grants.retain(grant => grant.id != id)
}
