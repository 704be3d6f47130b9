// What the curator enters: the buildings and their parts, each year's means, and the grants.
import json { Json }

pub const years_planned = 15
pub const as_new = 100

pub type Name = Text where not it.is_blank(), "Enter a name."
pub type Year = Int where 1000 <= it <= 9999, "Enter a year with four digits."
pub type Condition = Int where 0 <= it <= as_new, "Enter a condition from 0 to 100."
pub type Decay = Int where 0 <= it <= as_new, "Enter 0 to 100 points a year."
pub type Kroner = Int where 0 <= it <= 1_000_000_000, "Enter 0 to 1,000,000,000 kroner."
pub type Weeks = Int where 0 <= it <= 10_000, "Enter 0 to 10,000 whole weeks."

// `surcharge` is the percent that each point of damage adds to a repair.
pub table Trade | label: Str     | surcharge: Int | closes_building: Bool {
  tar           | "Tarring"      | 1              | false
  turf          | "Turf roofing" | 2              | true
  timber        | "Timber"       | 3              | true
}

// A building's shape decides only how it's drawn.
pub table Shape | label: Str {
  farmhouse     | "Farmhouse"
  storehouse    | "Storehouse"
  barn          | "Barn"
  hut           | "Hut or workshop"
  mill          | "Mill"
  church        | "Church"
}

// A repair that the curator has fixed in `year`. The planner leaves the part alone from
// `waits_from` until then, or it would just put a postponed job back where it was.
pub data Pin { year: Int, waits_from: Int }

// `cost` is the price of a repair that's made in time, before any damage adds to it.
pub data Part {
  key id: Int,
  name: Name,
  trade: Trade,
  condition: Condition,
  decay: Decay,
  cost: Kroner,
  weeks: Weeks,
  pins: List<Pin> = [],
}

pub data Building {
  key id: Int,
  name: Name,
  shape: Shape,
  scaffold_cost: Kroner,
  scaffold_weeks: Weeks,
  parts: List<Part> = [],
}

pub data Grant { key id: Int, name: Name, building: Int, amount: Kroner, from: Year, until: Year }

pub data Budget { money: Kroner, weeks: Weeks }
pub type Budgets = List<Budget> where it.size == years_planned, "There must be fifteen budgets."

// The parts' conditions are those of the spring of `first_year`.
pub data Museum {
  name: Name,
  first_year: Year,
  budgets: Budgets,
  min_open: Size,
  buildings: List<Building> = [],
  grants: List<Grant> = [],
}

pub Museum is Json

pub fn Museum.last_year(self) -> Int { @first_year + years_planned - 1 }

pub fn Part.is_pinned_in(self, year: Int) -> Bool { @pins.any(pin => pin.year == year) }

pub fn Grant.covers(self, building: Int, year: Int) -> Bool {
  @building == building and @from <= year <= @until
}

// Whether a pin keeps the planner from repairing this part in `year`.
pub fn Part.is_waiting_in(self, year: Int) -> Bool {
  @pins.any(pin => pin.waits_from <= year < pin.year)
}

// Buildings, parts and grants share one series of ids.
pub fn Museum.ids(self) -> List<Int> {
  parts = @buildings.flat_map(building => building.parts.map(part => part.id))
  @buildings.map(building => building.id) + parts + @grants.map(grant => grant.id)
}

pub fn Museum.position_of(self, building: Int) -> Size? {
  @buildings.find_where(it => it.id == building)
}

pub fn Museum.part(self, id: Int) -> edit Part? {
  position = try @buildings.find_where(building => building.has_part(id))
  @buildings[position].parts.first_where(part => part.id == id)
}

pub fn Building.has_part(self, id: Int) -> Bool { @parts.any(part => part.id == id) }

// Adds the building, or replaces the one that has its id.
pub fn Museum.put_building(edit self, take building: Building) {
  if @position_of(building.id) is some(position) {
    @buildings[position] = building
  } else {
    @buildings.push(building)
  }
}

// Its grants go with it, since no other building may have them.
pub fn Museum.remove_building(edit self, id: Int) {
  @buildings.retain(building => building.id != id)
  @grants.retain(grant => grant.building != id)
}

// Adds the grant, or replaces the one that has its id.
pub fn Museum.put_grant(edit self, take grant: Grant) {
  require @position_of(grant.building) is not none

  if @grants.find_where(it => it.id == grant.id) is some(at) {
    @grants[at] = grant
  } else {
    @grants.push(grant)
  }
}
