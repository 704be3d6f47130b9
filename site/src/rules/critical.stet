// The parts that a plan lets become critical.
import ./museum { Part }
import ./plan { Plan }
import ./wear

// The positions of a season in the plan, a building in the museum and a part in that building.
pub data Warning { season: Int, building: Int, part: Int }

// A part becomes critical in a spring when it's at 20 or below, unless it was left that way the
// summer before. So one that's repaired and fails again is listed twice.
spec fn becomes_critical(plan: Plan, at: Warning) -> Bool {
  season = plan.seasons.get(at.season) else return false
  entry = season.entries.get(at.building) else return false
  part = entry.building.parts.get(at.part) else return false
  if part.condition > 20 { return false }
  if at.season == 0 { return true }
  before = plan.seasons[at.season - 1].entries[at.building]
  before.building.parts[at.part].condition > 20
    or before.repairs.has(before.building.parts[at.part].id)
}

// Every time that a part becomes critical, the earliest first.
pub fn warnings(plan: Plan) -> List<Warning> {
  claim every at: Warning { result.has(at) == becomes_critical(plan, at) }

  var found = List<Warning>()
  for season in 0..plan.seasons.size {
    invariant every at: Warning {
      found.has(at) == (at.season < season and becomes_critical(plan, at))
    }

    found.append(warnings_in(plan, season))
  }

  found
}

fn warnings_in(plan: Plan, season: Size) -> List<Warning> {
  claim every at: Warning {
    result.has(at) == (at.season == season and becomes_critical(plan, at))
  }

  var found = List<Warning>()
  for building in 0..plan.seasons[season].entries.size {
    invariant every at: Warning {
      found.has(at)
        == (at.season == season and at.building < building and becomes_critical(plan, at))
    }

    found.append(warnings_on(plan, season, building))
  }

  found
}

fn warnings_on(plan: Plan, season: Size, building: Size) -> List<Warning> {
  claim every at: Warning {
    result.has(at)
      == (at.season == season and at.building == building and becomes_critical(plan, at))
  }

  var found = List<Warning>()
  for part in 0..plan.seasons[season].entries[building].building.parts.size {
    invariant every at: Warning {
      found.has(at)
        == (at.season == season
          and at.building == building
          and at.part < part
          and becomes_critical(plan, at))
    }

    warning = Warning { season, building, part }
    if warning.is_called_for(plan) { found.push(warning) }
  }

  found
}

fn Warning.is_called_for(self, plan: Plan) -> Bool {
  if not wear.is_critical(@part_in(plan)) { return false }
  if @season == 0 { return true }
  before = plan.seasons[@season - 1].entries[@building]
  part = before.building.parts[@part]
  not wear.is_critical(part) or before.repairs.has(part.id)
}

pub fn Warning.part_in(self, plan: Plan) -> read Part {
  plan.seasons[@season].entries[@building].building.parts[@part]
}

// The year in which the plan then repairs the part, if it ever does.
pub fn Warning.repair_year(self, plan: Plan) -> Int? {
  id = @part_in(plan).id
  plan.seasons[@season..].first_where(season => season.entries[@building].repairs.has(id))?.year
}
