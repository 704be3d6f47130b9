// A closed year as one line for each job and each scaffold.
import fields
import ./museum { Condition }
import ./record { ClosedYear, Cost, Visit, planned_bill, real_bill }

// `part` and `condition` are none for a scaffold.
pub data Line {
  building_id: Int,
  building: Text,
  part: Int?,
  name: Text,
  condition: Condition?,
  cost: Cost,
}

pub Line is fields.Fields

pub fn lines(closed: ClosedYear) -> List<Line> {
  // The rows add up to the year's totals.
  claim result.sum(planned) == closed.visits.sum(planned_bill)
  claim result.sum(real) == closed.visits.sum(real_bill)

  var found = List<Line>()
  for visit in closed.visits { found.append(lines_for(visit)) }
  found
}

fn lines_for(visit: Visit) -> List<Line> {
  claim result.sum(planned) == planned_bill(visit) and result.sum(real) == real_bill(visit)

  scaffold = Line {
    building_id: visit.building,
    building: visit.name,
    part: none,
    name: "Scaffold",
    condition: none,
    cost: visit.scaffold,
  }

  jobs = visit.repairs.map(it => {
    Line { ..scaffold, part: it.part, name: it.name, condition: it.condition, cost: it.cost }
  })

  jobs + [scaffold]
}

spec fn planned(line: Line) -> Int { line.cost.planned else 0 }

spec fn real(line: Line) -> Int { line.cost.real else 0 }

pub fn Line.mark(self) -> Str? {
  if @cost.real is none { return "Not done" }
  if @cost.planned is none { "Not planned" } else { none }
}

// Where the sum that was carried went, if there was one.
pub fn carry_mark(closed: ClosedYear) -> Text? {
  if closed.carried == 0 { return none }
  if closed.carried > 0 { "Added to {closed.year + 1}" } else { "Taken off {closed.year + 1}" }
}
