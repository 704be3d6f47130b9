// When a part falls due. For timber that depends on which leaks the summer's work will leave.
import ./building_year { BuildingYear }
import ./museum { Part }
import ./plan { Plan }
import ./room
import ./wear

// A part falls due a little before it leaks, so that it can lose its turn once without harm.
pub const due_below = 55

// `rot` is what the leaks take from the building's timber this winter.
pub fn is_due(part: Part, rot: Size) -> Bool { wear.after_winter(part, rot).condition < due_below }

// The rot if every leak that has room is mended, as it will be unless it loses its turn.
pub fn expected_rot(plan: Plan, position: Size) -> Size {
  leaks = unbooked_leaks(plan.current().entries[position])
  mendable = room.within_reach(plan, position, leaks)
  wear.worst_leak(leaks.filter(it => not mendable.has(it)))
}

// The rot if no more work is booked.
pub fn rot_if_unmended(entry: BuildingYear) -> Size { wear.worst_leak(unbooked_leaks(entry)) }

fn unbooked_leaks(entry: BuildingYear) -> List<Part> {
  entry.building.parts.filter(it => wear.leak(it) > 0 and not entry.repairs.has(it.id))
}
