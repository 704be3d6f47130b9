// Whether the season that's being planned has the money, weeks and open buildings for more work.
import ./funding
import ./museum { Part }
import ./plan { Plan }
import ./wear

// Whether none of these repairs is booked yet, and the season still has room for them.
pub fn can_add(plan: Plan, position: Size, parts: [Int]) -> Bool {
  if parts.any(id => plan.current().entries[position].repairs.has(id)) { return false }
  plan.current().limit_on(position, funding.with_repairs(plan, position, parts)) is none
}

// Those of these parts that aren't booked or waiting, and that the season has room for. Mending the
// leaks among them may make that room, by freeing money that's held for a later pin's rot.
pub fn within_reach(plan: Plan, position: Size, parts: [Part]) -> List<Part> {
  not_waiting = parts.filter(it => not it.is_waiting_in(plan.current().year))
  alone = not_waiting.filter(it => can_add(plan, position, [it.id]))
  leaks = alone.filter(it => wear.leak(it) > 0).map(it => it.id)
  if leaks.is_empty() { return alone }
  not_waiting.filter(it => alone.has(it) or can_add(plan, position, copy leaks + [it.id]))
}
