// The two reasons to repair a part before it's due: a scaffold to share, and a grant to use.
import ./building_year { BuildingYear }
import ./due { due_below, is_due }
import ./funding
import ./museum { Building, Part, as_new }
import ./plan { Plan }
import ./room
import ./wear

// A part that's better than this is left alone, even if a scaffold is standing beside it.
const too_good_to_share = 80

// Repairing early throws away some of the part's life. That pays if it's worth less than the
// scaffold that the part would otherwise need before the plan ends.
pub fn is_worth_sharing(building: Building, part: Part, years_left: Int) -> Bool {
  points_to_spare = part.condition - part.decay - due_below + 1
  part.condition <= too_good_to_share
    and points_to_spare <= part.decay * years_left
    and part.cost * points_to_spare / (as_new - due_below) < building.scaffold_cost
}

// A part that a building asks to have repaired, but only once the parts in `after` are booked.
pub data Request { part: Int, after: List<Int> = [] }

// The worn parts that fit, and of whose price the grants would pay at least half once they've paid
// for the work that's booked, the work that's due and fits, and the worn parts before it.
pub fn worth_a_grant(plan: Plan, position: Size, expected_rot: Size) -> List<Request> {
  worn = worn_candidates(plan, position, expected_rot)
  if worn.is_empty() { return [] }

  // These compete for the grant money, with all that's due or may yet fall due.
  entry = plan.current().entries[position]
  most_rot = due.rot_if_unmended(entry)
  rivals = room.within_reach(
    plan,
    position,
    entry.building.parts.filter(it => is_due(it, most_rot) or worn.has(it)),
  )

  due_parts = rivals.filter(it => is_due(it, expected_rot))
  paid_in_turn(plan, position, due_parts, rivals.filter(it => worn.has(it))).map(request => {
    leaks = leaks_to_mend_first(request.part, rivals, expected_rot, most_rot)
    Request { ..request, after: request.after + leaks }
  })
}

// The worn parts that aren't due, and that would be half paid if only the booked work came first.
fn worn_candidates(plan: Plan, position: Size, expected_rot: Size) -> List<Part> {
  year = plan.current().year
  entry = plan.current().entries[position]
  if not plan.museum.grants.any(grant => grant.covers(entry.building.id, year)) { return [] }
  entry.building.parts.filter(it => {
    not is_due(it, expected_rot)
      and wear.grade(it.condition) != :sound
      and is_half_paid(plan, position, it, entry.bill())
  })
}

// Offers each worn part in turn the grant money that the due parts, and those before it, have left.
fn paid_in_turn(plan: Plan, position: Size, due_parts: [Part], worn: [Part]) -> List<Request> {
  entry = plan.current().entries[position]
  repairs = entry.repairs + due_parts.map(it => it.id)
  var work_ahead = BuildingYear { building: entry.building, repairs }
  var after = List<Int>(), requests = List<Request>()
  for part in worn {
    if is_half_paid(plan, position, part, work_ahead.bill()) {
      requests.push(Request { part: part.id, after })
      work_ahead.repairs.push(part.id)
    } else {
      // If the work ahead loses its turn, its money goes to this part before any later one.
      after = work_ahead.repairs
    }
  }

  requests
}

// If a leak loses its turn, other timber may fall due and have the first call on the grant. Where
// that can happen, `part` waits until the leaks are booked.
fn leaks_to_mend_first(part: Int, rivals: [Part], expected_rot: Size, most_rot: Size) -> List<Int> {
  is_timber_at_risk =
    rivals.any(it => it.id != part and is_due(it, most_rot) and not is_due(it, expected_rot))
  if not is_timber_at_risk { return [] }
  rivals.filter(it => wear.leak(it) > expected_rot).map(it => it.id)
}

// Whether the grants would pay half of the part's price, once they've paid `ahead` for other work.
fn is_half_paid(plan: Plan, position: Size, part: Part, ahead: Int) -> Bool {
  price = wear.price(part)
  payments = funding.payments(plan, position, [part.id], ahead + price)
  granted = payments.sum(payment => Int(payment.amount)) - ahead
  granted > 0 and granted * 2 >= price
}
