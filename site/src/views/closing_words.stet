// The sentences in the form that closes a year.
import ../rules/closing { Outcome }
import ../rules/closing_pins
import ../rules/moving_on
import ../rules/museum { Kroner }
import ../rules/plan { Plan }
import ../rules/record { ClosedYear }
import ../workspace
import ./closing_entries { Problem }
import ./words { kroner, listed }

pub fn problem_message(problem: Problem) -> Text {
  match problem {
    :unreadable => "Enter whole kroner, from 0 to 1,000,000,000."
    :overpaid(:over_grant(left)) => "Only {kroner(left)} is left of this grant."
    :overpaid(:over_bill(bill)) =>
      "The building's grants can't pay more than its bill of {kroner(bill)}."
  }
}

pub fn next_money(closed: ClosedYear, money: Kroner, carries_difference: Bool) -> Text {
  change = if closed.carried == 0 {
    "{closed.year + 1}'s money stays at {kroner(money)}."
  } else {
    "{closed.year + 1}'s money goes from {kroner(money - closed.carried)} to {kroner(money)}."
  }

  if not carries_difference { return change }
  if closed.difference() == 0 { return "There's nothing to carry, so {change}" }
  rest = (closed.difference() - closed.carried).abs()
  if rest == 0 { return change }
  "{change} A year's money stops there, so {kroner(rest)} can't be carried."
}

// A warning for each pinned job that the next plan would leave out.
pub fn lost_pins(plan: Plan, outcome: Outcome) -> List<Text> {
  next = moving_on.next_year(plan, outcome) else return []
  closing_pins.lost_pins(plan, outcome, next).map(job => {
    "{workspace.name_of(job, next.museum)} is pinned, and will be left out of the plan."
  })
}

// A warning for each added repair whose part has later pins.
pub fn kept_pins(plan: Plan, outcome: Outcome) -> List<Text> {
  plan.museum.buildings.flat_map(building => {
    building.parts.filter_map(part => {
      years = closing_pins.pins_after_added_repair(plan, outcome, part).map(year => "{year}")
      if years.is_empty() { return none }
      stay = if years.size == 1 {
        "That pin stays until you unpin it."
      } else {
        "Those pins stay until you unpin them."
      }

      "{building.name}: {part.name} is also pinned in {listed(years)}. {stay}"
    })
  })
}

// A warning for each grant that ends with money left.
pub fn lapses(closed: ClosedYear) -> List<Text> {
  lapsed = closed.grants.filter(it => it.lapsed > 0)
  lapsed.map(it => "{kroner(it.lapsed)} of {it.grant.name} lapses.")
}
