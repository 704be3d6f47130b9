// Whatever the curator asked for and the plan couldn't give.
import ../rules/planner { MissedPin }
import ../workspace
import ./marks { BuildingLink }
import ./words { obstacles }

pub view Alerts() {
  live lean_years =
    workspace.plan.seasons.filter(it => it.open_count() < it.min_open).map(it => "{it.year}")

  if workspace.is_unreadable {
    <p class="alert danger">
      "The museum that this browser had saved couldn't be read, so this is the sample."
    </p>
  }
  for pin in workspace.proposal.missed_pins key (pin.job.part, pin.job.year) { <Missed pin={pin}/> }
  if workspace.museum.min_open > workspace.museum.buildings.size {
    <p class="alert warning">
      "You've asked to keep {workspace.museum.min_open} open, and the museum has {workspace.museum.buildings.size.with_noun("building", "buildings")}. So no work may close one."
    </p>
  } else if not @lean_years.is_empty() {
    <p class="alert warning">
      "Critical timber leaves fewer than {workspace.museum.min_open} open in {@lean_years.join(", ")}. No work closes another building then."
    </p>
  }
}

view Missed(pin: MissedPin) {
  building = workspace.museum.building_of(pin.job.part) else return
  part = workspace.museum.part(pin.job.part) else return

  <p class="alert warning">
    <span>
      <BuildingLink id={building.id} name={building.name} at={pin.job}/>
      ": {part.name} can't be done in {pin.job.year} as pinned, because {obstacles(pin.limits)}."
    </span>
  </p>
}
