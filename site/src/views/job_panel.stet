// What can be done with one part in one year, and what each postponement would add.
import fields
import icons { Icon }
import extra/data_table { column }
import ../rules/museum { Building }
import ../rules/pins
import ../rules/plan { Job }
import ../rules/postponement { Cost }
import ../rules/shares
import ../rules/wear
import ../selection
import ../workspace
import ./words { difference, kroner, obstacles }

const delays_offered = 5

pub view JobPanel(position: Size, job: Job) {
  building = workspace.museum.buildings.get(position) else return
  season = workspace.plan.seasons.get(job.year - workspace.museum.first_year) else return
  part = season.entries[position].building.parts.first_where(it => it.id == job.part) else return
  is_planned = workspace.jobs.has(job)
  is_pinned = part.is_pinned_in(job.year)
  missed = copy workspace.proposal.missed_pins.first_where(it => it.job == job)

  <section class="job">
    <header>
      <hgroup>
        <h3>"{part.name} in {job.year}"</h3>
        <p>
          if is_planned { "This repair costs" } else { "Nothing is planned. A repair would cost" }
          " {kroner(wear.price(part))} and {part.weeks.with_noun("carpenter week", "carpenter weeks")}, at condition {part.condition}."
        </p>
        if part.pins.first_where(it => it.is_awaited_in(job.year)) is some(later) {
          <p>"It's waiting for the repair that's pinned in {later.year}."</p>
        }
      </hgroup>
      <PinButton job={job} is_pinned={is_pinned}/>
    </header>
    if missed is some(pin) {
      <p class="alert warning">"This pin isn't in the plan, because {obstacles(pin.limits)}."</p>
    } else if is_planned {
      limit = pins.next_repair(workspace.jobs, job).map(next => next.year - 1)
        else workspace.museum.last_year()
      <Delays
        building={building}
        job={job}
        from={job.year + 1}
        to={min(limit, job.year + delays_offered)}
      />
    } else if pins.previous_repair(workspace.jobs, job) is some(earlier) {
      <Delays building={building} job={earlier} from={job.year} to={job.year}/>
    }
  </section>
}

view PinButton(job: Job, is_pinned: Bool) {
  <button
    class.primary={not is_pinned}
    on.click={
      // A double click would take back its own change.
      if event.click_count > 1 { return }
      if is_pinned { workspace.unpin(job) } else { _ = await workspace.pin(job, job.year) }
    }
  >
    if is_pinned {
      <Icon name={icons.pin_off}/> "Unpin"
    } else {
      <Icon name={icons.pin}/> "Pin in {job.year}"
    }
  </button>
}

data Delay { year: Int, cost: Cost }
Delay is fields.Fields

view Delays(building: Building, job: Job, from: Int, to: Int) {
  live delays = List.filled_by(to - from + 1, i => {
    year = from + i
    Delay {
      year,
      cost: postponement.cost(building, workspace.museum.first_year, workspace.jobs, job, year),
    }
  })

  live grants = workspace.museum.grants.filter(grant => {
    shares.jobs_paid_by(workspace.plan, grant.id).any(paid => paid.job == job)
  })

  live dearest = max(1, @delays.map(delay => delay.cost.total()).max() else 0)
  live columns = [
    column(
      "year",
      "If the {job.year} repair waits",
      sortable: false,
      width: 350,
      cell_class: "choice",
    ),
    column("cost.repair", "Dearer repair", sortable: false),
    column("cost.timber", "Rot in the timber", sortable: false),
    column("cost.scaffolding", "Scaffolding", sortable: false),
    column("total", "Added to later bills", width: 270, numeric: true, has_data: false),
  ]
  live table = data_table.table(@delays, delay => "{delay.year}", @columns, is_paged: false)

  fn postpone(year: Int) {
    if await workspace.pin(job, year) {
      selection.open_building(building.id, Job { part: job.part, year })
    }
  }

  if @delays.is_empty() { return }
  <data_table.Table table={@table} label="What postponing adds">
    view cell(delay, field) {
      match field {
        "year" => {
          <button class="small" on.click={await postpone(delay.year)}>
            "Postpone to {delay.year}"
          </button>
          if delay.cost.turns_critical { <span class="badge danger">"Turns critical"</span> }
          if @grants.any(grant => grant.until < delay.year) {
            <span class="badge warning">"Grant lapses"</span>
          }
        }
        "cost.repair" => "{difference(delay.cost.repair)}"
        "cost.timber" => "{difference(delay.cost.timber)}"
        "cost.scaffolding" => "{difference(delay.cost.scaffolding)}"
        else => {
          <i class="bar" style.width="{max(0, delay.cost.total()) * 120 / @dearest}px"></i>
          <strong>{difference(delay.cost.total())}</strong>
        }
      }
    }
  </data_table.Table>
}
