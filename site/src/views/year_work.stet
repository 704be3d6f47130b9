import extra/data_table { column }
import ../rules/work_list { Line }
import ../selection
import ../workspace
import ./marks { BuildingLink, ConditionMark, PinMark }
import ./words { difference, kroner }
import ./year_chart

const columns = [
  column("building", "Building"),
  column("part", "Part"),
  column("condition", "Condition"),
  column("repair", "Repair"),
  column("scaffolding", "Scaffolding"),
  column("granted", "From grants"),
  column("weeks", "Weeks"),
  column("cost_of_waiting", "A year's wait adds"),
]

pub view YearWork() {
  live season = workspace.plan.seasons[selection.season]
  live lines = work_list.lines(workspace.plan, selection.season)
  live table = data_table.table(@lines, line => "{line.job.part}", columns, is_paged: false)

  <section class="card panel year-work">
    <header>
      <h2>"Work in {@season.year}"</h2>
      <p class="muted">{year_chart.summary(@season)}</p>
    </header>
    <data_table.Table
      table={@table}
      label="The year's work"
      empty="No work is planned for this year."
      cell={Cell}
    />
  </section>
}

view Cell(line: Line, field: Text) {
  match field {
    "building" => <BuildingLink id={line.building_id} name={line.building} at={line.job}/>
    "part" => {
      {line.part}
      if line.is_pinned { <PinMark/> }
    }
    "condition" => <ConditionMark condition={line.condition}/>
    "repair" => "{kroner(line.repair)}"
    "scaffolding" => if line.shares_scaffold {
      <span class="badge success">"Shared"</span>
    } else {
      {kroner(line.scaffolding)}
    }
    "granted" => if line.granted > 0 { {kroner(line.granted)} } else { "–" }
    "weeks" => "{line.weeks}"
    else => "{difference(line.cost_of_waiting)}"
  }
}
