// One building's fifteen years, in a dialog.
import icons { Icon }
import extra/data_table { column }
import widgets/dialog
import ../selection
import ../workspace
import ./building_form { BuildingForm }
import ./forecast { Row }
import ./job_panel { JobPanel }
import ./marks { CloseButton }
import ./picture { Picture }
import ./words { kroner }

pub view BuildingPlan(id: Int) {
  var is_editing = false

  position = workspace.museum.position_of(id) else return
  building = workspace.museum.buildings[position]
  years = workspace.plan.seasons.map(season => season.entries[position])
  (bills, granted) = (years.sum(year => year.bill()), years.sum(year => year.granted()))
  repaired = building.parts.filter_map(part => {
    workspace.museum.record.last_repaired(part.id).map(year => "{part.name} in {year}")
  })

  <dialog.Dialog
    class="wide"
    aria-label="Plan for {building.name}"
    on.close={selection.close_building()}
  >
    <div class="content">
      <header>
        <div class="portrait wide-only"><Picture building={building}/></div>
        <hgroup>
          <h2>{building.name}</h2>
          <p>
            "{kroner(bills)} of work, with {kroner(granted)} from grants. Each scaffold costs {kroner(building.scaffold_cost)}."
          </p>
          if not repaired.is_empty() {
            <p class="last-repaired">"Last repaired: {repaired.join(", ")}."</p>
          }
        </hgroup>
        <button on.click={@is_editing = true}><Icon name={icons.pencil}/>"Edit"</button>
        <CloseButton on.click={selection.close_building()}/>
      </header>
      <Forecast position={position}/>
      <forecast.Legend/>
      if selection.cell is some(job) and building.has_part(job.part) {
        <JobPanel position={position} job={job}/>
      } else if not building.parts.is_empty() {
        <p class="muted">"Choose a year above to pin a repair there."</p>
      }
    </div>
  </dialog.Dialog>
  if @is_editing {
    <BuildingForm building={building} on.close={@is_editing = false}/>
  }
}

view Forecast(position: Size) {
  live rows = forecast.rows(workspace.museum).filter(row => row.position == position)
  live columns = [column("part", "Part", sortable: false, width: 160)]
    + forecast.year_columns(workspace.museum.first_year)
  live table = data_table.table(@rows, row => "{row.id}", @columns, is_paged: false)

  <data_table.Table
    table={@table}
    label="Condition each spring"
    empty="This building has no parts yet."
    cards={false}
    cell={Cell}
    class="by-year pin-first"
  >
    view header(index, heading) {
      <th scope="col">
        if index > 0 and workspace.plan.seasons[index - 1].entries.get(position) is some(entry) {
          <Picture building={entry.building} has_scaffold={entry.has_work()}/>
        }
        {heading.label}
      </th>
    }
  </data_table.Table>
}

view Cell(row: Row, field: Text) {
  if field == "part" { "{row.part}" } else { <forecast.YearCell row={row} field={field}/> }
}
