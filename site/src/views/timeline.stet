import extra/data_table { column }
import ../workspace
import ./forecast { Row }
import ./marks { BuildingLink }

pub view Timeline() {
  live names: List<data_table.Column> = [
    column("building", "Building", width: 185),
    column("part", "Part", width: 150),
  ]
  live columns = @names + forecast.year_columns(workspace.museum.first_year)
  live table =
    data_table.table(forecast.rows(workspace.museum), row => "{row.id}", @columns, is_paged: false)

  <section class="card panel">
    <hgroup>
      <h2>"Every part, every spring"</h2>
      <p>
        "Each figure is a part's condition before that summer's work. Choose one to pin or postpone a repair."
      </p>
    </hgroup>
    <data_table.Search table={@table}/>
    <data_table.Table
      table={@table}
      label="Condition by year"
      empty="There are no parts yet."
      cards={false}
      cell={Cell}
      class="by-year pin-first"
      style.max-height="70vh"
    />
    <forecast.Legend/>
  </section>
}

view Cell(row: Row, field: Text) {
  match field {
    "building" => <BuildingLink id={row.building_id} name={row.building}/>
    "part" => "{row.part}"
    else => <forecast.YearCell row={row} field={field} tabindex="-1"/>
  }
}
