// Every part's figures in one sheet, to type in or to paste from a spreadsheet.
import fields
import extra/data_table { column }
import extra/data_table/grid
import ../rules/museum { Museum, Part }
import ../rules/wear
import ../selection
import ../workspace
import ./amount { Amount }
import ./building_form { AddBuilding }
import ./marks { BuildingLink, ConditionMark }
import ./press
import ./refusals
import ./sheets
import ./words { kroner }

data Row { building_id: Int, building: Text, part: Part, cost: Amount, price: Int }
Row is fields.Fields

// `field` is the column's in Row. `figure` is what a message calls one of its cells, and is none if
// they can't be typed in.
table Column | field: Str       | label: Str            | figure: Str? {
  building   | "building"       | "Building"            | none
  name       | "part.name"      | "Part"                | "name"
  condition  | "part.condition" | "Condition"           | "condition"
  decay      | "part.decay"     | "Decay a year"        | "decay"
  cost       | "cost"           | "Cost if in time, kr" | "cost"
  weeks      | "part.weeks"     | "Carpenter weeks"     | "number of weeks"
  price      | "price"          | "Price today"         | none
}

const columns = Column.all.map(it => {
  is_amount = it == :cost
  column(it.field, it.label, sortable: not is_amount, numeric: is_amount)
})

fn Column.of(field: Str) -> Column {
  Column.all.first_where(it => it.field == field) else panic("the sheet has no such column")
}

fn rows_of(museum: Museum) -> List<Row> {
  museum.buildings.flat_map(building => {
    building.parts.map(part => Row {
      building_id: building.id,
      building: building.name,
      cost: Amount { kroner: part.cost },
      price: wear.price(part),
      part,
    })
  })
}

fn apply_edit(edit museum: Museum, change: grid.Edit<Row>) {
  typed = change.after
  var part = copy (museum.part(typed.part.id) else return)
  for field in change.fields {
    match Column.of(field) {
      :name => part.name = typed.part.name
      :condition => part.condition = typed.part.condition
      :decay => part.decay = typed.part.decay
      :cost => part.cost = typed.cost.kroner
      :weeks => part.weeks = typed.part.weeks
      :building | :price => panic("that column can't be typed in")
    }
  }

  museum.resurvey(part)
}

fn name_of(row: Row, field: Str) -> Text {
  figure = Column.of(field).figure else panic("that column can't be typed in")
  "The {figure} for {row.building}: {row.part.name}"
}

pub view Survey() {
  live table =
    data_table.table(rows_of(workspace.museum), row => "{row.part.id}", columns, is_paged: false)
  live cursor = grid.cursor(
    @table,
    can_edit: (_, field) => Column.of(field).figure is not none,
    on.edit: sheets.save(value, apply_edit),
    on.open: selection.open_building(value.building_id),
  )

  <section class="card panel">
    <header>
      <hgroup>
        <h2>"The survey, spring {workspace.museum.first_year}"</h2>
        <p>"Choose a cell and type, or paste from a spreadsheet. The plan follows each change."</p>
      </hgroup>
      <AddBuilding label="Add building"/>
    </header>
    <data_table.Search table={@table}/>
    <grid.Grid
      table={@table}
      cursor={@cursor}
      class="cells"
      label="Surveyed parts"
      empty="Add a building to begin the survey."
      cell={Cell}
      style.max-height="65vh"
    />
    <refusals.Watch cursor={@cursor} name_of={name_of}/>
  </section>
}

view Cell(row: Row, field: Text) {
  match Column.of(field) {
    // The sheet saves its open cell before the page hears of a tap on another.
    :building => <BuildingLink
      id={row.building_id}
      name={row.building}
      tabindex="-1"
      on.mousedown={press.begin()}
    />
    :name => "{row.part.name}"
    :condition => <ConditionMark condition={row.part.condition}/>
    :decay => "{row.part.decay}"
    :cost => "{row.cost}"
    :weeks => "{row.part.weeks}"
    :price => <span class="muted">{kroner(row.price)}</span>
  }
}
