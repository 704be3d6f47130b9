// Every part's figures in one sheet, to type in or to paste from a spreadsheet.
import fields
import extra/data_table { column }
import extra/data_table/grid
import ../rules/museum { Museum, Part }
import ../rules/wear
import ../selection
import ../workspace
import ./amount { Amount }
import ./building_form { AddBuilding }
import ./marks { BuildingLink, ConditionMark }
import ./press
import ./refusals
import ./words { kroner }

data Row { building_id: Int, building: Text, part: Part, cost: Amount, price: Int }
Row is fields.Fields

const columns = [
  column("building", "Building"),
  column("part.name", "Part"),
  column("part.condition", "Condition"),
  column("part.decay", "Decay a year"),
  column("cost", "Cost if in time, kr", sortable: false, numeric: true),
  column("part.weeks", "Carpenter weeks"),
  column("price", "Price today"),
]

fn rows_of(museum: Museum) -> List<Row> {
  museum.buildings.flat_map(building => {
    building.parts.map(part => Row {
      building_id: building.id,
      building: building.name,
      cost: Amount { kroner: part.cost },
      price: wear.price(part),
      part,
    })
  })
}

// An edit has its row as it was when the cell was opened, so only what was typed is taken from it.
action save(edits: List<grid.Edit<Row>>) {
  queue if running

  await press.wait_for_release()
  workspace.change(it => {
    for change in edits {
      typed = change.after
      var part = copy (it.part(typed.part.id) else continue)
      for field in change.fields {
        match field {
          "part.name" => part.name = typed.part.name
          "part.condition" => part.condition = typed.part.condition
          "part.decay" => part.decay = typed.part.decay
          "cost" => part.cost = typed.cost.kroner
          "part.weeks" => part.weeks = typed.part.weeks
          else => panic("that column can't be typed in")
        }
      }

      it.resurvey(part)
    }
  })
}

fn name_of(row: Row, field: Str) -> Text {
  figure = match field {
    "part.name" => "name"
    "part.condition" => "condition"
    "part.decay" => "decay"
    "cost" => "cost"
    "part.weeks" => "number of weeks"
    else => panic("that column can't be typed in")
  }

  "The {figure} for {row.building}: {row.part.name}"
}

pub view Survey() {
  live table =
    data_table.table(rows_of(workspace.museum), row => "{row.part.id}", columns, is_paged: false)
  live cursor = grid.cursor(
    @table,
    can_edit: (_, field) => field is not "building" | "price",
    on.edit: save(value),
    on.open: selection.open_building(value.building_id),
  )

  <section class="card panel">
    <header>
      <hgroup>
        <h2>"The survey, spring {workspace.museum.first_year}"</h2>
        <p>"Choose a cell and type, or paste from a spreadsheet. The plan follows each change."</p>
      </hgroup>
      <AddBuilding label="Add building"/>
    </header>
    <data_table.Search table={@table}/>
    <grid.Grid
      table={@table}
      cursor={@cursor}
      class="cells"
      label="Surveyed parts"
      empty="Add a building to begin the survey."
      cell={Cell}
      style.max-height="65vh"
    />
    <refusals.Watch cursor={@cursor} name_of={name_of}/>
  </section>
}

view Cell(row: Row, field: Text) {
  match field {
    // The sheet saves its open cell before the page hears of a tap on another.
    "building" => <BuildingLink
      id={row.building_id}
      name={row.building}
      tabindex="-1"
      on.mousedown={press.begin()}
    />
    "part.name" => "{row.part.name}"
    "part.condition" => <ConditionMark condition={row.part.condition}/>
    "part.decay" => "{row.part.decay}"
    "cost" => "{row.cost}"
    "part.weeks" => "{row.part.weeks}"
    else => <span class="muted">{kroner(row.price)}</span>
  }
}
