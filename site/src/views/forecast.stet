// A table's row for a part, with its condition and its repairs in each year of the plan.
import fields
import icons { Icon }
import extra/data_table { Column, column }
import ../rules/museum { Museum, Part, Trade, years_planned }
import ../rules/plan { Job }
import ../rules/wear { Grade }
import ../selection
import ../workspace

// `position` is the building's in the museum, and `index` is the part's in the building.
pub data Row { position: Size, index: Size, building_id: Int, building: Text, id: Int, part: Text }

pub Row is fields.Fields

pub fn rows(museum: Museum) -> List<Row> {
  var found = List<Row>()
  for position, building in museum.buildings {
    for index, part in building.parts {
      found.push(Row {
        position,
        index,
        building_id: building.id,
        building: building.name,
        id: part.id,
        part: part.name,
      })
    }
  }

  found
}

// Each column's field is the position of its season.
pub fn year_columns(first_year: Int) -> List<Column> {
  List.filled_by(
    years_planned,
    i => column("{i}", "{first_year + i}", width: 54, cell_class: "year-cell", has_data: false),
  )
}

pub view YearCell(row: Row, field: Str, ...button) {
  season = workspace.plan.seasons[field.to_int() else panic("that isn't a year's column")]
  entry = season.entries.get(row.position) else return
  part = entry.building.parts.get(row.index) else return
  at = Job { part: part.id, year: season.year }
  is_repaired = entry.repairs.has(part.id)
  is_pinned = part.is_pinned_in(season.year)

  <button
    class="plain forecast"
    class.repaired={is_repaired}
    class.missed={is_pinned and not is_repaired}
    data-grade={wear.grade(part.condition)}
    aria-label="{part.name} in {season.year}: {part.condition}{status(is_repaired, is_pinned)}"
    aria-current={selection.building == row.building_id and selection.cell == at}
    on.click={selection.open_building(row.building_id, at)}
    ...
  >
    if is_pinned { <Icon name={icons.pin}/> } else if is_repaired { <Icon name={icons.hammer}/> }
    "{part.condition}"
  </button>
}

table status(is_repaired: Bool, is_pinned: Bool) -> Str {
  true  | true  => ", pinned repair"
  true  | false => ", repair"
  false | true  => ", pin doesn't fit"
  false | false => ""
}

table range(grade: Grade) -> Text {
  :sound    => "{wear.damaged_below}–100"
  :worn     => "{wear.leaks_below}–{wear.damaged_below - 1}"
  :poor     => "{wear.critical_at + 1}–{wear.leaks_below - 1}"
  :critical => "0–{wear.critical_at}"
}

pub view Legend() {
  <ul class="legend">
    for grade in Grade.all {
      <li><i class="swatch" data-grade={grade}></i>"{grade.label} {range(grade)}"</li>
    }
    <li><Icon name={icons.hammer}/>"Repaired that summer"</li>
    <li><Icon name={icons.pin}/>"Pinned"</li>
  </ul>
}
