import fields
import extra/data_table { column }
import ../rules/critical { Warning }
import ../rules/plan { Job, Plan }
import ../rules/wear
import ../workspace
import ./marks { BuildingLink, ConditionMark }
import ./words { kroner }

data Row {
  at: Job,
  building_id: Int,
  building: Text,
  part: Text,
  condition: Int,
  price: Int,
  repaired: Int?,
}

Row is fields.Fields

const columns = [
  column("building", "Building"),
  column("part", "Part"),
  column("at.year", "Critical from"),
  column("condition", "Condition then"),
  column("price", "Price then"),
  column("repaired", "Repaired"),
]

fn row(plan: Plan, warning: Warning) -> Row {
  building = plan.museum.buildings[warning.building]
  part = warning.part_in(plan)
  Row {
    at: Job { part: part.id, year: plan.seasons[warning.season].year },
    building_id: building.id,
    building: building.name,
    part: part.name,
    condition: part.condition,
    price: wear.price(part),
    repaired: warning.repair_year(plan),
  }
}

pub view CriticalList() {
  live rows = critical.warnings(workspace.plan).map(warning => row(workspace.plan, warning))
  live table = data_table.table(@rows, it => "{it.at.part} {it.at.year}", columns, is_paged: false)

  <section class="card panel">
    <hgroup>
      <h2>"Every part that's forecast to become critical"</h2>
      <p>
        "A part is critical at condition {wear.critical_at} or below. Critical timber closes its building until it's repaired."
      </p>
    </hgroup>
    <data_table.Table
      table={@table}
      label="Parts that become critical"
      empty="With this plan, no part becomes critical."
      cell={Cell}
    />
  </section>
}

view Cell(it: Row, field: Text) {
  match field {
    "building" => <BuildingLink id={it.building_id} name={it.building} at={it.at}/>
    "part" => "{it.part}"
    "at.year" => <strong>"{it.at.year}"</strong>
    "condition" => <ConditionMark condition={it.condition}/>
    "price" => "{kroner(it.price)}"
    else => if it.repaired is some(year) {
      "{year}"
    } else {
      <span class="badge danger">"Not in this plan"</span>
    }
  }
}
