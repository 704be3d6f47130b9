// The whole plan, or the whole record, as CSV, for the board, the carpenters and the funders.
import csv
import ./plan { Plan }
import ./record { ClosedYear, Record }
import ./work_done
import ./work_list

pub fn of(plan: Plan) -> Text {
  var writer = csv.Writer.for_people(',', [:general, :words, :words])
  writer.write_row([
    "Year", "Building", "Part", "Condition", "Repair", "Scaffolding", "From grants", "Weeks",
    "Pinned",
  ])
  for index, season in plan.seasons {
    for line in work_list.lines(plan, index) {
      for name in ["{season.year}", line.building, line.part] { writer.write_cell(name) }
      for figure in [line.condition, line.repair, line.scaffolding, line.granted, line.weeks] {
        writer.write_cell("{figure}")
      }

      writer.write_cell(if line.is_pinned { "yes" } else { "no" })
      writer.end_row()
    }
  }

  marked(writer.take_text())
}

// Excel needs the mark to read æ, ø and å.
fn marked(text: Str) -> Text { "\u{feff}{text}" }

// A row of the record. Each kind of `entry` fills only the columns that it has figures for.
data Row {
  entry: Text,
  building: Text = "",
  name: Text = "",
  condition: Int? = none,
  planned: Int? = none,
  real: Int? = none,
  granted: Int? = none,
  lapsed: Int? = none,
  own_money: Int? = none,
  budget: Int? = none,
  mark: Text = "",
  carried: Int? = none,
}

pub fn of_record(closed_years: Record) -> Text {
  var writer = csv.Writer.for_people(',', [:general, :words, :words, :words])
  writer.write_row([
    "Year", "Entry", "Building", "Name", "Condition", "Planned", "Real", "From grants", "Lapsed",
    "Own money", "Budget", "Note", "Carried",
  ])
  for closed in reverse closed_years.years {
    for row in rows_for(closed) {
      for name in ["{closed.year}", row.entry, row.building, row.name] { writer.write_cell(name) }
      for figure in [
        row.condition,
        row.planned,
        row.real,
        row.granted,
        row.lapsed,
        row.own_money,
        row.budget,
      ] {
        writer.write_cell(figure.map(it => "{it}") else "")
      }

      writer.write_cell(row.mark)
      writer.write_cell(row.carried.map(it => "{it}") else "")
      writer.end_row()
    }
  }

  marked(writer.take_text())
}

fn rows_for(closed: ClosedYear) -> List<Row> {
  var rows = work_done.lines(closed).map(line => Row {
    entry: if line.part is none { "Scaffold" } else { "Repair" },
    building: line.building,
    name: line.name,
    condition: line.condition,
    planned: line.cost.planned,
    real: line.cost.real,
    mark: line.mark() else "",
  })

  for it in closed.grants {
    row = Row { entry: "Grant", building: it.building, name: it.grant.name }
    if it.paid > 0 { rows.push(Row { ..row, granted: it.paid }) }
    if it.lapsed > 0 { rows.push(Row { ..row, entry: "Lapse", lapsed: it.lapsed }) }
  }

  rows.push(Row {
    entry: "Total",
    planned: closed.planned(),
    real: closed.real(),
    granted: closed.granted(),
    own_money: closed.own_money(),
    budget: closed.budget,
  })

  if work_done.carry_mark(closed) is some(mark) {
    rows.push(Row { entry: "Carried", mark, carried: closed.carried.abs() })
  }

  rows
}
