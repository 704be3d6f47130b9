// The whole plan as CSV, for the board and the carpenters.
import csv
import ./plan { Plan }
import ./work_list

pub fn of(plan: Plan) -> Text {
  var writer = csv.Writer.for_people(',', [:general, :words, :words])
  writer.write_row([
    "Year", "Building", "Part", "Condition", "Repair", "Scaffolding", "From grants", "Weeks",
    "Pinned",
  ])
  for index, season in plan.seasons {
    for line in work_list.lines(plan, index) {
      for name in ["{season.year}", line.building, line.part] { writer.write_cell(name) }
      for figure in [line.condition, line.repair, line.scaffolding, line.granted, line.weeks] {
        writer.write_cell("{figure}")
      }

      writer.write_cell(if line.is_pinned { "yes" } else { "no" })
      writer.end_row()
    }
  }

  // Excel needs the mark to read æ, ø and å.
  "\u{feff}{writer.take_text()}"
}
