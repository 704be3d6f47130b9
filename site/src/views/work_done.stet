// The closed years, newest first.
import browser
import icons { Icon }
import extra/data_table { column }
import ../rules/record { ClosedYear, Price }
import ../rules/spreadsheet
import ../rules/work_done { Line }
import ../workspace
import ./marks { ConditionMark }
import ./words { against_budget, kroner }

const columns = [
  column("building", "Building"),
  column("name", "Work"),
  column("condition", "Condition that spring"),
  column("cost.planned", "Planned"),
  column("cost.real", "Real"),
]

pub view WorkDone() {
  years = workspace.museum.record.years

  <section class="card panel">
    <header>
      <hgroup>
        <h2>"The years as they really went"</h2>
        <p>"Each keeps the names that it had when it was closed."</p>
      </hgroup>
      <button disabled={years.is_empty()} on.click={download()}>
        <Icon name={icons.download}/>"Download the record as CSV"
      </button>
    </header>
    if years.is_empty() {
      <p class="empty">"No year is closed yet. Mark one as done from the Museum menu."</p>
    }
  </section>
  for closed in years.reversed() key closed.year { <Year closed={closed}/> }
}

fn download() {
  Files.download(File([spreadsheet.of_record(workspace.museum.record)], "work-done.csv"))
}

view Year(closed: ClosedYear) {
  live lines = work_done.lines(closed)
  live table = data_table.table(
    @lines,
    line => line.part.map(id => "job {id}") else "scaffold {line.building_id}",
    columns,
    is_paged: false,
  )
  repairs = closed.visits.flat_map(visit => visit.repairs)

  <section class="card panel closed-year" aria-label="Work done in {closed.year}">
    <header>
      <h2>"{closed.year}"</h2>
      <p class="muted">
        "{repairs.count(it => it.cost.real is not none).with_noun("job", "jobs")} done"
      </p>
    </header>
    <dl class="stats">
      <div><dt>"Planned"</dt><dd>{kroner(closed.planned())}</dd></div>
      <div><dt>"Real"</dt><dd>{kroner(closed.real())}</dd></div>
      <div><dt>"From grants"</dt><dd>{kroner(closed.granted())}</dd></div>
      <div>
        <dt>"Our own money"</dt>
        <dd>{kroner(closed.own_money())}</dd>
        <dd class.warning={closed.own_money() > closed.budget}>{against_budget(closed)}</dd>
      </div>
      if work_done.carry_mark(closed) is some(mark) {
        <div><dt>"Carried"</dt><dd>{kroner(closed.carried.abs())}</dd><dd>{mark}</dd></div>
      }
    </dl>
    <data_table.Table
      table={@table}
      label="Jobs and scaffolds in {closed.year}"
      empty="No work was planned or done."
      cell={Cell}
    />
    if closed.grants.is_empty() { return }
    <ul>
      for it in closed.grants key it.grant.id {
        if it.paid > 0 {
          <li>"{it.grant.name} paid {kroner(it.paid)} for {it.building}."</li>
        }
        if it.lapsed > 0 {
          <li class="warning">
            "{kroner(it.lapsed)} of {it.grant.name}, for {it.building}, lapsed."
          </li>
        }
      }
    </ul>
  </section>
}

view Cell(line: Line, field: Text) {
  match field {
    "building" => "{line.building}"
    "name" => {
      "{line.name}"
      if line.mark() is some(mark) { " " <span class="badge warning">{mark}</span> }
    }
    "condition" => if line.condition is some(condition) {
      <ConditionMark condition={condition}/>
    } else {
      "–"
    }
    "cost.planned" => "{sum_or_dash(line.cost.planned)}"
    else => "{sum_or_dash(line.cost.real)}"
  }
}

fn sum_or_dash(sum: Price?) -> Text { sum.map(it => kroner(it)) else "–" }
