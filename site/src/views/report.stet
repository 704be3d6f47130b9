// What the latest change did to the plan: a toast at once, and the details on request.
import icons { Icon }
import extra/data_table { column }
import widgets/dialog
import widgets/toasts
import ../rules/moves { Move }
import ../workspace { Report }
import ./marks { CloseButton }
import ./words { difference, kroner }

pub view ReportButton() {
  var is_open = false

  task announce {
    restart on workspace.report

    @is_open = false
    text = headline((workspace.report else return).moves)
    if await toasts.show_with_button(text, "See what moved") { @is_open = true }
  }

  <button class="ghost" disabled={workspace.report is none} on.click={@is_open = true}>
    <Icon name={icons.arrow_left_right}/>"What moved"
  </button>
  if @is_open and workspace.report is some(report) {
    <Details report={report} on.close={@is_open = false}/>
  }
}

fn headline(moved: [Move]) -> Text {
  added = moved.filter_map(move => move.damage)
  if moved.is_empty() { return "Replanned. No job had to move." }
  if added.is_empty() {
    return "Replanned, with {moved.size.with_noun("job", "jobs")} sooner and none postponed."
  }

  "Replanned. Postponing {added.size.with_noun("job", "jobs")} means {difference(added.sum())} in damage."
}

const columns = [
  column("building", "Building"),
  column("part", "Part"),
  column("from", "Was"),
  column("to", "Now"),
  column("damage", "Damage added to later bills"),
]

view Details(report: Report, on.close) {
  live table = data_table.table(report.moves, move => "{move.part_id}", columns, is_paged: false)
  (before, after) = (report.totals_before, workspace.plan_totals)

  <dialog.Dialog class="wide report" aria-label="What the last change moved" on.close={on.close()}>
    <div class="content">
      <header>
        <hgroup><h2>"What the last change moved"</h2><p>{headline(report.moves)}</p></hgroup>
        <CloseButton on.click={on.close()}/>
      </header>
      <dl class="stats">
        <div>
          <dt>"Work in the plan"</dt>
          <dd>{difference(after.bills - before.bills)}</dd>
          <dd>"now {kroner(after.bills)}"</dd>
        </div>
        <div>
          <dt>"Backlog after it"</dt>
          <dd>{difference(after.backlog - before.backlog)}</dd>
          <dd>"now {kroner(after.backlog)}"</dd>
        </div>
        <div>
          <dt>"Parts that become critical"</dt>
          <dd>"{after.critical_parts}"</dd>
          <dd>"{before.critical_parts} before"</dd>
        </div>
      </dl>
      <data_table.Table
        table={@table}
        label="Jobs that moved"
        empty="Every job kept its year."
        cell={Cell}
        style.max-height="45vh"
      />
      <div class="row">
        <small class="muted">
          "Each part's first changed repair is priced by itself. Damage is the dearer repair and any rot in the timber, without scaffolding."
        </small>
        <button class="end" on.click={workspace.step_back()}>"Undo this change"</button>
      </div>
    </div>
  </dialog.Dialog>
}

view Cell(move: Move, field: Text) {
  match field {
    "building" => "{move.building}"
    "part" => "{move.part}"
    "from" => "{year_text(move.from)}"
    "to" => "{year_text(move.to)}"
    else => if move.damage is some(added) {
      <strong>{difference(added)}</strong>
    } else {
      <span class="badge success">"Sooner"</span>
    }
  }
}

fn year_text(year: Int?) -> Text { year.map(it => "{it}") else "Not planned" }
