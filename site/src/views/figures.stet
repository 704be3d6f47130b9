import ../rules/totals
import ../workspace
import ./words { kroner }

pub view Figures() {
  live planned = workspace.plan_totals
  live neglected = totals.of(workspace.neglected)

  <dl class="stats">
    <div>
      <dt>"Work, {workspace.museum.first_year}–{workspace.museum.last_year()}"</dt>
      <dd>{kroner(@planned.bills)}</dd>
      <dd>"{kroner(@planned.granted)} from grants"</dd>
    </div>
    <div>
      <dt>"Of which damage"</dt>
      <dd>{kroner(@planned.damage)}</dd>
      <dd>"above the price of timely repairs"</dd>
    </div>
    <div>
      <dt>"Saved on scaffolding"</dt>
      <dd>{kroner(@planned.scaffolding_saved)}</dd>
      <dd>"by jobs that share one"</dd>
    </div>
    <div>
      <dt>"Backlog after {workspace.museum.last_year()}"</dt>
      <dd>{kroner(@planned.backlog)}</dd>
      <dd>"{kroner(totals.backlog(workspace.museum.buildings))} today"</dd>
    </div>
    <div>
      <dt>"Parts that become critical"</dt>
      <dd>"{@planned.critical_parts}"</dd>
      <dd>"{@neglected.critical_parts} with no repairs"</dd>
    </div>
  </dl>
}
