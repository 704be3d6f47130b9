// Closes the plan's first year, as it really went.
import text_search
import widgets/combobox
import widgets/dialog
import ../rules/closing { Outcome }
import ../rules/closing_pins
import ../rules/document { Document }
import ../rules/moving_on
import ../rules/museum { Kroner }
import ../rules/plan { Job, Plan }
import ../rules/record { ClosedYear, dearest }
import ../workspace
import ./closing_entries { Entries, Problem, Sum }
import ./notice
import ./words { against_budget, kroner, listed }

fn lost_pins(plan: Plan, outcome: Outcome) -> List<Job> {
  closing_pins.lost_pins(plan, outcome, moving_on.next_year(plan, outcome) else return [])
}

// A warning for each added repair whose part has later pins.
fn kept_pins(plan: Plan, outcome: Outcome) -> List<Text> {
  plan.museum.buildings.flat_map(building => {
    building.parts.filter_map(part => {
      years = closing_pins.pins_after_added_repair(plan, outcome, part).map(year => "{year}")
      if years.is_empty() { return none }
      stay = if years.size == 1 {
        "That pin stays until you unpin it."
      } else {
        "Those pins stay until you unpin them."
      }

      "{building.name}: {part.name} is also pinned in {listed(years)}. {stay}"
    })
  })
}

pub view YearEnd(on.close) {
  var entries = Entries.as_planned(workspace.plan)

  live outcome = @entries.outcome(workspace.plan)
  live next = @outcome.map(it => moving_on.next_year(workspace.plan, it)) else none

  // The next plan is too slow to make again at each key, and costs reach it only by what's carried.
  // So without that, this has costs that any payment fits, and follows just the ticks and payments.
  live to_replan = if @entries.carries_difference {
    @outcome
  } else {
    @entries.outcome(workspace.plan, every_cost: dearest)
  }

  live lost = @to_replan.map(it => lost_pins(workspace.plan, it)) else []
  live kept = @outcome.map(it => kept_pins(workspace.plan, it)) else []
  season = workspace.plan.seasons[0]
  title = "Mark {season.year}'s work as done?"
  job_count = workspace.jobs.count(job => job.year == season.year)

  fn finish() {
    workspace.replace_with(copy (@next else return))
    notice.announce_start()
    on.close()
  }

  // This is no <form>, so that Enter in a field can't end the year.
  <dialog.AlertDialog class="year-end" aria-label={title} on.close={on.close()}>
    <div class="content">
      <h2>{title}</h2>
      <div class="work">
        <p>
          "{season.year} has {job_count.with_noun("job", "jobs")}, for {kroner(season.own_money() + season.granted())} in all. "
          "Untick what wasn't done, and type the real sums in kroner. The plan will then start in {season.year + 1}."
        </p>
        for entry in season.entries key entry.building.id {
          sums = @entries.sums(workspace.plan, entry)
          if not sums.is_empty() {
            <VisitFields
              building={entry.building.name}
              sums={sums}
              outcome={@outcome}
              entries={edit @entries}
            />
          }
        }
      </div>
      <AddRepair entries={edit @entries}/>
      <label>
        <input type="checkbox" checked={edit @entries.carries_difference}/>
        "Carry the difference to {season.year + 1}"
      </label>
      <div class="result" role="status">
        if @next is some(ready) {
          <Consequences
            next={ready}
            carries_difference={@entries.carries_difference}
            lost={@lost}
            kept={@kept}
          />
        } else {
          marked = @entries.marked_buildings(workspace.plan, @outcome)
          <p class="alert danger">
            "Correct the sums that are marked above, under {marked.join(", ")}."
          </p>
        }
      </div>
      <p>
        "This can't be undone once the page is closed or reloaded. "
        <button class="link" on.click={workspace.save_copy()}>"Save a copy first"</button>
      </p>
      <footer class="row">
        <button class="end" autofocus on.click={on.close()}>"Cancel"</button>
        <button class="danger" disabled={@next is none} on.click={finish()}>"Go ahead"</button>
      </footer>
    </div>
  </dialog.AlertDialog>
}

view VisitFields(building: Str, sums: [Sum], outcome: Outcome?, edit entries: Entries) {
  <fieldset>
    <legend>{building}</legend>
    for sum in sums {
      <SumField building={building} sum={sum} outcome={outcome} entries={edit @entries}/>
    }
    if not sums.any(sum => sum.counts) {
      <p class="muted">"With no work, it has no scaffold and no grant money."</p>
    }
  </fieldset>
}

view SumField(building: Str, sum: Sum, outcome: Outcome?, edit entries: Entries) {
  live problem = @entries.problem(workspace.plan, outcome, sum)
  label = match sum.subject {
    :repair(part) => "{building}: {part}, real cost"
    :scaffold => "{building}: Scaffold, real cost"
    :payment(grant) => "{building}: {grant.name}, real payment"
  }

  <div class="sum">
    <div>
      match sum.subject {
        :repair(part) => <label>
          <input
            type="checkbox"
            aria-label="{building}: {part} was done"
            checked={sum.counts}
            on.change={@entries.ticks[sum.id] = checked}
          />
          {part}
        </label>
        :scaffold => "Scaffold"
        :payment(grant) => "Paid by {grant.name}"
      }
    </div>
    <input
      id="sum-{sum.id}"
      inputmode="numeric"
      aria-label={label}
      aria-invalid={@problem is not none}
      aria-describedby="problem-{sum.id}"
      disabled={not sum.counts}
      value={@entries.text(sum)}
      on.input={@entries.typed[sum.id] = value}
    />
    if @problem is some(why) {
      <small id="problem-{sum.id}" class="field-error danger">{problem_message(why)}</small>
    }
  </div>
}

data Choice { part: Int, label: Text }

// Offers every part that isn't listed yet.
view AddRepair(edit entries: Entries) {
  var typed = ""
  live choices = workspace.museum.buildings.flat_map(building => {
    building.parts
      .filter(part => not @entries.ticks.has(part.id))
      .map(part => Choice { part: part.id, label: "{building.name}: {part.name}" })
  })

  fn add(part: Int) {
    @entries.ticks[part] = true
    @typed = ""
    Window.focus("sum-{part}")
  }

  <combobox.Combobox
    aria-label="Add a repair"
    placeholder="Add a repair: type a building or a part"
    text={@typed}
    options={@choices.filter(
      it => @typed.words().all(word => text_search.contains(it.label, word))
    )}
    mode={:auto_highlight}
    no_options="No other part has that name."
    on.input={@typed = value}
    on.pick={add(value.part)}
  >
    view row(choice) { {choice.label} }
  </combobox.Combobox>
}

fn problem_message(problem: Problem) -> Text {
  match problem {
    :unreadable => "Enter whole kroner, from 0 to 1,000,000,000."
    :overpaid(:over_grant(left)) => "Only {kroner(left)} is left of this grant."
    :overpaid(:over_bill(bill)) =>
      "The building's grants can't pay more than its bill of {kroner(bill)}."
  }
}

fn next_money(closed: ClosedYear, money: Kroner, carries_difference: Bool) -> Text {
  change = if closed.carried == 0 {
    "{closed.year + 1}'s money stays at {kroner(money)}."
  } else {
    "{closed.year + 1}'s money goes from {kroner(money - closed.carried)} to {kroner(money)}."
  }

  if not carries_difference { return change }
  if closed.difference() == 0 { return "There's nothing to carry, so {change}" }
  rest = (closed.difference() - closed.carried).abs()
  if rest == 0 { return change }
  "{change} A year's money stops there, so {kroner(rest)} can't be carried."
}

view Consequences(next: Document, carries_difference: Bool, lost: [Job], kept: [Text]) {
  closed = next.museum.record.years.last() else panic("the year has gone into the record")
  lapses = closed.grants.filter(it => it.lapsed > 0)

  <p>
    "The work cost {kroner(closed.real())}, and grants paid {kroner(closed.granted())}. "
    <strong class.warning={closed.own_money() > closed.budget}>
      "Our own money is {kroner(closed.own_money())}, which is {against_budget(closed)}."
    </strong>
  </p>
  <p>{next_money(closed, next.museum.budgets[0].money, carries_difference)}</p>
  if lost.is_empty() and kept.is_empty() and lapses.is_empty() { return }
  <ul class="alert warning">
    for job in lost key (job.part, job.year) {
      <li>"{workspace.name_of(job, next.museum)} is pinned, and will be left out of the plan."</li>
    }
    for i, warning in kept key i { <li>{warning}</li> }
    for it in lapses key it.grant.id { <li>"{kroner(it.lapsed)} of {it.grant.name} lapses."</li> }
  </ul>
}
