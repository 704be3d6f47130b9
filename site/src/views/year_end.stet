// Draws the form that closes the plan's first year, as it really went.
import text_search
import widgets/combobox
import widgets/dialog
import ../rules/closing { Outcome }
import ../rules/moving_on
import ../rules/museum { Kroner }
import ../rules/record { ClosedYear, dearest }
import ../workspace
import ./closing_entries { Entries, Sum }
import ./closing_words
import ./notice
import ./words { against_budget, kroner }

pub view YearEnd(on.close) {
  var entries = Entries.as_planned(workspace.plan)

  live outcome = @entries.outcome(workspace.plan)
  live next = @outcome.map(it => moving_on.next_year(workspace.plan, it)) else none

  // The next plan is too slow to make again at each key, and costs reach it only by what's carried.
  // So without that, this has costs that any payment fits, and follows just the ticks and payments.
  live to_replan = if @entries.carries_difference {
    @outcome
  } else {
    @entries.outcome(workspace.plan, every_cost: dearest)
  }

  live lost = @to_replan.map(it => closing_words.lost_pins(workspace.plan, it)) else []
  live kept = @outcome.map(it => closing_words.kept_pins(workspace.plan, it)) else []
  season = workspace.plan.seasons[0]
  title = "Mark {season.year}'s work as done?"

  fn finish() {
    workspace.replace_with(copy (@next else return))
    notice.announce_start()
    on.close()
  }

  // This is no <form>, so that Enter in a field can't end the year.
  <dialog.AlertDialog class="year-end" aria-label={title} on.close={on.close()}>
    <div class="content">
      <h2>{title}</h2>
      <div class="work">
        <p>
          "{season.year} has {season.job_count().with_noun("job", "jobs")}, for {kroner(season.own_money() + season.granted())} in all. "
          "Untick what wasn't done, and type the real sums in kroner. The plan will then start in {season.year + 1}."
        </p>
        for entry in season.entries key entry.building.id {
          sums = @entries.sums(workspace.plan, entry)
          if not sums.is_empty() {
            <VisitFields
              building={entry.building.name}
              sums={sums}
              outcome={@outcome}
              entries={edit @entries}
            />
          }
        }
      </div>
      <AddRepair entries={edit @entries}/>
      <label>
        <input type="checkbox" checked={edit @entries.carries_difference}/>
        "Carry the difference to {season.year + 1}"
      </label>
      <div class="result" role="status">
        if @next is some(ready) {
          closed = ready.museum.record.years.last() else panic("the year has gone into the record")
          <Consequences
            closed={closed}
            next_money={ready.museum.budgets[0].money}
            carries_difference={@entries.carries_difference}
            warnings={@lost + @kept + closing_words.lapses(closed)}
          />
        } else {
          marked = @entries.marked_buildings(workspace.plan, @outcome)
          <p class="alert danger">
            "Correct the sums that are marked above, under {marked.join(", ")}."
          </p>
        }
      </div>
      <p>
        "This can't be undone once the page is closed or reloaded. "
        <button class="link" on.click={workspace.save_copy()}>"Save a copy first"</button>
      </p>
      <footer class="row">
        <button class="end" autofocus on.click={on.close()}>"Cancel"</button>
        <button class="danger" disabled={@next is none} on.click={finish()}>"Go ahead"</button>
      </footer>
    </div>
  </dialog.AlertDialog>
}

view VisitFields(building: Str, sums: [Sum], outcome: Outcome?, edit entries: Entries) {
  <fieldset>
    <legend>{building}</legend>
    for sum in sums {
      <SumField building={building} sum={sum} outcome={outcome} entries={edit @entries}/>
    }
    if not sums.any(sum => sum.counts) {
      <p class="muted">"With no work, it has no scaffold and no grant money."</p>
    }
  </fieldset>
}

view SumField(building: Str, sum: Sum, outcome: Outcome?, edit entries: Entries) {
  live problem = @entries.problem(workspace.plan, outcome, sum)
  label = match sum.subject {
    :repair(part) => "{building}: {part}, real cost"
    :scaffold => "{building}: Scaffold, real cost"
    :payment(grant) => "{building}: {grant.name}, real payment"
  }

  <div class="sum">
    <div>
      match sum.subject {
        :repair(part) => <label>
          <input
            type="checkbox"
            aria-label="{building}: {part} was done"
            checked={sum.counts}
            on.change={@entries.ticks[sum.id] = checked}
          />
          {part}
        </label>
        :scaffold => "Scaffold"
        :payment(grant) => "Paid by {grant.name}"
      }
    </div>
    <input
      id="sum-{sum.id}"
      inputmode="numeric"
      aria-label={label}
      aria-invalid={@problem is not none}
      aria-describedby="problem-{sum.id}"
      disabled={not sum.counts}
      value={@entries.text(sum)}
      on.input={@entries.typed[sum.id] = value}
    />
    if @problem is some(why) {
      <small id="problem-{sum.id}" class="field-error danger">
        {closing_words.problem_message(why)}
      </small>
    }
  </div>
}

data Choice { part: Int, label: Text }

// Offers every part that isn't listed yet.
view AddRepair(edit entries: Entries) {
  var typed = ""
  live choices = workspace.museum.buildings.flat_map(building => {
    building.parts
      .filter(part => not @entries.ticks.has(part.id))
      .map(part => Choice { part: part.id, label: "{building.name}: {part.name}" })
  })

  fn add(part: Int) {
    @entries.ticks[part] = true
    @typed = ""
    Window.focus("sum-{part}")
  }

  <combobox.Combobox
    aria-label="Add a repair"
    placeholder="Add a repair: type a building or a part"
    text={@typed}
    options={@choices.filter(
      it => @typed.words().all(word => text_search.contains(it.label, word))
    )}
    mode={:auto_highlight}
    no_options="No other part has that name."
    on.input={@typed = value}
    on.pick={add(value.part)}
  >
    view row(choice) { {choice.label} }
  </combobox.Combobox>
}

view Consequences(
  closed: ClosedYear,
  next_money: Kroner,
  carries_difference: Bool,
  warnings: [Text],
) {
  <p>
    "The work cost {kroner(closed.real())}, and grants paid {kroner(closed.granted())}. "
    <strong class.warning={closed.own_money() > closed.budget}>
      "Our own money is {kroner(closed.own_money())}, which is {against_budget(closed)}."
    </strong>
  </p>
  <p>{closing_words.next_money(closed, next_money, carries_difference)}</p>
  if warnings.is_empty() { return }
  <ul class="alert warning">
    for i, warning in warnings key i { <li>{warning}</li> }
  </ul>
}
