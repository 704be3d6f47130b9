// Each year's money and carpenter weeks, and how many buildings have to stay open.
import fields
import extra/data_table { column }
import extra/data_table/grid
import ../rules/museum { Budget, Name, Weeks }
import ../rules/season { Season }
import ../workspace
import ./amount { Amount }
import ./field { Field }
import ./press
import ./refusals

data Row { year: Int, money: Amount, spent: Int, weeks: Weeks, weeks_used: Int }
Row is fields.Fields

const columns = [
  column("year", "Year", sortable: false, width: 64),
  column("money", "Money, kr", sortable: false, numeric: true),
  column("weeks", "Carpenter weeks", sortable: false),
  column("spent", "Money used", sortable: false, cell_class: "muted"),
  column("weeks_used", "Weeks used", sortable: false, cell_class: "muted"),
]

fn row_of(season: Season) -> Row {
  Row {
    year: season.year,
    money: Amount { kroner: season.budget.money },
    spent: season.own_money(),
    weeks: season.budget.weeks,
    weeks_used: season.weeks(),
  }
}

// An edit has its row as it was when the cell was opened, so only what was typed is taken from it.
action save(edits: List<grid.Edit<Row>>) {
  queue if running

  await press.wait_for_release()
  workspace.change(it => {
    for change in edits {
      typed = change.after
      edit budget = it.budgets[typed.year - it.first_year]
      if change.fields.has("money") { budget.money = typed.money.kroner }
      if change.fields.has("weeks") { budget.weeks = typed.weeks }
    }
  })
}

fn name_of(row: Row, field: Str) -> Text {
  "{row.year}'s {if field == "money" { "money" } else { "number of weeks" }}"
}

pub view Budgets() {
  live table = data_table.table(
    workspace.plan.seasons.map(row_of),
    row => "{row.year}",
    columns,
    is_paged: false,
  )
  live cursor =
    grid.cursor(@table, can_edit: (_, field) => field is "money" | "weeks", on.edit: save(value))

  <div class="budgets">
    <section class="card panel">
      <hgroup>
        <h2>"Each year's means"</h2>
        <p>
          "Choose a year's money or weeks, and type. The plan doesn't carry over what a year leaves, but you can when you mark that year as done."
        </p>
      </hgroup>
      <grid.Grid
        table={@table}
        cursor={@cursor}
        class="cells"
        style.max-height="85vh"
        label="Money and weeks by year"
      >
        view cell(row, field) {
          if field == "spent" {
            "{row.spent.with_commas()}"
          } else {
            "{@table.cell_text(row, field)}"
          }
        }
      </grid.Grid>
      <refusals.Watch cursor={@cursor} name_of={name_of}/>
    </section>
    <div class="stack"><EveryYear/><Settings/></div>
  </div>
}

view EveryYear() {
  fn apply(money: Amount?, weeks: Weeks?) {
    workspace.change(it => {
      for edit budget in it.budgets {
        budget = Budget { money: money?.kroner else budget.money, weeks: weeks else budget.weeks }
      }
    })
  }

  <form
    class="card panel"
    on.submit={
      apply(form)
      form.reset()
    }
  >
    <hgroup><h2>"All fifteen years"</h2><p>"Leave one blank to keep it as it is."</p></hgroup>
    <div class="fields">
      <Field label="Kroner a year"><input name="money" inputmode="numeric"/></Field>
      <Field label="Weeks a year"><input name="weeks" inputmode="numeric"/></Field>
    </div>
    <button class="primary">"Set every year"</button>
  </form>
}

view Settings() {
  fn apply(name: Name, min_open: Size) {
    workspace.change(it => {
      it.name = name
      it.min_open = min_open
    })
  }

  <form
    class="card panel"
    on.submit={
      apply(form)
      form.reset()
    }
  >
    <h2>"The museum"</h2>
    <label>"Its name" <input name="name" value={workspace.museum.name}/></label>
    <label>
      "Buildings to keep open"
      <input name="min_open" type="number" min="0" value={workspace.museum.min_open}/>
    </label>
    <p class="muted">"Turf and timber work close a building for the summer. Tarring doesn't."</p>
    <button>"Save"</button>
  </form>
}
