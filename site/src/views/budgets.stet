// Each year's money and carpenter weeks, and how many buildings have to stay open.
import fields
import extra/data_table { Width, column }
import extra/data_table/grid
import ../rules/museum { Budget, Museum, Name, Weeks }
import ../rules/season { Season }
import ../workspace
import ./amount { Amount }
import ./field { Field }
import ./refusals
import ./sheets

data Row { year: Int, money: Amount, spent: Int, weeks: Weeks, weeks_used: Int }
Row is fields.Fields

// Each column has the name of its field in Row. `figure` is what a message calls one of its cells,
// and is none if they can't be typed in.
table Column | label: Str        | figure: Str?      | width: Width? | cell_class: HtmlName? {
  year       | "Year"            | none              | 64            | none
  money      | "Money, kr"       | "money"           | none          | none
  weeks      | "Carpenter weeks" | "number of weeks" | none          | none
  spent      | "Money used"      | none              | none          | "muted"
  weeks_used | "Weeks used"      | none              | none          | "muted"
}

const columns = Column.all.map(it => {
  column(
    it.name,
    it.label,
    sortable: false,
    width: it.width,
    numeric: it == :money,
    cell_class: it.cell_class,
  )
})

fn Column.of(field: Str) -> Column {
  Column.from_name(field) else panic("the sheet has no such column")
}

fn row_of(season: Season) -> Row {
  Row {
    year: season.year,
    money: Amount { kroner: season.budget.money },
    spent: season.own_money(),
    weeks: season.budget.weeks,
    weeks_used: season.weeks(),
  }
}

fn apply_edit(edit museum: Museum, change: grid.Edit<Row>) {
  typed = change.after
  edit budget = museum.budgets[typed.year - museum.first_year]
  for field in change.fields {
    match Column.of(field) {
      :money => budget.money = typed.money.kroner
      :weeks => budget.weeks = typed.weeks
      :year | :spent | :weeks_used => panic("that column can't be typed in")
    }
  }
}

fn name_of(row: Row, field: Str) -> Text {
  figure = Column.of(field).figure else panic("that column can't be typed in")
  "{row.year}'s {figure}"
}

pub view Budgets() {
  live table = data_table.table(
    workspace.plan.seasons.map(row_of),
    row => "{row.year}",
    columns,
    is_paged: false,
  )
  live cursor = grid.cursor(
    @table,
    can_edit: (_, field) => Column.of(field).figure is not none,
    on.edit: sheets.save(value, apply_edit),
  )

  <div class="budgets">
    <section class="card panel">
      <hgroup>
        <h2>"Each year's means"</h2>
        <p>
          "Choose a year's money or weeks, and type. The plan doesn't carry over what a year leaves, but you can when you mark that year as done."
        </p>
      </hgroup>
      <grid.Grid
        table={@table}
        cursor={@cursor}
        class="cells"
        style.max-height="85vh"
        label="Money and weeks by year"
      >
        view cell(row, field) {
          if Column.of(field) == :spent {
            "{row.spent.with_commas()}"
          } else {
            "{@table.cell_text(row, field)}"
          }
        }
      </grid.Grid>
      <refusals.Watch cursor={@cursor} name_of={name_of}/>
    </section>
    <div class="stack"><EveryYear/><Settings/></div>
  </div>
}

view EveryYear() {
  fn apply(money: Amount?, weeks: Weeks?) {
    workspace.change(it => {
      for edit budget in it.budgets {
        budget = Budget { money: money?.kroner else budget.money, weeks: weeks else budget.weeks }
      }
    })
  }

  <form
    class="card panel"
    on.submit={
      apply(form)
      form.reset()
    }
  >
    <hgroup><h2>"All fifteen years"</h2><p>"Leave one blank to keep it as it is."</p></hgroup>
    <div class="fields">
      <Field label="Kroner a year"><input name="money" inputmode="numeric"/></Field>
      <Field label="Weeks a year"><input name="weeks" inputmode="numeric"/></Field>
    </div>
    <button class="primary">"Set every year"</button>
  </form>
}

view Settings() {
  fn apply(name: Name, min_open: Size) {
    workspace.change(it => {
      it.name = name
      it.min_open = min_open
    })
  }

  <form
    class="card panel"
    on.submit={
      apply(form)
      form.reset()
    }
  >
    <h2>"The museum"</h2>
    <label>"Its name" <input name="name" value={workspace.museum.name}/></label>
    <label>
      "Buildings to keep open"
      <input name="min_open" type="number" min="0" value={workspace.museum.min_open}/>
    </label>
    <p class="muted">"Turf and timber work close a building for the summer. Tarring doesn't."</p>
    <button>"Save"</button>
  </form>
}
