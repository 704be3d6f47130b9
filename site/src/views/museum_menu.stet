// Commands for the museum as a whole. A reload forgets Undo, so none changes it at one click.
import browser
import icons { Icon }
import uploads
import widgets/dialog
import widgets/menus
import ../rules/document { Document }
import ../rules/museum { Budget, Museum, Name, Weeks, years_planned }
import ../rules/sample
import ../rules/spreadsheet
import ../workspace
import ./amount { Amount }
import ./field { Field }
import ./marks { CloseButton }
import ./year_end { YearEnd }

pub view MuseumMenu() {
  var is_switching = false
  var is_finishing = false

  // If another tab or Undo changes the museum, a yes could end a year that wasn't asked about.
  task withdraw_question {
    restart on workspace.saved

    @is_finishing = false
  }

  <menus.Menu>
    view label() { "Museum" <Icon name={icons.chevron_down}/> }
    <menus.MenuItem on.click={@is_switching = true}>"Start or open another…"</menus.MenuItem>
    <menus.MenuItem on.click={workspace.save_copy()}>"Save a copy to a file"</menus.MenuItem>
    <menus.MenuItem
      on.click={Files.download(File([spreadsheet.of(workspace.plan)], "repair-plan.csv"))}
    >
      "Download the plan as CSV"
    </menus.MenuItem>
    <menus.MenuItem disabled={not workspace.museum.can_move_on()} on.click={@is_finishing = true}>
      "Mark {workspace.museum.first_year}'s work as done"
    </menus.MenuItem>
  </menus.Menu>
  if @is_switching { <Switcher on.close={@is_switching = false}/> }
  if @is_finishing { <YearEnd on.close={@is_finishing = false}/> }
}

type FirstYear = Int where 1900 <= it <= 2900, "Enter a year from 1900 to 2900."

view Switcher(on.close) {
  var is_bad_file = false

  fn switch_to(next: Document) {
    workspace.replace_with(next)
    on.close()
  }

  fn start(name: Name, first_year: FirstYear, money: Amount, weeks: Weeks) {
    budgets = List.filled(years_planned, Budget { money: money.kroner, weeks })
    switch_to(Document { museum: Museum(name, first_year, budgets) })
  }

  action open_file(file: File) {
    restart if running

    opened = document.parse(await Files.read_text(file) else "")
    @is_bad_file = opened is none
    workspace.replace_with(opened else return)
    await on.close()
  }

  <dialog.Dialog aria-label="Another museum" on.close={on.close()}>
    // allow(unchecked-edit): The form only suggests a year for a museum that's new.
    <form class="content" on.submit={start(form)}>
      <header><h2>"Another museum"</h2><CloseButton on.click={on.close()}/></header>
      <p class="muted">
        "It takes the place of {workspace.museum.name} in this browser. "
        <button type="button" class="link" on.click={workspace.save_copy()}>
          "Save a copy first"
        </button>
      </p>
      <label>"Name" <input name="name" autofocus/></label>
      <div class="fields">
        <Field label="First year">
          <input name="first_year" inputmode="numeric" value={workspace.museum.first_year}/>
        </Field>
        <Field label="Kroner each year"><input name="money" inputmode="numeric"/></Field>
        <Field label="Carpenter weeks each year"><input name="weeks" inputmode="numeric"/></Field>
      </div>
      <button class="primary">"Start with no buildings"</button>
      if @is_bad_file {
        <p class="alert danger" role="alert">"That isn't a museum that this page saved."</p>
      }
      <footer class="row">
        <uploads.FileButton
          accept=".json"
          multiple={false}
          on.files={for file in value { open_file(file) }}
        >
          "Open a saved file"
        </uploads.FileButton>
        <button type="button" on.click={switch_to(Document { museum: sample.museum() })}>
          "Open the sample"
        </button>
      </footer>
    </form>
  </dialog.Dialog>
}
