import widgets/dialog
import widgets/shortcuts { Command }
import widgets/tabs
import widgets/toasts
import widgets/tooltips
import ./rules/pins
import ./selection
import ./views/alerts { Alerts }
import ./views/budgets { Budgets }
import ./views/building_plan { BuildingPlan }
import ./views/critical_list { CriticalList }
import ./views/figures { Figures }
import ./views/grants { Grants }
import ./views/press
import ./views/refusals
import ./views/survey { Survey }
import ./views/timeline { Timeline }
import ./views/toolbar { Toolbar }
import ./views/village { Village }
import ./views/work_done { WorkDone }
import ./views/year_chart { YearChart }
import ./views/year_work { YearWork }
import ./workspace

// Pinning or postponing leaves no planned job out as a pin, unless the curator has said yes.
claim never uses pins.pin except [workspace.pin, workspace.pin_all]

claim before workspace.save_pins(next) {
  workspace.loses_no_job(next) or dialog.confirm returned true
}

table Section | label: Str {
  years       | "Year by year"
  timeline    | "Timeline"
  critical    | "Critical parts"
  survey      | "Survey"
  budget      | "Budget"
  grants      | "Grants"
  done        | "Work done"
}

type Shortcut = undo | redo

const commands = [
  Command { id: Shortcut.undo, label: "Undo", keys: "mod+z" },
  Command { id: Shortcut.redo, label: "Redo", keys: "mod+shift+z" },
]

view Page() {
  var listener = shortcuts.Listener()

  <div
    class="page"
    on.pointerdown={press.begin()}
    on.mousedown={press.begin()}
    on.keydown={match @listener.press(event, commands) {
      some(:undo) => workspace.step_back()
      some(:redo) => workspace.step_forward()
      none => {}
    }}
  >
    <header>
      <hgroup>
        <p class="product">"Historic Roof Repair Years"</p>
        <h1>{workspace.museum.name}</h1>
        if workspace.is_first_visit {
          <p>"This is a sample to try. Start your own from the Museum menu."</p>
        }
      </hgroup>
      <Toolbar/>
    </header>
    <main>
      <Figures/>
      <Alerts/>
      <Sections/>
    </main>
    if selection.building is some(id) { <BuildingPlan id={id} key={id}/> }
    <dialog.ConfirmDialog/>
    <toasts.ToastList/>
    <tooltips.Tooltips/>
  </div>
}

view Sections() {
  var section = Section.years

  <tabs.Tabs
    id="sections"
    aria-label="Sections"
    items={Section.all}
    selected={@section}
    on.select={
      if value != @section { refusals.report() }
      @section = value
    }
  >
    view label(it) { {it.label} }
  </tabs.Tabs>
  <tabs.Panel id="sections" class="section">
    match @section {
      :years => {
        <Village/>
        <YearChart/>
        <YearWork/>
      }
      :timeline => <Timeline/>
      :critical => <CriticalList/>
      :survey => <Survey/>
      :budget => <Budgets/>
      :grants => <Grants/>
      :done => <WorkDone/>
    }
  </tabs.Panel>
}
