import icons { Icon }
import ../workspace
import ./guide { GuideButton }
import ./museum_menu { MuseumMenu }
import ./report { ReportButton }

pub view Toolbar() {
  <div class="row toolbar">
    <ReportButton/>
    <button class="ghost" disabled={not workspace.can_undo} on.click={workspace.step_back()}>
      <Icon name={icons.undo_2}/>"Undo"
    </button>
    <button
      class="ghost icon"
      aria-label="Redo"
      data-tip="Redo"
      disabled={not workspace.can_redo}
      on.click={workspace.step_forward()}
    >
      <Icon name={icons.redo_2}/>
    </button>
    <GuideButton/>
    <MuseumMenu/>
  </div>
}
