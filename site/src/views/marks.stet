// Small pieces that several tables share.
import icons { Icon }
import ../rules/museum { Condition, Misfit }
import ../rules/plan { Job }
import ../rules/wear
import ../selection
import ./words { misfit_message }

pub view ConditionMark(condition: Condition) {
  grade = wear.grade(condition)

  <span class="condition" data-grade={grade} data-tip={grade.label}>"{condition}"</span>
}

pub view PinMark() {
  <span class="pin" role="img" aria-label="pinned"><Icon name={icons.pin}/></span>
}

pub view BuildingLink(id: Int, name: Str, at: Job? = none, ...button) {
  <button class="link" on.click={selection.open_building(id, at)} ...>{name}</button>
}

pub view MisfitAlert(misfit: Misfit?) {
  if misfit is some(why) {
    <p class="alert danger" role="alert">{misfit_message(why)}</p>
  }
}

pub view CloseButton(...button) {
  <button type="button" class="ghost icon" aria-label="Close" ...><Icon name={icons.x}/></button>
}
