// The museum that's being planned, which is saved in the browser, and its plan.
import browser
import json
import storage
import extra/undo
import widgets/dialog
import widgets/toasts
import ./rules/document { Document }
import ./rules/moves { Move }
import ./rules/museum { Museum }
import ./rules/pins
import ./rules/plan { Job }
import ./rules/planner
import ./rules/sample
import ./rules/totals { Totals }

pub data Report { moves: List<Move>, totals_before: Totals }

var history = undo.History<Document>.new(max_steps: 100)

// The totals from before the latest change, for as long as there's one to report on.
var totals_before: Totals? = none

// Undoing after another tab's change would erase that tab's work.
live store = storage.slot(
  "museum",
  Document { museum: sample.museum() },
  from_text: document.parse,
  on.outside_change: forget_history(),
)

pub live saved = @store.value
pub live museum = @saved.museum
pub live is_first_visit = @store.found is none
pub live is_unreadable = @store.is_unreadable
pub live proposal = planner.propose(@museum, @saved.previous)
pub live plan = @proposal.plan
pub live jobs = @plan.jobs()
pub live plan_totals = totals.of(@plan)

pub live report: Report? = if @totals_before is some(before) {
  Report { moves: moves.between(@saved.previous, @plan), totals_before: before }
} else {
  none
}

pub live neglected = planner.neglect(@museum)
pub live can_undo = @history.can_undo()
pub live can_redo = @history.can_redo()

// Changes the museum as one step of Undo. The plan follows, and stays as close as it can.
pub fn change<E>(make_change: fn(edit Museum) fails E) fails E {
  var changed = copy @museum
  make_change(edit changed)
  replan(Document { museum: changed, previous: @jobs })
}

fn replan(next: Document) {
  if next.museum == @museum { return }
  before = copy @plan_totals
  replace_with(next)
  @totals_before = before
}

pub fn replace_with(next: Document) {
  @history.record(@saved)
  show(next)
}

pub fn save_copy() { Files.download(File([json.encode(@saved)], "museum.json")) }

// Pins `job` in its own year or a later one. Returns whether that went ahead.
pub fn pin(job: Job, year: Int) -> Bool {
  claim never uses replace_with except [save_pins]

  var changed = copy @museum
  pins.pin(edit changed, @jobs, job, year)
  await replan_if_agreed(changed)
}

pub fn pin_all(take chosen: List<Job>) {
  claim never uses replace_with except [save_pins]

  var changed = copy @museum
  for job in chosen { pins.pin(edit changed, @jobs, job, job.year) }
  _ = await replan_if_agreed(changed)
}

// Asks first if work that's in the plan now would be left out.
fn replan_if_agreed(take changed: Museum) -> Bool {
  next = Document { museum: changed, previous: @jobs }
  lost = planner.propose(next.museum, next.previous).lost_from(next.previous)
  if not lost.is_empty() {
    asked_about = copy @saved
    is_agreed = await dialog.confirm(
      "Go ahead, and leave this pinned work out of the plan?",
      detail: lost.map(job => name_of(job, next.museum)).join("\n"),
      accept: "Go ahead",
      is_destructive: true,
    )
    if not is_agreed { return false }

    // Saving `next` now would erase what another tab or Undo has done.
    if @saved != asked_about {
      toasts.show("The museum changed while the question was open, so nothing was pinned.")
      return false
    }
  }

  save_pins(next)
  true
}

// New pins are saved only here, so that app.stet can claim when that's allowed.
fn save_pins(next: Document) { replan(next) }

pub fn name_of(job: Job, in_museum: Museum) -> Text {
  building = in_museum.building_of(job.part) else panic("a pinned part is on one of the buildings")
  part = in_museum.part(job.part) else panic("a pinned part is in the museum")
  "{building.name}: {part.name} in {job.year}"
}

// Whether no job from the plan before ends up as a pin that's left out.
pub spec fn loses_no_job(next: Document) -> Bool {
  every missed in planner.propose(next.museum, next.previous).missed_pins {
    not next.previous.has(missed.job)
  }
}

pub fn unpin(job: Job) { change(it => pins.unpin(edit it, job)) }

pub fn step_back() {
  var shown = copy @saved
  if @history.undo(edit shown) { show(shown) }
}

pub fn step_forward() {
  var shown = copy @saved
  if @history.redo(edit shown) { show(shown) }
}

fn show(next: Document) {
  @totals_before = none
  @store.set(next)
}

fn forget_history() {
  @totals_before = none
  @history.clear()
}

// Random ids can't clash with those of a form that's open in another tab.
pub fn new_id() -> Int { Random.below(1 << 50) }
