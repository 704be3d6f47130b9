// Adds a building with its parts, or changes one.
import calls
import editing { Draft }
import form_state
import icons { Icon }
import widgets/dialog
import ../rules/museum { Building, Condition, Decay, Misfit, Name, Part, Pin, Shape, Trade, Weeks }
import ../selection
import ../workspace
import ./amount { Amount }
import ./field { Field }
import ./marks { MisfitAlert }

// A building and its parts as they're entered, where each cost is an Amount.
data BuildingEntry {
  name: Name,
  shape: Shape,
  scaffold_cost: Amount,
  scaffold_weeks: Weeks,
  parts: List<PartEntry>,
}

data PartEntry {
  key id: Int,
  name: Name,
  trade: Trade,
  condition: Condition,
  decay: Decay,
  cost: Amount,
  weeks: Weeks,
  pins: List<Pin>,
}

fn BuildingEntry.of(building: Building) -> BuildingEntry {
  BuildingEntry {
    name: building.name,
    shape: building.shape,
    scaffold_cost: Amount { kroner: building.scaffold_cost },
    scaffold_weeks: building.scaffold_weeks,
    parts: building.parts.map(PartEntry.of),
  }
}

fn BuildingEntry.building(self, id: Int) -> Building {
  Building {
    id,
    name: @name,
    shape: @shape,
    scaffold_cost: @scaffold_cost.kroner,
    scaffold_weeks: @scaffold_weeks,
    parts: @parts.map(entry => entry.part()),
  }
}

fn PartEntry.of(part: Part) -> PartEntry {
  Part { id, name, trade, condition, decay, cost, weeks, pins } = part
  PartEntry { id, name, trade, condition, decay, cost: Amount { kroner: cost }, weeks, pins }
}

fn PartEntry.part(self) -> Part {
  PartEntry { id, name, trade, condition, decay, cost, weeks, pins } = self
  Part { id, name, trade, condition, decay, cost: cost.kroner, weeks, pins }
}

pub view AddBuilding(label: Str) {
  var adding: Building? = none

  <button class="primary" on.click={@adding = new_building()}>
    <Icon name={icons.plus}/>{label}
  </button>
  if @adding is some(building) {
    <BuildingForm building={building} on.close={@adding = none}/>
  }
}

// A usual building, for the curator to correct.
fn new_building() -> Building {
  parts = [new_part(:turf), new_part(:tar), new_part(:timber)]
  Building {
    id: workspace.new_id(),
    name: "New building",
    shape: :farmhouse,
    scaffold_cost: 30_000,
    scaffold_weeks: 1,
    parts,
  }
}

fn new_part(trade: Trade) -> Part {
  (name, decay, cost, weeks) = match trade {
    :turf => ("Turf roof", 3, 150_000, 4)
    :tar => ("Tarred walls", 6, 30_000, 1)
    :timber => ("Log walls", 1, 200_000, 6)
  }

  Part { id: workspace.new_id(), name, trade, condition: 80, decay, cost, weeks }
}

pub view BuildingForm(building: Building, on.close) {
  var draft = Draft.of(BuildingEntry.of(building))
  var misfit: Misfit? = none
  is_new = workspace.museum.position_of(building.id) is none
  title = if is_new { "Add a building" } else { "Edit {building.name}" }

  fn save(entered: calls.Edit<BuildingEntry>) {
    revised = form_state.typed(entered).building(building.id)
    workspace.change(it => it.put_building(revised)) catch why {
      @misfit = why
      return
    }

    on.close()
  }

  fn remove() {
    workspace.change(it => it.remove_building(building.id))
    on.close()
    selection.close_building()
  }

  <dialog.AlertDialog class="wide" aria-label={title} on.close={on.close()}>
    <form class="content" edits={edit @draft} key={building.id} on.submit={save(form)}>
      <h2>{title}</h2>
      <div class="fields">
        <Field label="Name"><input value={edit @draft.name} autofocus/></Field>
        <Field label="Drawn as">
          <select value={edit @draft.shape}>
            for shape in Shape.all { <option value={shape.name}>{shape.label}</option> }
          </select>
        </Field>
        <Field label="Scaffold cost, kr">
          <input inputmode="numeric" value={edit @draft.scaffold_cost}/>
        </Field>
        <Field label="Scaffold weeks">
          <input inputmode="numeric" value={edit @draft.scaffold_weeks}/>
        </Field>
      </div>
      <hgroup>
        <h3>"Parts"</h3>
        <p>
          "Condition runs from 100 for new to 0 for ruined. Give the cost of a repair made in time, and damage is added for you."
        </p>
      </hgroup>
      for i, _part in @draft.parts {
        <PartFields part={edit @draft.parts[i]} on.remove={_ = @draft.parts.remove(i)}/>
      }
      <div>
        <button
          type="button"
          on.click={@draft.parts.push(Draft.of(PartEntry.of(new_part(:timber))))}
        >
          <Icon name={icons.plus}/>"Add a part"
        </button>
      </div>
      <MisfitAlert misfit={@misfit}/>
      <footer class="row">
        if not is_new {
          <button type="button" class="ghost danger" on.click={remove()}>
            "Remove building and its grants"
          </button>
        }
        <button type="button" class="end" on.click={on.close()}>"Cancel"</button>
        <button class="primary">"Save and replan"</button>
      </footer>
    </form>
  </dialog.AlertDialog>
}

view PartFields(edit part: Draft<PartEntry>, on.remove) {
  <div class="fields part">
    <Field label="Part"><input value={edit @part.name}/></Field>
    <Field label="Trade">
      <select value={edit @part.trade}>
        for trade in Trade.all { <option value={trade.name}>{trade.label}</option> }
      </select>
    </Field>
    <Field label="Condition"><input inputmode="numeric" value={edit @part.condition}/></Field>
    <Field label="Decay a year"><input inputmode="numeric" value={edit @part.decay}/></Field>
    <Field label="Cost, kr"><input inputmode="numeric" value={edit @part.cost}/></Field>
    <Field label="Weeks"><input inputmode="numeric" value={edit @part.weeks}/></Field>
    <button
      type="button"
      class="ghost icon"
      aria-label="Remove {@part.name.text()}"
      on.click={on.remove()}
    >
      <Icon name={icons.trash_2}/>
    </button>
  </div>
}
