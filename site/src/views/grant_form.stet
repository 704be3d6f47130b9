// Adds a grant, or changes one.
import calls
import editing { Draft }
import form_state
import text_search
import widgets/combobox { Option }
import widgets/dialog
import ../rules/museum { Grant, Misfit, Name, Year }
import ../workspace
import ./amount { Amount }
import ./field { Field }
import ./marks { MisfitAlert }

// A grant as it's entered, where the search field gives the building's id as text.
data Terms { name: Name, building: Text?, amount: Amount, from: Year, until: Year }
  where from <= until, "The last year can't be before the first."

fn terms_of(id: Int) -> Terms? {
  it = try workspace.museum.grants.first_where(grant => grant.id == id)
  Terms {
    name: it.name,
    building: "{it.building}",
    amount: Amount { kroner: it.amount },
    from: it.from,
    until: it.until,
  }
}

fn Terms.grant(self, id: Int) -> Grant {
  building = @building?.to_int() else panic("the form requires a building")
  Grant { id, name: @name, building, amount: @amount.kroner, from: @from, until: @until }
}

pub view GrantForm(id: Int, on.close) {
  live saved = terms_of(id)
  var draft = Draft.of(@saved)
  var misfit: Misfit? = none
  title = if @saved is none { "Add a grant" } else { "Edit the grant" }

  fn save(entered: calls.Edit<Terms?>) {
    terms = form_state.typed(entered) else return
    workspace.change(it => it.put_grant(terms.grant(id))) catch why {
      @misfit = why
      return
    }

    on.close()
  }

  fn remove() {
    workspace.change(it => it.remove_grant(id))
    on.close()
  }

  <dialog.AlertDialog aria-label={title} on.close={on.close()}>
    <form class="content" edits={edit @draft} key={id} on.submit={save(form)}>
      <h2>{title}</h2>
      <label>"Name" <input value={edit @draft.name} required autofocus/></label>
      <BuildingField building={edit @draft.building}/>
      <label>"Amount, kr" <input inputmode="numeric" value={edit @draft.amount}/></label>
      <div class="fields">
        <Field label="First year"><input inputmode="numeric" value={edit @draft.from}/></Field>
        <Field label="Last year"><input inputmode="numeric" value={edit @draft.until}/></Field>
      </div>
      <MisfitAlert misfit={@misfit}/>
      <footer class="row">
        if @saved is not none {
          <button type="button" class="ghost danger" on.click={remove()}>"Remove grant"</button>
        }
        <button type="button" class="end" on.click={on.close()}>"Cancel"</button>
        <button class="primary">"Save and replan"</button>
      </footer>
    </form>
  </dialog.AlertDialog>
}

view BuildingField(edit building: Draft<Text?>) {
  var typed = ""
  live options = workspace.museum.buildings.map(it => Option { value: "{it.id}", label: it.name })
  live chosen: Option? = @options.first_where(option => option.value == @building.text())

  <label>
    "For the building"
    <combobox.SelectField
      value={edit @building}
      options={@options.filter(option => text_search.contains(option.label, @typed))}
      saved={@chosen}
      mode={:auto_highlight}
      no_options="No building has that name."
      placeholder="Type to search"
      required
      on.search={@typed = value}
    />
  </label>
}
