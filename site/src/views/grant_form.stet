// Adds a grant, or changes one.
import text_search
import widgets/combobox
import widgets/dialog
import ../rules/museum { Grant, Kroner, Name, Year }
import ../workspace

pub view GrantForm(id: Int, on.close) {
  var is_backward = false
  live saved: Grant? = workspace.museum.grants.first_where(grant => grant.id == id)
  title = if @saved is none { "Add a grant" } else { "Edit the grant" }
  first_year = workspace.museum.first_year

  fn save(name: Name, building: Int, amount: Kroner, from: Year, until: Year) {
    @is_backward = until < from
    if @is_backward { return }
    workspace.change(it => it.put_grant(Grant { id, name, building, amount, from, until }))
    on.close()
  }

  fn remove() {
    workspace.change(it => it.grants.retain(grant => grant.id != id))
    on.close()
  }

  <dialog.AlertDialog aria-label={title} on.close={on.close()}>
    <form class="content" on.submit={save(form)}>
      <h2>{title}</h2>
      <label>"Name" <input name="name" value={@saved?.name} autofocus/></label>
      <BuildingField chosen={@saved?.building}/>
      <label>"Amount, kr" <input name="amount" inputmode="numeric" value={@saved?.amount}/></label>
      <div class="fields">
        <label>
          "First year" <input name="from" inputmode="numeric" value={@saved?.from else first_year}/>
        </label>
        <label>
          "Last year"
          <input name="until" inputmode="numeric" value={@saved?.until else first_year}/>
        </label>
      </div>
      if @is_backward {
        <p class="danger" role="alert">"The last year can't be before the first."</p>
      }
      <footer class="row">
        if @saved is not none {
          <button type="button" class="ghost danger" on.click={remove()}>"Remove grant"</button>
        }
        <button type="button" class="end" on.click={on.close()}>"Cancel"</button>
        <button class="primary">"Save and replan"</button>
      </footer>
    </form>
  </dialog.AlertDialog>
}

view BuildingField(chosen: Int?) {
  var typed = ""
  live options =
    workspace.museum.buildings.map(it => combobox.Option { value: "{it.id}", label: it.name })
  live initial: combobox.Option? = @options.first_where(option => option.value.to_int() == chosen)

  <label>
    "For the building"
    <combobox.SearchableSelect
      name="building"
      options={@options.filter(option => text_search.contains(option.label, @typed))}
      initial={@initial}
      mode={:auto_highlight}
      no_options="No building has that name."
      placeholder="Type to search"
      on.search={@typed = value}
    />
  </label>
}
