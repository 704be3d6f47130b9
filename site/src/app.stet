import widgets/tabs
import widgets/tooltips
import ./selection
import ./views/building_plan { BuildingPlan }
import ./views/critical_list { CriticalList }
import ./views/figures { Figures }
import ./views/timeline { Timeline }
import ./views/village { Village }
import ./views/year_chart { YearChart }
import ./views/year_work { YearWork }
import ./workspace

table Section | label: Str {
  years       | "Year by year"
  timeline    | "Timeline"
  critical    | "Critical parts"
}

view Page() {
  <div class="page">
    <header>
      <hgroup>
        <p class="product">"Historic Roof Repair Years"</p>
        <h1>{workspace.museum.name}</h1>
      </hgroup>
    </header>
    <main>
      <Figures/>
      <Sections/>
    </main>
    if selection.building is some(id) { <BuildingPlan id={id} key={id}/> }
    <tooltips.Tooltips/>
  </div>
}

view Sections() {
  var section = Section.years

  <tabs.Tabs
    id="sections"
    aria-label="Sections"
    items={Section.all}
    selected={@section}
    on.select={@section = value}
  >
    view label(it) { {it.label} }
  </tabs.Tabs>
  <tabs.Panel id="sections" class="section">
    match @section {
      :years => {
        <Village/>
        <YearChart/>
        <YearWork/>
      }
      :timeline => <Timeline/>
      :critical => <CriticalList/>
    }
  </tabs.Panel>
}
