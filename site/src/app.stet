import widgets/tooltips
import ./views/figures { Figures }
import ./views/village { Village }
import ./views/year_chart { YearChart }
import ./workspace

view Page() {
  <div class="page">
    <header>
      <hgroup>
        <p class="product">"Historic Roof Repair Years"</p>
        <h1>{workspace.museum.name}</h1>
      </hgroup>
    </header>
    <main>
      <Figures/>
      <Village/>
      <YearChart/>
    </main>
    <tooltips.Tooltips/>
  </div>
}
