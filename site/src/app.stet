import widgets/tooltips
import ./views/village { Village }
import ./workspace

view Page() {
  <div class="page">
    <header>
      <hgroup>
        <p class="product">"Historic Roof Repair Years"</p>
        <h1>{workspace.museum.name}</h1>
      </hgroup>
    </header>
    <main>
      <Village/>
    </main>
    <tooltips.Tooltips/>
  </div>
}
