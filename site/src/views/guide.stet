// The model behind the figures, in the curator's words.
import icons { Icon }
import widgets/dialog
import ../rules/museum { Trade }
import ../rules/wear
import ./marks { CloseButton }

pub view GuideButton() {
  var is_open = false

  <button
    class="ghost icon"
    aria-label="How it works"
    data-tip="How it works"
    on.click={@is_open = true}
  >
    <Icon name={icons.circle_question_mark}/>
  </button>
  if @is_open { <Guide on.close={@is_open = false}/> }
}

view Guide(on.close) {
  <dialog.Dialog class="wide" aria-label="How the plan is made" on.close={on.close()}>
    <div class="content">
      <header><h2>"How the plan is made"</h2><CloseButton on.click={on.close()}/></header>
      <div class="topics">
        <Topic title="Decay">
          "Each winter, a part loses the points that you gave as its decay. At {wear.critical_at} or below it's critical. "
          "A summer's repair brings that part back to 100, and no other."
        </Topic>
        <Topic title="Leaks">
          "Turf or tar below {wear.leaks_below} lets water in, and the worst leak rots the building's timber. "
          "That's one more point a winter for each 5 that the turf falls short, or each 15 for tar, rounded up."
        </Topic>
        <Topic title="Prices">
          "Each point below {wear.damaged_below} adds {Trade.tar.surcharge}% to tarring, {Trade.turf.surcharge}% to turf and {Trade.timber.surcharge}% to timber. "
          "A summer's jobs on one building share a scaffold. All sums are in today's kroner."
        </Topic>
        <Topic title="The order of work">
          "Pinned work goes first. Then comes the work that prevents the most damage for its money and weeks, until nothing more fits. "
          "It's a sensible plan, though there may be a cheaper one."
        </Topic>
        <Topic title="Open doors">
          "Turf and timber work close a building for the summer, and critical timber closes it until it's repaired. "
          "Work never takes the number that are open below your limit."
        </Topic>
        <Topic title="Postponing">
          "A job that waits is dearer, may rot the timber, and may need its own scaffold. "
          "The price that's quoted leaves the building's other jobs where they are. Once you choose, the whole museum is replanned."
        </Topic>
      </div>
      <p class="muted">
        "Granheim is an invented museum, and these rates are a simple model. Your work is kept only in this browser, so save a copy now and then."
      </p>
    </div>
  </dialog.Dialog>
}

view Topic(title: Str, children: view()) {
  <section><h3>{title}</h3><p>children()</p></section>
}
