// The grants, and the work that each pays for.
import icons { Icon }
import ../rules/museum { Building, Grant }
import ../rules/shares { PaidJob }
import ../workspace
import ./grant_form { GrantForm }
import ./marks { BuildingLink, PinMark }
import ./picture { Picture }
import ./words { kroner }

pub view Grants() {
  // The id of the grant whose form is open, which may be a new one.
  var editing: Int? = none

  <section class="card panel">
    <header>
      <hgroup>
        <h2>"Money with a building's name on it"</h2>
        <p>
          "A grant pays only for work on its own building, in its own years. Pinned work has the first call on it."
        </p>
      </hgroup>
      <button
        class="primary"
        disabled={workspace.museum.buildings.is_empty()}
        on.click={@editing = workspace.new_id()}
      >
        <Icon name={icons.plus}/>"Add grant"
      </button>
    </header>
    if workspace.museum.grants.is_empty() { <p class="empty">"No building has a grant yet."</p> }
    <div class="grants">
      for grant in workspace.museum.grants {
        building =
          workspace.museum.buildings.first_where(it => it.id == grant.building) else continue
        <GrantCard grant={grant} building={building} on.revise={@editing = grant.id}/>
      }
    </div>
  </section>
  if @editing is some(id) { <GrantForm id={id} on.close={@editing = none}/> }
}

view GrantCard(grant: Grant, building: Building, on.revise) {
  live left = workspace.plan.left_of(grant)
  live paid_jobs = shares.jobs_paid_by(workspace.plan, grant.id)
  live unpinned =
    @paid_jobs.map(paid => paid.job).filter(job => not building.has_pin(job.part, job.year))

  <article class="grant">
    <header>
      <div class="portrait"><Picture building={building}/></div>
      <hgroup>
        <h3>{grant.name}</h3>
        <p><BuildingLink id={building.id} name={building.name}/> ", {grant.from}–{grant.until}"</p>
      </hgroup>
    </header>
    if workspace.museum.record.left_of(grant) == 0 {
      <p class="use">"Nothing is left of this grant."</p>
    } else {
      <progress
        aria-label="Share of {grant.name} used"
        max={max(1, grant.amount)}
        value={grant.amount - @left}
      ></progress>
      <p class="use">
        "{kroner(grant.amount - @left)} of {kroner(grant.amount)} is used."
        if @left > 0 {
          <span class="warning">" The plan leaves {kroner(@left)}."</span>
        }
      </p>
    }
    <ul>
      for payout in workspace.museum.record.payouts(grant.id) key payout.year {
        <li>
          <span>"Paid in {payout.year}"</span><span class="number">{kroner(payout.amount)}</span>
        </li>
      }
      for paid in @paid_jobs key (paid.job.part, paid.job.year) {
        <PaidRow building={building} paid={paid}/>
      }
    </ul>
    if grant.until < workspace.museum.first_year {
      <p class="muted">"This grant's years are over."</p>
    } else if grant.from > workspace.museum.last_year() {
      <p class="muted">"This grant begins after the plan ends."</p>
    } else if @left > 0 and @paid_jobs.is_empty() {
      <p class="muted">"To use it, open the building and pin a repair in these years."</p>
    }
    <footer class="row">
      <button disabled={@unpinned.is_empty()} on.click={await workspace.pin_all(@unpinned)}>
        <Icon name={icons.pin}/>"Pin this work"
      </button>
      <button class="ghost" aria-label="Edit {grant.name}" on.click={on.revise()}>"Edit"</button>
    </footer>
  </article>
}

view PaidRow(building: Building, paid: PaidJob) {
  job = paid.job
  part = building.parts.first_where(it => it.id == job.part) else return

  <li>
    <BuildingLink id={building.id} name="{part.name} in {job.year}" at={job}/>
    if part.is_pinned_in(job.year) { <PinMark/> }
    <span class="number">{kroner(paid.amount)}</span>
  </li>
}
