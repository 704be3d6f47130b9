// The museum on its hillside in the chosen year, with the plan or with no repairs.
import icons { Icon }
import ../rules/building_year { BuildingYear }
import ../rules/museum { Building, Condition, Part, years_planned }
import ../rules/wear
import ../selection
import ../workspace
import ./building_form { AddBuilding }
import ./picture { Picture }

pub view Village() {
  var is_neglected = false
  live season = if @is_neglected {
    workspace.neglected.seasons[selection.season]
  } else {
    workspace.plan.seasons[selection.season]
  }

  <section class="village" aria-label="The museum">
    <div class="controls">
      <YearPlayer/>
      <div class="segmented" role="group" aria-label="Future to show">
        <button aria-pressed={not @is_neglected} on.click={@is_neglected = false}>
          "With the plan"
        </button>
        <button aria-pressed={@is_neglected} on.click={@is_neglected = true}>
          "With no repairs"
        </button>
      </div>
    </div>
    <div class="sky">
      <Mountains/>
      <p class="caption">
        <strong>"{@season.year}"</strong>
        critical = @season.entries.sum(entry => Int(entry.building.parts.count(wear.is_critical)))
        <span>
          "{@season.open_count()} of {@season.entries.size} open · {critical.with_noun("part", "parts")} critical"
        </span>
      </p>
    </div>
    if @season.entries.is_empty() {
      <div class="bare">
        <p>"Nothing stands here yet."</p><AddBuilding label="Add the first building"/>
      </div>
    }
    <ul class="hillside">
      for entry in @season.entries key entry.building.id {
        <li>
          <button
            class="plain"
            aria-label={entry.building.name}
            data-tip={describe(entry)}
            on.click={selection.open_building(entry.building.id)}
          >
            <Picture building={entry.building} has_scaffold={entry.has_work()}/>
            if not entry.is_open() { <span class="closed">"Closed"</span> }
          </button>
        </li>
      }
    </ul>
    <Legend/>
  </section>
}

fn describe(entry: BuildingYear) -> Text {
  parts = entry.building.parts.map(part => {
    "{part.name} {part.condition}{if entry.repairs.has(part.id) { " → 100" } else { "" }}"
  })

  ([entry.building.name] + parts).join(" · ")
}

view YearPlayer() {
  is_playing = selection.play.running

  <button
    class="primary player"
    on.click={if is_playing { selection.pause() } else { selection.play() }}
  >
    if is_playing {
      <Icon name={icons.pause}/> "Pause"
    } else {
      <Icon name={icons.play}/> "Play the years"
    }
  </button>
  <div class="slider">
    <small>"{workspace.museum.first_year}"</small>
    <input
      type="range"
      aria-label="Year"
      aria-valuetext="{workspace.museum.first_year + selection.season}"
      min="0"
      max={years_planned - 1}
      value={selection.season}
      on.input={selection.choose_season(value)}
    />
    <small>"{workspace.museum.last_year()}"</small>
  </div>
}

view Mountains() {
  <svg viewBox="0 0 1200 110" preserveAspectRatio="xMaxYMax slice" aria-hidden="true">
    <path
      class="far"
      d="M0 110V92l160 -10l150 4l130 -22l70 10l110 -54l60 34l50 -16l60 26l120 -56l80 46l60 -26l80 36l70 -22v68Z"
    />
    <path
      class="snow"
      d="M620 20l32 18l-18 -3l-12 8l-12 -7l-26 2ZM910 8l38 22l-22 -4l-14 10l-14 -9l-33 2ZM1050 28l28 13l-18 -1l-10 5l-8 -6l-20 1Z"
    />
    <path class="near" d="M0 110V96q200 -12 400 -2t400 -12t400 0v28Z"/>
    for i in 0..70 {
      // These multipliers scatter the spruces without looking regular.
      <path
        class="spruce"
        transform="translate({i * i * 37 % 1201} {102 + i % 5})"
        d="M0 -22l5 9h-2l5 13h-16l5 -13h-2Z"
      />
    }
    <path class="meadow" d="M0 111V104q300 -8 600 -1t600 -3v11Z"/>
  </svg>
}

const one_of_each_grade: [Condition] = [100, 60, 40, 10]

view Legend() {
  <ul class="legend">
    for condition in one_of_each_grade {
      <li><span><Picture building={hut(condition)}/></span>{wear.grade(condition).label}</li>
    }
    <li><span><Picture building={hut(60)} has_scaffold={true}/></span>"Work this summer"</li>
    <li class="hint">"Choose a building to pin or postpone its work."</li>
  </ul>
}

fn hut(condition: Condition) -> Building {
  roof = Part { id: 0, name: "Roof", trade: :turf, condition, decay: 0, cost: 0, weeks: 0 }
  Building { id: 0, name: "Hut", shape: :hut, scaffold_cost: 0, scaffold_weeks: 0, parts: [roof] }
}
