// What the curator is looking at. None of it is saved.
import ./rules/museum { years_planned }
import ./rules/plan { Job }
import ./workspace

// The position of the chosen year in the plan.
pub var season = 0

pub fn choose_season(index: Int) {
  play.stop()
  @season = index
}

// Steps through the years, from the start if the last one is showing.
pub action play() {
  skip if running

  if @season == years_planned - 1 { @season = 0 }
  while @season < years_planned - 1 {
    await sleep(700ms)
    @season += 1
  }
}

pub fn pause() { play.stop() }

// The id of the building whose plan is open, and the part and year that are chosen in it.
pub var building: Int? = none
pub var cell: Job? = none

pub fn open_building(id: Int, at: Job? = none) {
  play.stop()
  @building = id
  @cell = if at is none { next_job(id) } else { at }
}

// The building's first job from the chosen year on, or else its last.
fn next_job(id: Int) -> Job? {
  opened = try workspace.museum.buildings.first_where(it => it.id == id)
  jobs = workspace.jobs.filter(job => opened.has_part(job.part))
  year = workspace.museum.first_year + @season
  jobs.first_where(job => job.year >= year) else try jobs.last()
}

pub fn close_building() { @building = none }
