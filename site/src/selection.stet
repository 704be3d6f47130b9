// What the curator is looking at. None of it is saved.
import ./rules/museum { years_planned }

// The position of the chosen year in the plan.
pub var season = 0

pub fn choose_season(index: Int) {
  play.stop()
  @season = index
}

// Steps through the years, from the start if the last one is showing.
pub action play() {
  skip if running

  if @season == years_planned - 1 { @season = 0 }
  while @season < years_planned - 1 {
    await sleep(700ms)
    @season += 1
  }
}

pub fn pause() { play.stop() }
