// Short readings of the plan that's proposed for a museum, to compare with answers worked by hand.
import ./museum { Museum }
import ./plan { Job }
import ./planner { propose }
import ./wear

// Each job's part, year and price.
pub fn work(museum: Museum) -> List<(Int, Int, Int)> {
  propose(museum).plan.seasons.flat_map(season => {
    jobs = season.entries.flat_map(entry => entry.jobs())
    jobs.map(part => (part.id, season.year, wear.price(part)))
  })
}

// The parts that are repaired in 2027.
pub fn first_year(museum: Museum) -> List<Int> {
  work(museum).filter(job => job.1 == 2027).map(job => job.0)
}

pub fn years_of(part: Int, museum: Museum, previous: [Job] = []) -> List<Int> {
  propose(museum, previous).plan.jobs().filter(job => job.part == part).map(job => job.year)
}

// Each year in which the grants pay, with their sum.
pub fn granted(museum: Museum) -> List<(Int, Int)> {
  seasons = propose(museum).plan.seasons.filter(season => season.granted() > 0)
  seasons.map(season => (season.year, season.granted()))
}
