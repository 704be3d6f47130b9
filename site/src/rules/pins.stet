// Pinning a repair to a year.
import ./museum { Museum, Part, Pin }
import ./plan { Job }

// Pins `job` in `year`, which is its own year or a later one. `jobs` is the plan as it stands.
pub fn pin(edit museum: Museum, jobs: [Job], job: Job, year: Int) {
  require museum.first_year <= job.year <= year <= museum.last_year()
  claim museum.changes_only(old museum, job.part)
  claim every building in museum.buildings {
    every part in building.parts { part.id != job.part or part.is_pinned_in(year) }
  }

  // It takes the place of the pins that it passes, and of no others.
  claim keeps_pins(museum, old museum, job.year, year)

  // The planner can't put the job back in any year that it has been postponed from, now or before.
  claim every at, building in old museum.buildings {
    every i, part in building.parts {
      every left: Int {
        if part.is_waiting_in(left) or (part.id == job.part and job.year <= left < year) {
          museum.buildings[at].parts[i].is_waiting_in(left)
        }
      }
    }
  }

  part = museum.part(job.part) else return
  replaced = part.pins.filter(other => job.year <= other.year <= year)
  kept = part.pins.filter(other => not job.year <= other.year <= year)

  // The part's previous repair keeps half of the gap, so that it still has room to slip. A wait
  // that has already begun goes on.
  halfway =
    previous_repair(jobs, job).map(it => (it.year + job.year) / 2 + 1) else museum.first_year
  waits_from = min(halfway, replaced.map(other => other.waits_from).min() else halfway)
  museum.set_pins(job.part, kept + [Pin { year, waits_from }])
}

pub fn unpin(edit museum: Museum, job: Job) {
  claim museum.changes_only(old museum, job.part)
  claim every building in museum.buildings {
    every part in building.parts { part.id != job.part or not part.is_pinned_in(job.year) }
  }

  claim keeps_pins(museum, old museum, job.year, job.year)

  part = museum.part(job.part) else return
  museum.set_pins(job.part, part.pins.filter(other => other.year != job.year))
}

// Whether the pins outside these years are just those that `before` had.
spec fn keeps_pins(museum: Museum, before: Museum, from: Int, until: Int) -> Bool {
  every at, building in before.buildings {
    every i, part in building.parts {
      every it: Pin {
        from <= it.year <= until or museum.buildings[at].parts[i].pins.has(it) == part.pins.has(it)
      }
    }
  }
}

pub fn previous_repair(jobs: [Job], job: Job) -> Job? {
  year = try jobs.filter(it => it.part == job.part and it.year < job.year).map(it => it.year).max()
  Job { part: job.part, year }
}

pub fn next_repair(jobs: [Job], job: Job) -> Job? {
  year = try jobs.filter(it => it.part == job.part and it.year > job.year).map(it => it.year).min()
  Job { part: job.part, year }
}
