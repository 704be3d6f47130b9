import ./audit { crowded_museum }
import ./planner

test "grant money and the scaffold go to the pinned jobs first, in the parts' order" (seed: u32) {
  plan = planner.propose(crowded_museum(seed)).plan
  for season in plan.seasons {
    listed = lines(plan, season)
    for entry in season.entries {
      rows = listed.filter(line => line.building_id == entry.building.id)
      expect rows.map(line => line.job.part) == entry.jobs().map(part => part.id)
      expect rows.sum(line => line.granted) == entry.granted()
      expect rows.sum(line => line.repair + line.scaffolding) == entry.bill()
      expect rows.sum(line => line.weeks) == entry.weeks()

      queue = rows.filter(line => line.is_pinned) + rows.filter(line => not line.is_pinned)
      for place, line in queue {
        expect line.shares_scaffold == (place > 0)
        expect 0 <= line.granted <= line.repair + line.scaffolding
        expect line.granted == 0
          or queue[..place].all(ahead => ahead.granted == ahead.repair + ahead.scaffolding)
      }
    }
  }
}

test "a grant is said to pay only for jobs that get grant money" (seed: u32) {
  plan = planner.propose(crowded_museum(seed)).plan
  listed = plan.seasons.flat_map(season => lines(plan, season))
  paid = plan.museum.grants.flat_map(grant => plan.jobs_paid_by(grant.id))
  expect listed.all(line => paid.has(line.job) == (line.granted > 0))
}
