import ./fixtures { grant_for, house, museum_of, roof, tar }
import ./planner
import ./random_museums { crowded_museum }

test "grant money and the scaffold go to the pinned jobs first, in the parts' order" (seed: u32) {
  plan = planner.propose(crowded_museum(seed)).plan
  for index, season in plan.seasons {
    listed = lines(plan, index)
    for entry in season.entries {
      rows = listed.filter(line => line.building_id == entry.building.id)
      expect rows.map(line => line.job.part) == entry.jobs().map(part => part.id)
      expect rows.sum(line => line.granted) == entry.granted()
      expect rows.sum(line => line.repair + line.scaffolding) == entry.bill()
      expect rows.sum(line => line.weeks) == entry.weeks()

      queue = rows.filter(line => line.is_pinned) + rows.filter(line => not line.is_pinned)
      for place, line in queue {
        expect line.shares_scaffold == (place > 0)
        expect 0 <= line.granted <= line.repair + line.scaffolding
        expect line.granted == 0
          or queue[..place].all(ahead => ahead.granted == ahead.repair + ahead.scaffolding)
      }
    }
  }
}

test "the grants' cards agree with the years' lists, to the krone" (seed: u32) {
  plan = planner.propose(crowded_museum(seed)).plan
  var paid = List<shares.PaidJob>()
  for grant in plan.museum.grants {
    card = shares.jobs_paid_by(plan, grant.id)
    expect card.all(it => it.amount > 0)
    expect card.sum(it => it.amount) == grant.amount - plan.left_of(grant)
    paid.append(card)
  }

  for line in List.filled_by(15, index => lines(plan, index)).flat_map(listed => listed) {
    expect paid.filter(it => it.job == line.job).sum(it => it.amount) == line.granted
  }
}

test "of two grants that lapse together, the one entered first pays the first job" {
  grants = [grant_for(1, 150_000, 2027, 2028, id: 91), grant_for(1, 150_000, 2026, 2028, id: 90)]
  plan = planner.propose(museum_of([house(1, [roof(11, 55), tar(12, 60)])], grants: grants)).plan
  cards = grants.map(grant => shares.jobs_paid_by(plan, grant.id))
  expect cards.map(card => card.map(it => (it.job.part, it.amount)))
    == [[(11, 140_000), (12, 10_000)], [(12, 12_000)]]
}
