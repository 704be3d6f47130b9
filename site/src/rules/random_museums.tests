// Museums that are drawn from a seed, for the tests that hold of any plan.
import random
import ./fixtures { grant_for, museum_of }
import ./museum { Budget, Building, Grant, Museum, Part, Pin, Trade }

// A small museum in which money, weeks and open buildings all run short now and then.
pub fn random_museum(seed: u32) -> Museum {
  var dice = random.new(seed)
  count = 1 + dice.below(6)
  buildings = List.filled_by(count, i => random_building(i * 10, edit dice))
  budgets = List.filled_by(15, _ => Budget { money: dice.below(600_000), weeks: dice.below(20) })
  grants = List.filled_by(dice.below(4), i => {
    from = 2025 + dice.below(18)
    Grant {
      id: 100 + i,
      name: "Fund",
      building: dice.below(count) * 10,
      amount: dice.below(500_000),
      from,
      until: from + dice.below(8),
    }
  })

  var museum = museum_of(buildings, min_open: dice.below(count + 2), grants: grants)
  museum.budgets = budgets
  museum
}

// One or two buildings whose pins and grants crowd into the first years, and compete.
pub fn crowded_museum(seed: u32) -> Museum {
  var dice = random.new(seed)
  var buildings = List.filled_by(1 + dice.below(2), i => random_building(i * 10, edit dice))
  for edit building in buildings {
    for edit part in building.parts {
      year = 2027 + dice.below(5)
      if dice.below(2) == 0 { part.pins = [Pin { year, waits_from: year - dice.below(4) }] }
    }
  }

  grants = List.filled_by(1 + dice.below(4), i => {
    from = 2026 + dice.below(5)
    Grant {
      id: 100 + i,
      name: "Fund",
      building: dice.below(buildings.size) * 10,
      amount: dice.below(400_000),
      from,
      until: from + dice.below(5),
    }
  })

  var museum = museum_of(buildings, grants: grants)
  museum.budgets =
    List.filled_by(15, _ => Budget { money: dice.below(4) * 150_000, weeks: dice.below(30) })
  museum
}

// Buildings with no pins, whose parts are worn or leaking, and whose grants pay for some of them.
pub fn worn_museum(seed: u32) -> Museum {
  var dice = random.new(seed)
  var buildings = List.filled_by(1 + dice.below(3), i => random_building(i * 10, edit dice))
  for edit building in buildings {
    for edit part in building.parts {
      is_leaking = part.trade != :timber and dice.below(3) == 0
      part.condition = if is_leaking { dice.below(50) } else { 58 + dice.below(14) }
      part.decay = dice.below(4)
      part.pins = []
    }
  }

  grants = buildings.map(building => {
    from = 2027 + dice.below(2)
    amount = dice.below(400_000)
    grant_for(building.id, amount, from, from + dice.below(3), id: 100 + building.id)
  })

  var museum = museum_of(buildings, min_open: dice.below(buildings.size), grants: grants)
  museum.budgets =
    List.filled_by(15, _ => Budget { money: dice.below(300_000), weeks: dice.below(20) })
  museum
}

fn random_building(id: Int, edit dice: random.Rng) -> Building {
  parts = List.filled_by(dice.below(5), i => {
    year = 2027 + dice.below(15)
    pins: List<Pin> = if dice.below(4) == 0 {
      [Pin { year, waits_from: year - dice.below(6) }]
    } else {
      []
    }

    Part {
      id: id + 1 + i,
      name: "Part",
      trade: Trade.all[dice.below(3)],
      condition: dice.below(101),
      decay: dice.below(12),
      cost: dice.below(200_000),
      weeks: dice.below(8),
      pins,
    }
  })

  Building {
    id,
    name: "House",
    shape: :hut,
    scaffold_cost: dice.below(50_000),
    scaffold_weeks: dice.below(3),
    parts,
  }
}
