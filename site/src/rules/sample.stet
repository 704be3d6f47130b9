// An invented museum of sixty buildings, which the page opens with.
import random
import ./museum { Budget, Building, Grant, Museum, Part, Pin, Shape, Trade, years_planned }

const farms: [Str] = [
  "Bjørke", "Øygard", "Haugen", "Nordli", "Rustad", "Skjelle", "Tofte", "Vollan", "Åsen", "Kleiva",
  "Myhre",
]

// `scale` is the size of its jobs, where a small storehouse's are 2.
data Kind { name: Str, shape: Shape, scale: Int }

const kinds: [Kind] = [
  Kind { name: "farmhouse", shape: :farmhouse, scale: 5 },
  Kind { name: "stabbur", shape: :storehouse, scale: 2 },
  Kind { name: "barn", shape: :barn, scale: 6 },
  Kind { name: "smithy", shape: :hut, scale: 2 },
  Kind { name: "loft", shape: :storehouse, scale: 3 },
  Kind { name: "cottage", shape: :farmhouse, scale: 3 },
  Kind { name: "mill", shape: :mill, scale: 2 },
  Kind { name: "byre", shape: :barn, scale: 4 },
]

const building_count = 60

const grants: List<Grant> = [
  Grant {
    id: 1,
    name: "Stave church fund",
    building: 10,
    amount: 1_800_000,
    from: 2029,
    until: 2031,
  },
  Grant {
    id: 2,
    name: "Friends of Granheim",
    building: 40,
    amount: 450_000,
    from: 2028,
    until: 2032,
  },
  Grant {
    id: 3,
    name: "Savings bank gift",
    building: 100,
    amount: 300_000,
    from: 2027,
    until: 2030,
  },
]

pub fn museum() -> Museum {
  var dice = random.new(1894)
  var buildings: List<Building> = [stave_church()]
  for i in 0..building_count - 1 {
    buildings.push(
      farm_building(i * 10 + 20, farms[i % farms.size], kinds[i % kinds.size], edit dice)
    )
  }

  budgets = List.filled(years_planned, Budget { money: 1_850_000, weeks: 52 })
  var sample = Museum("Granheim Open-Air Museum", 2027, budgets, min_open: 54)
  {
    for building in buildings { sample.put_building(building) }
    for grant in grants { sample.put_grant(grant) }
  } catch _ {
    panic("the sample's ids or pins are wrong")
  }

  sample
}

fn stave_church() -> Building {
  pins: List<Pin> = [Pin { year: 2030, waits_from: 2027 }]
  parts: List<Part> = [
    Part {
      id: 11,
      name: "Tarred shingles",
      trade: :tar,
      condition: 58,
      decay: 9,
      cost: 240_000,
      weeks: 5,
    },
    Part {
      id: 12,
      name: "Tarred walls",
      trade: :tar,
      condition: 72,
      decay: 5,
      cost: 110_000,
      weeks: 3,
    },
    Part {
      id: 13,
      name: "Staves and sills",
      trade: :timber,
      condition: 52,
      decay: 1,
      cost: 900_000,
      weeks: 16,
      pins,
    },
  ]
  Building {
    id: 10,
    name: "Granheim stave church",
    shape: :church,
    scaffold_cost: 180_000,
    scaffold_weeks: 3,
    parts,
  }
}

fn farm_building(id: Int, farm: Str, kind: Kind, edit dice: random.Rng) -> Building {
  var parts: List<Part> = [
    surveyed(id + 1, :turf, kind.scale, edit dice),
    surveyed(id + 3, :timber, kind.scale, edit dice),
  ]
  if kind.shape is :farmhouse | :storehouse {
    parts.insert(1, surveyed(id + 2, :tar, kind.scale, edit dice))
  }

  Building {
    id,
    name: "{farm} {kind.name}",
    shape: kind.shape,
    scaffold_cost: kind.scale * 9_000,
    scaffold_weeks: 1,
    parts,
  }
}

fn surveyed(id: Int, trade: Trade, scale: Int, edit dice: random.Rng) -> Part {
  (name, worst, decay, unit_cost, weeks) = match trade {
    :turf => ("Turf roof", 17, 2 + dice.below(2), 42_000, scale + 1)
    :tar => ("Tarred walls", 35, 5 + dice.below(3), 9_000, scale / 2)
    :timber => ("Log walls", 50, 1, 55_000, scale * 2)
  }

  condition = worst + dice.below(100 - worst)
  Part { id, name, trade, condition, decay, cost: scale * unit_cost + dice.below(8) * 1_000, weeks }
}
