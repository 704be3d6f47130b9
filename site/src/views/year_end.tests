import test_tabs { BrowserTab, css, open_tab }
import ../rules/fixtures {
  grant_for, hamlet, held_for_logs, house, house_and_barn, logs, museum_of, pinned, roof, the_house,
  two_funders,
}
import ../rules/museum { Building, Museum, Part, Pin }
import ../rules/planner
import ./helpers {
  add_repair, open_building, open_museum, payment, roof_cost, roof_tick, saved, scaffold_cost,
  start_closing, warnings,
}

with test_tabs

fn open_form(museum: Museum) -> BrowserTab {
  tab = open_museum(museum)
  start_closing(tab)
  tab
}

fn result(tab: BrowserTab) -> List<Text> { tab.texts(css(".result :is(p, li)")) }

// The message beside a field.
fn problem(tab: BrowserTab, field: Str) -> List<Text> {
  tab.texts(css("[aria-label='{field}'] + .field-error"))
}

test "the form lists the year's jobs by building, ticked and filled in as planned" {
  tab = open_form(hamlet())
  expect tab.texts(css("dialog :is(legend, .sum > div)"))
    == ["House 1", "Tar", "Scaffold", "House 2", "Roof", "Scaffold"]
  expect tab.is_checked("House 1: Tar was done") and tab.is_checked("House 2: Roof was done")
  expect ["House 1: Tar", "House 2: Roof", "House 2: Scaffold"].map(
    it => tab.value("{it}, real cost")
  ) == ["22,000", "188,000", "10,000"]
}

test "only the grants that are running have a field, even one that wasn't to pay" {
  grants = [
    grant_for(1, 500_000, 2027, 2027, id: 90),
    grant_for(1, 500_000, 2026, 2030, id: 91),
    grant_for(1, 500_000, 2028, 2030, id: 92),
  ]
  tab = open_form(museum_of([house(1, [roof(11, 35)])], grants: grants))
  expect tab.texts(css(".sum > div")) == ["Roof", "Scaffold", "Paid by Fund 90", "Paid by Fund 91"]
  expect tab.value(payment) == "180,000" and tab.value("House 1: Fund 91, real payment") == "0"
}

test "a payment over the bill or the grant is refused beside its field, and the rest stays typed" {
  set_time_limit(120s)
  tab = open_form(the_house())
  expect [roof_cost, scaffold_cost, payment].map(it => tab.value(it))
    == ["170,000", "10,000", "180,000"]
  tab.type(roof_cost, "240000")
  tab.type(scaffold_cost, "15,000")
  tab.type(payment, "255001")
  expect problem(tab, payment)
    == ["The building's grants can't pay more than its bill of kr 255,000."]
  expect tab.is_disabled("Go ahead")
  expect [roof_cost, scaffold_cost, payment].map(it => tab.value(it))
    == ["240000", "15,000", "255001"]

  tab.type(roof_cost, "400 000")
  tab.type(payment, "300001")
  expect problem(tab, payment) == ["Only kr 300,000 is left of this grant."]
  tab.type(payment, "300000")
  expect problem(tab, payment).is_empty()
  expect result(tab) == [
    "The work cost kr 415,000, and grants paid kr 300,000. Our own money is kr 115,000, which is kr 15,000 over the year's kr 100,000.",
    "2028's money stays at kr 100,000.",
  ]

  tab.click("Go ahead")
  expect saved(tab).budgets == the_house().budgets and saved(tab).part(11)?.cost == 100_000
  tab.click("Grants")
  expect tab.texts(css(".grant :is(.use, li > *)"))
    == ["Nothing is left of this grant.", "Paid in 2027", "kr 300,000"]
}

test "each sum is read as the page's other sums are, and Enter doesn't end the year" {
  set_time_limit(120s)
  tab = open_form(the_house())
  field = each(roof_cost, scaffold_cost, payment)
  for text in ["", "1200,50", "1 90 000", "-5", "1 000 000 001"] {
    tab.type(field, text)
    expect problem(tab, field) == ["Enter whole kroner, from 0 to 1,000,000,000."]
    expect tab.is_disabled("Go ahead")
  }

  tab.type(field, " 175\u{a0}000")
  tab.type(payment, "175 000")
  tab.press("enter")
  expect not tab.is_disabled("Go ahead") and saved(tab) == the_house()
}

test "a building with no ticked job has no scaffold and no grant money, until it's ticked again" {
  set_time_limit(120s)
  tab = open_form(the_house())
  tab.type(roof_cost, "many")
  tab.type(payment, "999 999")
  tab.click(roof_tick)
  expect tab.count(css(".sum")) == 1 and tab.count(css(".field-error")) == 0
  expect result(tab) == [
    "The work cost kr 0, and grants paid kr 0. Our own money is kr 0, which is kr 100,000 under the year's kr 100,000.",
    "2028's money stays at kr 100,000.",
  ]

  tab.click(roof_tick)
  expect tab.value(roof_cost) == "many" and tab.value(payment) == "999 999"
  tab.click(roof_tick)
  tab.click("Go ahead")
  expect saved(tab).buildings[0].parts.map(part => Int(part.condition)) == [32, 86]
}

test "unticking one of two jobs refuses the payments that the rest can't take" {
  tab = open_form(two_funders(is_tar_pinned: false))
  tab.click(roof_tick)
  expect tab.count(css(".field-error")) == 2
  tab.type(payment, "2000")
  expect tab.count(css(".field-error")) == 0 and not tab.is_disabled("Go ahead")
}

// The foot of the form names these buildings, and they're the ones that have a marked field.
fn expect_marked(tab: BrowserTab, names: Str) {
  expect result(tab) == ["Correct the sums that are marked above, under {names}."]
  expect tab.texts(css("fieldset:has(.field-error) legend")).join(", ") == names
}

test "the foot of the sample's form names just the building whose grant is refused" {
  set_time_limit(120s)
  tab = open_tab("/")
  start_closing(tab)
  tab.type("Åsen farmhouse: Tarred walls, real cost", "50000")
  expect tab.value(css("[aria-invalid=true]")) == "98,550"
  expect_marked(tab, "Åsen farmhouse")
}

test "the foot of the form names each building that has a marked field, once" {
  set_time_limit(120s)
  tab = open_form(house_and_barn())
  add_repair(tab, "Barn: Tar")
  tab.type("Barn: Scaffold, real cost", "")
  expect_marked(tab, "Barn")
  tab.type(payment, "many")
  expect_marked(tab, "House 1, Barn")
  tab.type(roof_cost, "-5")
  tab.type(payment, "180001")
  expect_marked(tab, "House 1, Barn")
  tab.click("Barn: Tar was done")
  expect_marked(tab, "House 1")

  // What's typed for an unticked job doesn't count.
  add_repair(tab, "Barn: Roof")
  tab.type("Barn: Scaffold, real cost", "1")
  tab.click("Barn: Tar was done")
  tab.type("Barn: Tar, real cost", "")
  tab.click("Barn: Tar was done")
  tab.type(roof_cost, "170000")
  expect_marked(tab, "House 1")
}

test "a price that's too large to type is taken as it's filled in" {
  dear = Part { ..pinned(roof(11, 35), 2027), cost: 1_000_000_000 }
  grants = [grant_for(1, 1_000_000_000, 2027, 2027)]
  tab = open_form(museum_of([house(1, [dear])], money: 1_000_000_000, grants: grants))
  tab.click("Go ahead")
  expect saved(tab).record.years[0].real() == 1_700_010_000
}

test "a part that wasn't planned can be added, at its price that spring and with a scaffold" {
  set_time_limit(120s)
  tab = open_form(house_and_barn())
  tab.type("Add a repair", "roof")
  expect tab.texts(css("[role=option]")) == ["Barn: Roof"]
  add_repair(tab, "Barn: Tar")
  expect tab.is_focused("Barn: Tar, real cost") and tab.value("Barn: Tar, real cost") == "21,000"
  expect tab.value("Barn: Scaffold, real cost") == "10,000"
  tab.click("Go ahead")
  expect saved(tab).buildings[1].parts.map(part => Int(part.condition)) == [87, 92]
}

test "an added repair shares its building's scaffold, and leaves no trace if it's unticked" {
  set_time_limit(120s)
  tab = open_form(house_and_barn())
  add_repair(tab, "House 1: Logs")
  add_repair(tab, "Barn: Tar")
  tab.click("Barn: Tar was done")
  expect result(tab)[0].starts_with("The work cost kr 380,000, and grants paid kr 180,000.")
  tab.click("Go ahead")
  expect saved(tab).record.years[0].visits.map(visit => visit.name) == ["House 1"]
}

test "Escape closes the list of parts, and not the form with it" {
  tab = open_form(house_and_barn())
  tab.type("Add a repair", each("Barn", "Palace"))
  tab.press("escape")
  expect tab.count(css("dialog")) == 1 and tab.count(css("[role=option]")) == 0
}

test "an unticked job's pin is in the next year afterward" {
  set_time_limit(120s)
  tab = open_form(the_house(is_pinned: true))
  tab.click(roof_tick)
  expect warnings(tab).is_empty()
  tab.click("Go ahead")
  expect tab.is_visible("Work in 2028") and tab.texts(css(".year-work td:has(.pin)")) == ["Roof"]
}

test "a pin that moves and won't fit is named, and so is the grant that lapses" {
  tab = open_form(the_house(is_pinned: true, until: 2027))
  expect warnings(tab) == ["kr 120,000 of Fund 90 lapses."]
  tab.click(roof_tick)
  expect warnings(tab) == [
    "House 1: Roof in 2028 is pinned, and will be left out of the plan.",
    "kr 300,000 of Fund 90 lapses.",
  ]
}

test "a later pin is named once too much of its money is spent" {
  set_time_limit(120s)
  tab = open_form(held_for_logs())
  expect tab.value(payment) == "40,000"
  tab.type(payment, "140000")
  expect warnings(tab).is_empty() and not tab.is_disabled("Go ahead")
  tab.type(roof_cost, "150000")
  tab.type(payment, "140001")
  expect warnings(tab) == ["House 1: Logs in 2029 is pinned, and will be left out of the plan."]

  if each(true, false) {
    tab.click("Cancel")
    expect saved(tab) == held_for_logs() and tab.is_disabled("Undo")
    start_closing(tab)
    expect tab.value(payment) == "40,000"
  } else {
    tab.click("Go ahead")
    expect tab.texts(css(".alert"))
      == ["House 1: Logs can't be done in 2029 as pinned, because the year doesn't have the money."]
  }
}

test "a repair that's added names its part's later pin, which stays" {
  set_time_limit(120s)
  tab = open_tab("/")
  start_closing(tab)
  expect warnings(tab).is_empty()
  staves = "Granheim stave church: Staves and sills"
  warning = "{staves} is also pinned in 2030. That pin stays until you unpin it."
  add_repair(tab, staves)
  expect warnings(tab) == [warning]
  tab.click("{staves} was done")
  expect warnings(tab).is_empty()
  tab.click("{staves} was done")
  expect warnings(tab) == [warning]
  tab.click("Go ahead")
  expect saved(tab).first_year == 2028 and saved(tab).has_pin(13, 2030)
}

test "an added repair's pins are all named, in order, and a planned job's aren't" {
  set_time_limit(120s)
  parts = [
    Part { ..roof(11, 55), pins: [Pin { year: 2041, waits_from: 2035 }] },
    Part {
      ..logs(12, 90),
      pins: [Pin { year: 2040, waits_from: 2036 }, Pin { year: 2030, waits_from: 2027 }],
    },
  ]
  tab = open_form(museum_of([house(1, parts)], money: 500_000))
  expect tab.is_checked(roof_tick) and warnings(tab).is_empty()
  add_repair(tab, "House 1: Logs")
  expect warnings(tab)
    == ["House 1: Logs is also pinned in 2030 and 2040. Those pins stay until you unpin them."]
}

test "the form names just the pins that outlast an added repair, whatever their kind" {
  set_time_limit(240s)

  // There's a house for each mix of pins, with logs that fit and with logs that never do.
  var buildings = List<Building>()
  mixes: List<List<Int>> = [[], [2027], [2028], [2041], [2027, 2028], [2041, 2027, 2028]]
  for mix, years in mixes {
    pins = years.map(year => Pin { year, waits_from: 2027 })
    id = mix * 10
    endless = Part { ..logs(id + 2, 90), name: "Sills", weeks: 60, pins: copy pins }
    buildings.push(house(id, [Part { ..logs(id + 1, 90), pins }, endless]))
  }

  museum = museum_of(buildings, money: 9_000_000)
  planned = planner.propose(museum).plan.seasons[0].entries.flat_map(entry => entry.repairs)
  tab = open_form(museum)
  for building in buildings {
    for part in building.parts {
      if not planned.has(part.id) { add_repair(tab, "{building.name}: {part.name}") }
    }
  }

  named = warnings(tab)
  tab.click("Go ahead")
  for building in saved(tab).buildings {
    for part in building.parts {
      lines = named.filter(it => it.starts_with("{building.name}: {part.name} is also pinned"))
      is_named = not planned.has(part.id) and not part.pins.is_empty()
      expect lines.size == if is_named { 1 } else { 0 }
      for year in 2027..=2041 {
        expect lines.any(it => it.contains("{year}")) == (is_named and part.is_pinned_in(year))
      }
    }
  }
}

test "the keys for Undo take back typing in a field, and leave the form open" {
  set_time_limit(120s)
  tab = open_form(the_house())
  tab.click("Go ahead")
  start_closing(tab, 2028)
  add_repair(tab, "House 1: Roof")
  tab.type(roof_cost, "5")
  tab.press("control+z")
  expect saved(tab).first_year == 2028 and tab.count(css("dialog")) == 1
}

test "the form goes if another tab removes what it lists" {
  set_time_limit(120s)
  first = open_form(the_house(is_pinned: true, until: 2027))
  first.click(roof_tick)
  second = open_tab("/")
  open_building(second, "House 1")
  second.click("Edit")
  second.click("Remove building and its grants")
  expect first.count(css("dialog")) == 0 and saved(first).first_year == 2027
}

test "a grant's form in another tab can't undo a payment, or bring back what lapsed" {
  set_time_limit(240s)
  until = each(2027, 2030)
  first = open_form(the_house(until: until))
  second = open_tab("/")
  second.click("Grants")
  second.click("Edit Fund 90")
  second.type("Amount, kr", "100000")
  first.click("Go ahead")
  closed = saved(first)

  // The first press may only point out what the other tab has changed.
  for _ in 0..2 { second.click("Save and replan") }
  expect saved(second) == closed and second.count(css("dialog")) == 1
}

test "clicking and typing at random in the form breaks nothing" {
  set_time_limit(240s)
  open_form(house_and_barn()).run_random_steps(40)
}
