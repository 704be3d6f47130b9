import test_tabs { css, open_tab }
import ./helpers { open_building, open_hamlet, repairs, rows }

with test_tabs

test "a building opens on its next job, with the price of each postponement" {
  tab = open_hamlet()
  open_building(tab, "House 2")
  expect tab.texts(css(".job h3")) == ["Roof in 2027"]
  expect tab.texts(css(".job hgroup p"))
    == ["This repair costs kr 188,000 and 4 carpenter weeks, at condition 26."]

  // The roof's leak takes 5, 6, 6, 7 and 8 points from the logs, at 6,000 each.
  expect rows(tab, ".job") == [
    "Postpone to 2028 | +kr 6,000 | +kr 30,000 | kr 0 | +kr 36,000",
    "Postpone to 2029Turns critical | +kr 12,000 | +kr 66,000 | kr 0 | +kr 78,000",
    "Postpone to 2030Turns critical | +kr 18,000 | +kr 102,000 | kr 0 | +kr 120,000",
    "Postpone to 2031Turns critical | +kr 24,000 | +kr 144,000 | kr 0 | +kr 168,000",
    "Postpone to 2032Turns critical | +kr 30,000 | +kr 192,000 | kr 0 | +kr 222,000",
  ]
}

test "a postponed job stays put through a reload, and goes back once it's unpinned" {
  tab = open_hamlet()
  open_building(tab, "House 2")
  tab.click("Postpone to 2029")
  tab.reload()
  open_building(tab, "House 2")
  expect repairs(tab, "Roof") == [2029]
  tab.click("Roof in 2027: 26")
  expect tab.is_visible("It's waiting for the repair that's pinned in 2029.")
  tab.click("Roof in 2029: 20, pinned repair")
  tab.click("Unpin")
  expect repairs(tab, "Roof") == [2027]
}

test "a year with no work offers to pin a repair, or to postpone the one before" {
  tab = open_hamlet()
  open_building(tab, "House 1")
  tab.click("Tar in 2034: 84")
  expect rows(tab, ".job") == ["Postpone to 2034 | +kr 3,200 | kr 0 | kr 0 | +kr 3,200"]
  tab.click("Postpone to 2034")
  expect repairs(tab, "Tar") == [2027, 2034, 2039]
}

test "a job that's postponed again and again doesn't come back to its old year" {
  tab = open_hamlet()
  open_building(tab, "House 1")
  tab.click("Tar in 2032: 60, repair")
  for year in [2036, 2038, 2039] { tab.click("Postpone to {year}") }
  expect repairs(tab, "Tar") == [2027, 2039]
}

test "a pin that doesn't fit says why, and spends nothing" {
  tab = open_hamlet()
  open_building(tab, "House 4")
  tab.click("Roof in 2029: 24")
  tab.click("Pin in 2029")
  expect tab.is_visible("This pin isn't in the plan, because the year doesn't have the money.")
  expect repairs(tab, "Roof").is_empty()
}

test "a pin can be undone and redone, by button or by key" {
  tab = open_hamlet()
  expect tab.is_disabled("Undo")
  open_building(tab, "House 3")
  tab.click("Postpone to 2031")
  tab.click("Close")
  expect tab.texts(css(".stats dd"))[0] == "kr 740,000"
  tab.press("control+z")
  expect tab.texts(css(".stats dd"))[0] == "kr 734,000"
  tab.click("Redo")
  expect tab.texts(css(".stats dd"))[0] == "kr 740,000"
}

test "two tabs keep each other's pins, and neither can undo the other's" {
  set_time_limit(120s)
  first = open_hamlet()
  second = open_tab("/")
  open_building(first, "House 3")
  open_building(second, "House 2")
  first.click("Postpone to 2031")
  second.click("Postpone to 2029")
  first.click("Close")
  expect first.is_disabled("Undo")
  first.click("Timeline")
  expect first.count(css("[aria-label$='pinned repair']")) == 2
}

test "a double click postpones or unpins just once" {
  tab = open_hamlet()
  open_building(tab, "House 2")
  tab.double_click("Postpone to 2028")
  expect repairs(tab, "Roof") == [2028]
  tab.double_click("Unpin")
  expect tab.is_visible("Pin in 2028")
}

test "each postponement's bar is to scale" {
  tab = open_hamlet()
  open_building(tab, "House 2")

  // The dearest, at 222,000, is 120 pixels long.
  expect tab.attribute(css(".job [aria-rowindex='2'] .bar"), "style") == "width: 19px;"
}
