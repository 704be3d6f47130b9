// The question that's asked before a pin puts other work out of the plan.
import test_tabs { BrowserTab, css, open_tab }
import ../rules/fixtures { house, logs, museum_of, pinned, rival_pins, roof }
import ../rules/museum { Part }
import ./helpers { cell, open_building, open_museum, repairs, start_typing, total }

with test_tabs

// The ways to pin House 1's roof, and the job that each would cost in `rival_pins`.
table Way     | loses: Str {
  grants_work | "House 2: Logs in 2029"
  pin         | "House 2: Logs in 2029"
  postpone    | "House 1: Logs in 2029"
}

fn pin_roof(tab: BrowserTab, way: Way) {
  if way == :grants_work {
    tab.click("Grants")
    tab.click("Pin this work")
  } else {
    open_building(tab, "House 1")
    tab.click(if way == :pin { "Pin in 2027" } else { "Postpone to 2028" })
  }
}

// The text of the question, if one is open.
fn named(tab: BrowserTab) -> List<Text> { tab.texts(css("dialog.confirm p")) }

fn paid(tab: BrowserTab) -> List<Text> { tab.texts(css(".grant li .number")) }

fn alerts(tab: BrowserTab) -> List<Text> { tab.texts(css("main > .alert")) }

test "pinning a grant's work doesn't throw out another pin unasked" {
  tab = open_museum(rival_pins())
  tab.click("Grants")
  tab.click("Pin this work")
  expect total(tab) == "kr 440,000"
  expect tab.has_text(css("dialog.confirm"), "House 2: Logs in 2029")
}

test "every way to pin names the job that would be lost, and cancelling changes nothing" {
  set_time_limit(240s)
  way = each(Way.all)
  tab = open_museum(rival_pins())
  saved = tab.stored(:local, "museum")
  pin_roof(tab, way)
  expect named(tab) == [way.loses] and tab.is_focused("Cancel")
  if each(true, false) { tab.click("Cancel") } else { tab.press("escape") }
  expect named(tab).is_empty() and tab.stored(:local, "museum") == saved

  // The building stays open on the same job.
  if way != :grants_work {
    expect tab.texts(css(".job h3")) == ["Roof in 2027"] and tab.is_visible("Pin in 2027")
    tab.click("Close")
    tab.click("Grants")
  }

  expect total(tab) == "kr 440,000" and paid(tab) == ["kr 40,000", "kr 210,000"]
  expect tab.is_disabled("Undo") and tab.is_disabled("What moved")
}

test "going ahead is one step of Undo, which a cancelled question leaves alone" {
  set_time_limit(120s)
  tab = open_museum(rival_pins())
  pin_roof(tab, :grants_work)
  tab.click("Go ahead")
  expect total(tab) == "kr 350,000" and paid(tab) == ["kr 140,000", "kr 110,000"]
  expect tab.count(css(".grant .pin")) == 2
  expect alerts(tab)
    == ["House 2: Logs can't be done in 2029 as pinned, because the year doesn't have the money."]

  tab.click("Undo")
  expect total(tab) == "kr 440,000" and paid(tab) == ["kr 40,000", "kr 210,000"]
  expect tab.count(css(".grant .pin")) == 1 and alerts(tab).is_empty() and tab.is_disabled("Undo")

  tab.click("Pin this work")
  tab.click("Cancel")
  tab.click("Redo")
  expect total(tab) == "kr 350,000"
}

test "a postponement that goes ahead shows the job in its new year" {
  tab = open_museum(rival_pins())
  pin_roof(tab, :postpone)
  tab.click("Go ahead")
  expect tab.texts(css(".job h3")) == ["Roof in 2028"]
  expect repairs(tab, "Roof") == [2028] and repairs(tab, "Logs").is_empty()
}

test "each job that would be lost is named, and no pin that's left out already" {
  var museum = rival_pins()
  museum.put_building(house(3, [Part { ..pinned(logs(31, 90), 2029), cost: 0 }]))
  museum.put_building(house(4, [pinned(logs(41, 90), 2029)]))
  tab = open_museum(museum)
  pin_roof(tab, :grants_work)
  expect named(tab) == ["House 2: Logs in 2029 House 3: Logs in 2029"]
}

test "nothing is asked where grant money only shifts" {
  var museum = rival_pins()
  museum.remove_building(2)
  tab = open_museum(museum)
  pin_roof(tab, :grants_work)
  expect named(tab).is_empty() and alerts(tab).is_empty()
  expect paid(tab) == ["kr 140,000", "kr 110,000"]
}

test "nothing is asked where only the new pin doesn't fit" {
  set_time_limit(120s)
  second_roof = each(roof(21, 55), pinned(roof(21, 55), 2027))
  buildings = [house(1, [pinned(roof(11, 55), 2029)]), house(2, [second_roof])]
  tab = open_museum(museum_of(buildings, money: 200_000))
  open_building(tab, "House 2")
  tab.click("Postpone to 2029")
  expect named(tab).is_empty()
  expect alerts(tab)
    == ["House 2: Roof can't be done in 2029 as pinned, because the year doesn't have the money."]
}

test "nothing is asked where only unpinned work moves" {
  tab = open_museum(museum_of([house(1, [roof(11, 55)]), house(2, [roof(21, 90)])], weeks: 5))
  open_building(tab, "House 2")
  tab.click("Roof in 2027: 90")
  tab.click("Pin in 2027")
  expect named(tab).is_empty() and repairs(tab, "Roof") == [2027]
  tab.click("Close")
  open_building(tab, "House 1")
  expect repairs(tab, "Roof") == [2028]
}

test "changing a figure doesn't ask, even if it costs a pin" {
  tab = open_museum(rival_pins())
  tab.click("Survey")
  expect tab.texts(cell(:cost, row: 3)) == ["80,000"]
  start_typing(tab, :cost, "95000", row: 3)
  tab.press("enter")
  expect named(tab).is_empty() and alerts(tab).size == 1
}

test "a yes doesn't erase what another tab did while the question was open" {
  set_time_limit(120s)
  first = open_museum(rival_pins())
  pin_roof(first, :grants_work)
  second = open_tab("/")
  open_building(second, "House 2")
  second.click("Unpin")
  saved = second.stored(:local, "museum")

  first.click("Go ahead")
  expect first.stored(:local, "museum") == saved
  expect first.is_visible("The museum changed while the question was open, so nothing was pinned.")
}
