import test_tabs { css, open_tab }
import ../rules/fixtures { museum_of }
import ./helpers { close_year, open_building, open_hamlet, open_museum, repairs, rows, total }

with test_tabs

test "a building that's added is planned for, once its mistakes are mended" {
  tab = open_museum(museum_of([]))
  tab.click("Survey")
  tab.click("Add building")
  tab.click("Remove Tarred walls")
  tab.click("Remove Log walls")
  tab.type("Name", " ")
  tab.type(css(".part > :nth-child(3) input"), "140")
  tab.click("Save and replan")
  expect tab.is_visible("Enter a name.") and tab.is_visible("Enter a condition from 0 to 100.")

  tab.type("Name", "Seter")
  tab.type(css(".part > :nth-child(3) input"), "40")
  tab.double_click("Save and replan")
  expect rows(tab) == ["Seter | Turf roof | 40 | 3 | 150,000 | 4 | kr 240,000"]
  expect total(tab) == "kr 270,000"
}

test "an edit keeps the building's pins, and a canceled one changes nothing" {
  tab = open_hamlet()
  open_building(tab, "House 3")
  tab.click("Postpone to 2031")
  tab.click("Edit")
  tab.type("Name", "Forgotten")
  tab.click("Cancel")
  tab.click("Edit")
  tab.type("Scaffold cost, kr", "15000")
  tab.click("Add a part")
  tab.click("Save and replan")
  expect tab.texts(css("dialog h2")) == ["House 3"] and rows(tab, "dialog .by-year").size == 2
  expect repairs(tab, "Logs") == [2031]
  tab.click("Close")
  expect total(tab) == "kr 745,000"
}

test "a removed building takes its grant along, and Undo brings both back" {
  tab = open_hamlet()
  open_building(tab, "House 3")
  tab.click("Edit")
  tab.click("Remove building and its grants")
  expect tab.texts(css(".stats dd"))[..2] == ["kr 470,000", "kr 0 from grants"]
  tab.click("Undo")
  expect tab.texts(css(".stats dd"))[..2] == ["kr 734,000", "kr 150,000 from grants"]
  expect tab.count(css("dialog")) == 0
}

test "a form that's open keeps a pin that another tab makes meanwhile" {
  set_time_limit(120s)
  first = open_hamlet()
  open_building(first, "House 3")
  first.click("Edit")
  first.type("Name", "Loft")
  second = open_tab("/")
  open_building(second, "House 3")
  second.click("Postpone to 2031")

  // The first press only points out the other tab's change.
  first.click("Save and replan")
  first.click("Save and replan")
  expect second.texts(css("dialog h2")) == ["Loft"] and repairs(second, "Logs") == [2031]
}

test "a form that's open doesn't bring back a year that another tab marks as done" {
  set_time_limit(120s)
  first = open_hamlet()
  open_building(first, "House 2")
  first.click("Pin in 2027")
  first.click("Edit")
  first.type("Name", "Loft")
  second = open_tab("/")
  close_year(second)

  // With the pin from 2027, what's saved couldn't be read again.
  first.click("Save and replan")
  first.click("Save and replan")
  second.reload()
  second.click("Survey")
  expect second.is_visible("Work, 2028–2042")
  expect rows(second).has("Loft | Roof | 97 | 3 | 100,000 | 4 | kr 100,000")
}
