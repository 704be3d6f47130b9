import test_tabs { css, open_tab, wait }
import ./helpers { open_hamlet }

with test_tabs

test "the page opens on sixty buildings" {
  tab = open_tab("/")
  expect tab.count(css(".hillside button")) == 60
}

test "the years play until they're paused, chosen or over" {
  tab = open_tab("/")
  year = css(".caption strong")
  tab.click("Play the years")
  wait(1500ms)
  tab.click("Pause")
  wait(5s)
  expect tab.texts(year) == ["2029"]

  tab.click("Play the years")
  tab.type("Year", "13")
  wait(5s)
  expect tab.texts(year) == ["2040"]

  tab.click("Play the years")
  wait(5s)
  expect tab.texts(year) == ["2041"]
  tab.click("Play the years")
  expect tab.texts(year) == ["2027"]
}

test "the drawing follows the year, with the plan and without" {
  tab = open_hamlet()
  second = css(`[aria-label="House 2"] svg`)
  expect tab.texts(css(".caption span")) == ["3 of 4 open · 0 parts critical"]
  expect tab.texts(css(".hillside button")) == ["", "Closed", "", ""]
  expect tab.count(css(".hillside .scaffold")) == 2
  expect tab.attribute(second, "data-turf") == "poor"
  expect tab.attribute(css(`.hillside [aria-label="House 2"]`), "data-tip")
    == "House 2 · Roof 26 → 100 · Logs 85"

  tab.type("Year", "9")
  expect tab.texts(css(".caption span")) == ["3 of 4 open · 2 parts critical"]
  expect tab.count(css(".hillside .scaffold")) == 0 and tab.count(css(".hillside .alarm")) == 1
  expect tab.attribute(second, "data-turf") == "sound"

  tab.click("With no repairs")
  expect tab.texts(css(".hillside button")) == ["Closed", "Closed", "", "Closed"]
  expect tab.attribute(second, "data-turf") == "critical"
  expect tab.attribute(second, "data-timber") == "critical"
}

test "a building's roof, tar and logs are each drawn in their own state" {
  tab = open_hamlet()
  picture = css(`[aria-label="House 1"] svg`)
  states = ["turf", "tar", "timber"].map(trade => tab.attribute(picture, "data-{trade}") else "")
  expect states == ["poor", "worn", "sound"]
}
