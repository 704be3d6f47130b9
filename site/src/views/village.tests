import test_tabs { css, open_tab, wait }

with test_tabs

test "the page opens on sixty buildings" {
  tab = open_tab("/")
  expect tab.count(css(".hillside button")) == 60
}

test "the years play until they're paused, chosen or over" {
  tab = open_tab("/")
  year = css(".caption strong")
  tab.click("Play the years")
  wait(1500ms)
  tab.click("Pause")
  wait(5s)
  expect tab.texts(year) == ["2029"]

  tab.click("Play the years")
  tab.type("Year", "13")
  wait(5s)
  expect tab.texts(year) == ["2040"]

  tab.click("Play the years")
  wait(5s)
  expect tab.texts(year) == ["2041"]
  tab.click("Play the years")
  expect tab.texts(year) == ["2027"]
}
