import test_tabs { css, open_tab }
import ./views/helpers { open_building, open_hamlet, rows, total }

with test_tabs

test "README.md's example, of postponing Kleiva byre's roof, runs as shown" {
  set_time_limit(120s)
  tab = open_tab("/")
  expect total(tab) == "kr 29,600,890"
  open_building(tab, "Kleiva byre")
  expect tab.texts(css(".job h3")) == ["Turf roof in 2027"]
  expect tab.texts(css(".job hgroup p"))
    == ["This repair costs kr 342,540 and 5 carpenter weeks, at condition 21."]
  expect rows(tab, ".job")[0]
    == "Postpone to 2028Turns critical | +kr 6,920 | +kr 40,680 | kr 0 | +kr 47,600"

  tab.click("Postpone to 2028")
  expect tab.texts(css(".toast > span"))
    == ["Replanned. Postponing 11 jobs means +kr 140,570 in damage."]
  tab.click("Close")
  expect total(tab) == "kr 29,687,120"
  tab.click("Undo")
  expect total(tab) == "kr 29,600,890"
  tab.press("ctrl+shift+z")
  expect total(tab) == "kr 29,687,120"
}

test "the guide opens and closes" {
  tab = open_hamlet()
  tab.click("How it works")
  expect tab.has_text(css("dialog"), "adds 1% to tarring, 2% to turf and 3% to timber")
  tab.press("escape")
  expect tab.count(css("dialog")) == 0
}

test "every section of the sample fits a phone" {
  set_time_limit(120s)
  tab = open_tab("/")
  tab.resize(390, 800)
  for section in Section.all {
    tab.click(section.label)
    expect not tab.overflows_horizontally(css("html"))
  }
}

test "clicking and typing at random breaks nothing" {
  set_time_limit(240s)
  tab = open_hamlet()
  tab.click(each("Year by year", "Timeline", "Survey", "Budget", "Grants"))
  tab.run_random_steps(40)
}
