import test_tabs { css, open_tab }
import ./views/helpers { open_hamlet }

with test_tabs

test "the guide opens and closes" {
  tab = open_hamlet()
  tab.click("How it works")
  expect tab.has_text(css("dialog"), "adds 1% to tarring, 2% to turf and 3% to timber")
  tab.press("escape")
  expect tab.count(css("dialog")) == 0
}

test "every section of the sample fits a phone" {
  set_time_limit(120s)
  tab = open_tab("/")
  tab.resize(390, 800)
  for section in Section.all {
    tab.click(section.label)
    expect not tab.overflows_horizontally(css("html"))
  }
}

test "clicking and typing at random breaks nothing" {
  set_time_limit(240s)
  tab = open_hamlet()
  tab.click(each("Year by year", "Timeline", "Survey", "Budget", "Grants"))
  tab.run_random_steps(40)
}
