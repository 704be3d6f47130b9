// A click that saves a sheet's figure still reaches what it was aimed at.
import test_tabs { css, open_tab }
import ../rules/fixtures { house, logs, museum_of, pinned }
import ../rules/museum { Museum }
import ./opening { open_museum, total }
import ./sheets { saved, start_typing }

with test_tabs

const sample_line = "This is a sample to try. Start your own from the Museum menu."
const open_section = css("[role=tab][aria-selected=true]")

fn pinned_logs() -> Museum {
  museum_of([house(1, [pinned(logs(12, 90), 2029)])], money: 500_000)
}

test "one click saves a figure and opens its tab, though the sample's line goes" {
  set_time_limit(120s)
  tab = open_tab("/")
  start_typing(tab, :money, "1900000")
  expect tab.is_visible(sample_line)
  tab.click("Timeline")
  expect tab.texts(open_section) == ["Timeline"] and not tab.is_visible(sample_line)
  expect saved(tab).budgets[0].money == 1_900_000
  tab.click("Undo")
  expect saved(tab).budgets[0].money == 1_850_000 and tab.is_disabled("Undo")
}

test "one click saves a figure and opens its tab, though a warning comes or goes" {
  set_time_limit(120s)
  tab = open_museum(pinned_logs())
  tab.resize(each(1280, 390), 800)
  start_typing(tab, :money, "100000", row: 3)
  tab.click("Timeline")
  expect tab.texts(open_section) == ["Timeline"]
  expect tab.texts(css(".alert"))
    == ["House 1: Logs can't be done in 2029 as pinned, because the year doesn't have the money."]

  start_typing(tab, :money, "210000", row: 3)
  tab.click("Grants")
  expect tab.texts(open_section) == ["Grants"] and tab.count(css(".alert")) == 0
  expect total(tab) == "kr 210,000"
}
