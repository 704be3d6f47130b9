import test_tabs { css, open_tab }
import ./helpers { cell, close_year, open_hamlet, rows, start_typing, total }

with test_tabs

test "a changed condition changes the price and the plan" {
  tab = open_hamlet()
  tab.click("Survey")
  expect rows(tab)[3] == "House 2 | Roof | 26 | 3 | 100,000 | 4 | kr 188,000"
  start_typing(tab, :condition, "21", row: 4)
  tab.press("enter")
  expect rows(tab)[3] == "House 2 | Roof | 21 | 3 | 100,000 | 4 | kr 198,000"
  expect total(tab) == "kr 744,000"
}

test "a cost can be typed as it's shown" {
  tab = open_hamlet()
  tab.click("Survey")
  expect tab.texts(cell(:cost, row: 7)) == ["400,000"]
  start_typing(tab, :cost, "500,000", row: 7)
  tab.press("enter")
  expect rows(tab)[6] == "House 4 | Roof | 30 | 3 | 500,000 | 4 | kr 900,000"
}

test "a condition above 100 is refused" {
  tab = open_hamlet()
  tab.click("Survey")
  expect tab.texts(cell(:condition, row: 4)) == ["26"]
  start_typing(tab, :condition, "126", row: 4)
  tab.press("enter")
  expect tab.has_text(css("body"), "Enter a condition from 0 to 100.")
  expect total(tab) == "kr 734,000" and tab.is_disabled("Undo")
}

test "a cost that's being typed doesn't bring back last year's condition" {
  set_time_limit(120s)
  first = open_hamlet()
  first.click("Survey")
  expect first.texts(cell(:cost, row: 7)) == ["400,000"]
  start_typing(first, :cost, "500,000", row: 7)
  second = open_tab("/")
  close_year(second)
  first.press("enter")
  expect rows(first)[6] == "House 4 | Roof | 27 | 3 | 500,000 | 4 | kr 930,000"
}
