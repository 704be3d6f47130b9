import test_tabs { css }
import ./helpers { cell, open_hamlet, rows, start_typing }

with test_tabs

test "a year whose money is cut gives up work, and the report prices that" {
  tab = open_hamlet()
  tab.click("Budget")
  expect rows(tab)[3] == "2030 | 250,000 | 12 | 114,000 | 7"
  expect tab.texts(cell(:money, row: 2)) == ["250,000"]
  start_typing(tab, :money, "175 999", row: 2)
  tab.press("enter")
  expect rows(tab)[1..3] == ["2028 | 175,999 | 12 | 0 | 0", "2029 | 250,000 | 12 | 182,000 | 5"]

  // The roof is 6,000 dearer, and the logs lose three points.
  tab.click("What moved")
  expect rows(tab, ".report") == ["House 1 | Roof | 2028 | 2029 | +kr 24,000"]
}

test "setting only the weeks keeps the money, and a job that no longer fits leaves the plan" {
  tab = open_hamlet()
  tab.click("Budget")
  tab.type("Weeks a year", "6")
  tab.click("Set every year")
  expect rows(tab)[3] == "2030 | 250,000 | 6 | 0 | 0"
  tab.click("What moved")
  expect rows(tab, ".report")[0] == "House 3 | Logs | 2030 | Not planned | +kr 72,000"
}

test "an empty form or a negative sum changes nothing" {
  tab = open_hamlet()
  tab.click("Budget")
  tab.click("Set every year")
  tab.type("Kroner a year", "-5")
  tab.click("Set every year")
  expect tab.is_visible("This must be whole kroner, from 0 to 1,000,000,000.")
  expect tab.is_disabled("Undo")
}

test "if every building has to stay open, roofs wait until rot has closed theirs" {
  tab = open_hamlet()
  tab.click("Budget")
  tab.type("Its name", "Bygdetunet")
  tab.type("Buildings to keep open", "4")
  tab.click("Save")
  expect tab.texts(css("h1")) == ["Bygdetunet"]

  // That's three tarrings, House 2's roof at condition 2 in 2035, and House 1's at 13 in 2036.
  expect tab.texts(css(".stats dd"))[0] == "kr {(3 * 32_000 + 246_000 + 224_000).with_commas()}"
  tab.click("Undo")
  expect tab.value("Buildings to keep open") == "2"
}

test "every year's money can be written with spaces" {
  tab = open_hamlet()
  tab.click("Budget")
  tab.type("Kroner a year", "1 900 000")
  tab.click("Set every year")
  expect rows(tab).count(row => row.contains(" | 1,900,000 | 12 | ")) == 15
}

test "a refused sum's message is under its field, and the weeks stay beside it" {
  tab = open_hamlet()
  tab.click("Budget")
  tab.type("Kroner a year", "1200,50")
  tab.click("Set every year")
  (money, weeks) = (tab.bounding_box("Kroner a year"), tab.bounding_box("Weeks a year"))
  message = tab.bounding_box(css(".field-error"))
  expect weeks.y == money.y and weeks.x > money.x
  expect message.x == money.x and message.y >= money.y + money.height
}
