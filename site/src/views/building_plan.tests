import test_tabs { css }
import ./helpers { open_building, open_hamlet, rows }

with test_tabs

test "a repair resets its own part, and the others go on decaying" {
  tab = open_hamlet()
  open_building(tab, "House 1")
  expect rows(tab, "dialog .by-year") == [
    "Roof | 40 | 37 | 97 | 94 | 91 | 88 | 85 | 82 | 79 | 76 | 73 | 70 | 67 | 64 | 61",
    "Logs | 72 | 69 | 68 | 67 | 66 | 65 | 64 | 63 | 62 | 61 | 60 | 59 | 58 | 57 | 56",
    "Tar | 60 | 92 | 84 | 76 | 68 | 60 | 92 | 84 | 76 | 68 | 60 | 92 | 84 | 76 | 68",
  ]
  expect tab.texts(css("dialog th:has(.scaffold)")) == ["2027", "2028", "2032", "2037"]
}

test "a building's plan has its own totals, and Escape closes it" {
  tab = open_hamlet()
  open_building(tab, "House 3")
  expect tab.texts(css("dialog h2 + p"))
    == ["kr 264,000 of work, with kr 150,000 from grants. Each scaffold costs kr 10,000."]
  tab.press("escape")
  expect tab.count(css("dialog")) == 0
}
