import test_tabs { css }
import ./helpers { open_hamlet, rows }

with test_tabs

test "every part has a row, which opens its building" {
  tab = open_hamlet()
  tab.click("Timeline")
  expect rows(tab).size == 8
  expect rows(tab)[5]
    == "House 3 | Logs | 64 | 63 | 62 | 61 | 99 | 98 | 97 | 96 | 95 | 94 | 93 | 92 | 91 | 90 | 89"
  expect tab.count(css(".repaired")) == 6

  tab.click("Logs in 2030: 61, repair")
  expect tab.texts(css("dialog h2")) == ["House 3"]
}
