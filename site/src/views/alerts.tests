import test_tabs { css, open_blank_tab }
import ../rules/fixtures { hamlet, house, museum_of, pinned, roof }
import ./opening { open_hamlet, open_museum }

with test_tabs

test "a plan that gives all that was asked has no alerts" {
  expect open_hamlet().count(css(".alert")) == 0
}

test "a pin that doesn't fit is named on the front page" {
  tab = open_museum(museum_of([house(1, [pinned(roof(11, 90), 2028)])], weeks: 4))
  expect tab.texts(css(".alert")) == [
    "House 1: Roof can't be done in 2028 as pinned, because the year doesn't have the carpenter weeks.",
  ]
}

test "the years when decay closes too many buildings are named" {
  tab = open_museum(museum_of([hamlet().buildings[3]], money: 0, min_open: 1))
  expect tab.has_text(css(".alert"), "fewer than 1 open in 2036, 2037, 2038, 2039, 2040, 2041.")
  expect tab.count(css(".too-few")) == 6
}

test "a damaged save is reported" {
  tab = open_blank_tab()
  tab.store(:local, "museum", "not a museum")
  tab.visit("/")
  expect tab.has_text(css(".alert"), "couldn't be read")
}
