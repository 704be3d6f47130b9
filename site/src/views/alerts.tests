import test_tabs { css, open_blank_tab }
import ../rules/fixtures { hamlet, house, logs, museum_of, pinned, roof, tar }
import ../rules/museum { Kroner }
import ./helpers { open_building, open_hamlet, open_museum, repairs, rows, total }

with test_tabs

test "a plan that gives all that was asked has no alerts" {
  expect open_hamlet().count(css(".alert")) == 0
}

test "a pin that doesn't fit is named on the front page" {
  tab = open_museum(museum_of([house(1, [pinned(roof(11, 90), 2028)])], weeks: 4))
  expect tab.texts(css(".alert")) == [
    "House 1: Roof can't be done in 2028 as pinned, because the year doesn't have the carpenter weeks.",
  ]
}

fn expect_pin_reported(money: Kroner, min_open: Size, why: Str) {
  buildings = [house(1, [pinned(logs(12, 90), 2029)])]
  tab = open_museum(museum_of(buildings, money: money, weeks: 5, min_open: min_open))
  expect tab.texts(css(".alert"))
    == ["House 1: Logs can't be done in 2029 as pinned, because {why}."]
  tab.click(css(".alert button"))
  expect tab.texts(css("dialog .alert")) == ["This pin isn't in the plan, because {why}."]
}

test "a pin is reported for every limit that stops it, at the top and in its building" {
  set_time_limit(120s)
  money = "the year doesn't have the money"
  weeks = "the year doesn't have the carpenter weeks"
  match each(1, 2, 3) {
    1 => expect_pin_reported(210_000, 0, weeks)
    2 => expect_pin_reported(100_000, 0, "{money} and {weeks}")
    else => expect_pin_reported(100_000, 1, "{money}, {weeks} and too few buildings would be open")
  }
}

test "the years when decay closes too many buildings are named" {
  tab = open_museum(museum_of([hamlet().buildings[3]], money: 0, min_open: 1))
  expect tab.has_text(css(".alert"), "fewer than 1 open in 2036, 2037, 2038, 2039, 2040, 2041.")
  expect tab.count(css(".too-few")) == 6
}

test "a museum with fewer buildings than are to stay open is told so, and gets only tarring" {
  set_time_limit(120s)
  tab = open_museum(museum_of([house(1, [roof(11, 55), tar(12, 60)])], min_open: 2))
  expect tab.texts(css(".alert"))
    == ["You've asked to keep 2 open, and the museum has 1 building. So no work may close one."]
  expect total(tab) == "kr 96,000"
  open_building(tab, "House 1")
  expect repairs(tab, "Tar") == [2027, 2032, 2037] and repairs(tab, "Roof").is_empty()
  tab.click("Close")
  tab.click("Critical parts")
  expect rows(tab) == ["House 1 | Roof | 2039 | 19 | kr 202,000 | Not in this plan"]
}

test "a damaged save is reported" {
  tab = open_blank_tab()
  tab.store(:local, "museum", "not a museum")
  tab.visit("/")
  expect tab.has_text(css(".alert"), "couldn't be read")
}
