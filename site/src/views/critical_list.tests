import test_tabs { css, wait }
import ../rules/fixtures { house, museum_of, pinned, roof }
import ./helpers { open_hamlet, open_museum, rows }

with test_tabs

test "parts that the plan can't save are listed with their years" {
  tab = open_hamlet()
  tab.click("Critical parts")
  expect rows(tab) == [
    "House 4 | Roof | 2031 | 18 | kr 816,000 | Not in this plan",
    "House 4 | Logs | 2036 | 20 | kr 500,000 | Not in this plan",
  ]
}

test "a part that's repaired later says when" {
  tab = open_museum(museum_of([house(1, [pinned(roof(11, 23), 2033)])]))
  tab.click("Critical parts")
  expect rows(tab) == ["House 1 | Roof | 2028 | 20 | kr 200,000 | 2033"]
}

test "a plan with no critical part says so" {
  tab = open_museum(museum_of([house(1, [roof(11, 21)])]))
  tab.click("Critical parts")
  expect tab.is_visible("With this plan, no part becomes critical.")
}

test "a list that's longer than the window can be read to its end" {
  buildings = List.filled_by(90, i => house(i, [roof(100 + i, 10)]))
  tab = open_museum(museum_of(buildings, money: 0))
  tab.click("Critical parts")
  tab.scroll_by(css("html"), 0, 10_000)
  wait(1s)
  expect rows(tab).last() == "House 89 | Roof | 2027 | 10 | kr 220,000 | Not in this plan"
}
