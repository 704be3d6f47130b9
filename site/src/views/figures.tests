import test_tabs { css }
import ../rules/fixtures { house, logs, museum_of, roof, tar }
import ./helpers { open_hamlet, open_museum }

with test_tabs

test "the figures add up the plan" {
  expect open_hamlet().texts(css(".stats dd")) == [
    "kr 734,000", "kr 150,000 from grants",
    "kr 214,000", "above the price of timely repairs",
    "kr 0", "by jobs that share one",
    "kr 1,580,000", "kr 1,068,000 today",
    "2", "7 with no repairs",
  ]
}

test "three jobs on one scaffold save two" {
  tab = open_museum(museum_of([house(1, [roof(11, 50), logs(12, 50), tar(13, 50)])]))
  expect tab.texts(css(".stats dd"))[4] == "kr 20,000"
}

test "the backlog is priced in the spring after the last year" {
  tab = open_museum(museum_of([house(1, [roof(11, 94), roof(12, 95)])], money: 0))
  expect tab.texts(css(".stats dd"))[6] == "kr 142,000"
}
