import test_tabs { css }
import ../rules/fixtures { house, logs, museum_of, roof }
import ./helpers { open_building, open_hamlet, open_museum, rows, total }

with test_tabs

test "a postponement is reported at the price that was quoted, with what took its place" {
  tab = open_hamlet()
  expect tab.is_disabled("What moved")
  open_building(tab, "House 2")
  tab.click("Postpone to 2029")
  tab.click("See what moved")
  expect tab.texts(css(".report h2 + p"))
    == ["Replanned. Postponing 1 job means +kr 78,000 in damage."]
  expect rows(tab, ".report")
    == ["House 2 | Roof | 2027 | 2029 | +kr 78,000", "House 1 | Roof | 2028 | 2027 | Sooner"]

  // House 2's roof is 12,000 dearer, and critical. House 1's is 6,000 cheaper, and shares a
  // scaffold.
  expect tab.texts(css(".report dd"))
    == ["−kr 4,000", "now kr 730,000", "kr 0", "now kr 1,580,000", "3", "2 before"]

  tab.click("Undo this change")
  expect tab.count(css(".report")) == 0 and tab.count(css(".toast")) == 0
  expect tab.is_visible("Roof in 2027: 26, repair")
}

test "a pin that pushes other work aside shows what that adds" {
  tab = open_hamlet()
  open_building(tab, "House 1")
  tab.click("Roof in 2027: 40")
  tab.click("Pin in 2027")
  tab.click("Close")
  tab.click("What moved")
  expect rows(tab, ".report")[0] == "House 2 | Roof | 2027 | 2028 | +kr 36,000"
}

test "pinning a job where it is moves nothing, and a second change replaces the toast" {
  tab = open_hamlet()
  open_building(tab, "House 3")
  tab.click("Pin in 2030")
  expect tab.is_visible("Replanned. No job had to move.")
  tab.click("Postpone to 2031")
  expect tab.count(css(".toast")) == 1 and not tab.is_visible("Replanned. No job had to move.")
}

test "a job that more money brings into the plan is reported as sooner" {
  set_time_limit(120s)
  tab = open_museum(museum_of([house(1, [roof(11, 35), logs(12, 90)])], money: 100_000))
  expect total(tab) == "kr 0"
  tab.click("Budget")
  tab.type("Kroner a year", "180000")
  tab.click("Set every year")
  expect tab.is_visible("Replanned, with 1 job sooner and none postponed.")
  tab.click("What moved")
  expect rows(tab, ".report") == ["House 1 | Roof | Not planned | 2027 | Sooner"]
}
