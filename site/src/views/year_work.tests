import test_tabs { css }
import ../rules/fixtures { grant_for, house, museum_of, roof, tar, two_funders }
import ./helpers { open_hamlet, open_museum, rows }

with test_tabs

test "the chosen year's jobs are listed with their bills" {
  tab = open_hamlet()

  // House 2's roof loses 3 points in a year, and its logs lose 5 more, which leaves them at 65.
  expect rows(tab) == [
    "House 1 | Tar | 60 | kr 22,000 | kr 10,000 | – | 2 | −kr 8,400",
    "House 2 | Roof | 26 | kr 188,000 | kr 10,000 | – | 5 | +kr 36,000",
  ]

  tab.click("Show 2030")
  expect rows(tab) == ["House 3 | Logs | 61 | kr 254,000 | kr 10,000 | kr 150,000 | 7 | +kr 6,000"]
  expect tab.texts(css(".year-work header p"))
    == ["kr 114,000 of kr 250,000, plus kr 150,000 from grants · 7 of 12 carpenter weeks"]

  tab.click("Show 2041")
  expect tab.is_visible("No work is planned for this year.")
}

test "a shared scaffold and a grant are each counted once" {
  grants = [grant_for(1, 150_000, 2027, 2027)]
  tab = open_museum(museum_of([house(1, [roof(11, 55), tar(12, 60)])], grants: grants))
  expect rows(tab) == [
    "House 1 | Roof | 55 | kr 130,000 | kr 10,000 | kr 140,000 | 5 | +kr 16,000",
    "House 1 | Tar | 60 | kr 22,000 | Shared | kr 10,000 | 1 | +kr 11,600",
  ]
}

test "a pinned job carries the scaffold and is paid first, but keeps its row" {
  expect rows(open_museum(two_funders(is_tar_pinned: true))) == [
    "House 1 | Roof | 55 | kr 130,000 | Shared | kr 98,000 | 4 | +kr 16,000",
    "House 1 | Tar | 60 | kr 22,000 | kr 10,000 | kr 32,000 | 2 | +kr 11,600",
  ]
}

test "with no pin, the building's first part carries the scaffold and is paid first" {
  expect rows(open_museum(two_funders(is_tar_pinned: false))) == [
    "House 1 | Roof | 55 | kr 130,000 | kr 10,000 | kr 130,000 | 5 | +kr 16,000",
    "House 1 | Tar | 60 | kr 22,000 | Shared | – | 1 | +kr 11,600",
  ]
}
