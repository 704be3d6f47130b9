import test_tabs { BrowserTab, css, open_tab }
import ../rules/fixtures { house_and_barn, the_house }
import ./helpers {
  add_repair, choose, close_year, open_building, open_file, open_museum, payment, roof_cost,
  roof_tick, rows, start_closing, total, warnings,
}

with test_tabs

fn within(year: Int) -> Text { "[aria-label='Work done in {year}']" }

fn totals(tab: BrowserTab, year: Int) -> List<Text> { tab.texts(css("{within(year)} dd")) }

fn grants(tab: BrowserTab, year: Int) -> List<Text> { tab.texts(css("{within(year)} li")) }

fn years(tab: BrowserTab) -> List<Text> { tab.texts(css(".closed-year h2")) }

fn last_repaired(tab: BrowserTab, building: Str) -> List<Text> {
  tab.click("Year by year")
  open_building(tab, building)
  found = tab.texts(css(".last-repaired"))
  tab.click("Close")
  found
}

test "a year that went as planned is recorded, and one Undo takes it back" {
  set_time_limit(120s)
  tab = open_museum(the_house())
  close_year(tab)
  expect last_repaired(tab, "House 1") == ["Last repaired: Roof in 2027."]
  expect total(tab) == "kr 0"
  tab.click("Work done")
  expect rows(tab) == [
    "House 1 | Roof | 35 | kr 170,000 | kr 170,000",
    "House 1 | Scaffold | – | kr 10,000 | kr 10,000",
  ]
  expect grants(tab, 2027) == ["Fund 90 paid kr 180,000 for House 1."]
  expect totals(tab, 2027)
    == ["kr 180,000", "kr 180,000", "kr 180,000", "kr 0", "kr 100,000 under the year's kr 100,000"]

  tab.click("Undo")
  expect tab.is_visible("Work, 2027–2041") and tab.is_disabled("Undo") and years(tab).is_empty()
  expect tab.is_visible("No year is closed yet. Mark one as done from the Museum menu.")
}

test "a job that's put off a year is recorded twice, and what's left of its grant lapses" {
  set_time_limit(240s)
  tab = open_museum(the_house())
  start_closing(tab)
  tab.click(roof_tick)
  tab.click("Go ahead")
  expect last_repaired(tab, "House 1").is_empty()

  start_closing(tab, 2028)
  expect tab.value(payment) == "186,000"
  tab.type(roof_cost, "190000")
  tab.type(payment, "200000")
  tab.click("Go ahead")
  tab.click("Survey")
  expect tab.texts(css("td .condition")) == ["97", "85"]

  for year in [2029, 2030] {
    start_closing(tab, year)
    expect warnings(tab) == if year == 2030 { ["kr 100,000 of Fund 90 lapses."] } else { [] }
    tab.click("Go ahead")
  }

  tab.click("Grants")
  expect tab.is_visible("No building has a grant yet.")
  expect last_repaired(tab, "House 1") == ["Last repaired: Roof in 2028."]
  tab.click("Work done")
  expect years(tab) == ["2030", "2029", "2028", "2027"]
  expect grants(tab, 2030) == ["kr 100,000 of Fund 90, for House 1, lapsed."]
  expect grants(tab, 2028) == ["Fund 90 paid kr 200,000 for House 1."]
  tab.click("Download the record as CSV")
  expect tab.downloads()[0].body.utf8_lossy().replace("\"", "").lines()[1..] == [
    "2030,Lapse,House 1,Fund 90,,,,,100000,,,,",
    "2030,Total,,,,0,0,0,,0,100000,,",
    "2029,Total,,,,0,0,0,,0,100000,,",
    "2028,Repair,House 1,Roof,32,176000,190000,,,,,,",
    "2028,Scaffold,House 1,Scaffold,,10000,10000,,,,,,",
    "2028,Grant,House 1,Fund 90,,,,200000,,,,,",
    "2028,Total,,,,186000,200000,200000,,0,100000,,",
    "2027,Repair,House 1,Roof,35,170000,,,,,,Not done,",
    "2027,Scaffold,House 1,Scaffold,,10000,,,,,,Not done,",
    "2027,Total,,,,180000,0,0,,0,100000,,",
  ]
  expect rows(tab, within(2028))[0] == "House 1 | Roof | 32 | kr 176,000 | kr 190,000"
  expect rows(tab, within(2027)) == [
    "House 1 | Roof Not done | 35 | kr 170,000 | –",
    "House 1 | Scaffold Not done | – | kr 10,000 | –",
  ]
  expect totals(tab, 2027)[..4] == ["kr 180,000", "kr 0", "kr 0", "kr 0"]
    and grants(tab, 2027).is_empty()
}

fn expect_house_and_barn(tab: BrowserTab) {
  tab.click("Work done")
  expect rows(tab) == [
    "House 1 | Roof | 35 | kr 170,000 | kr 170,000",
    "House 1 | Scaffold | – | kr 10,000 | kr 10,000",
    "Barn | Tar Not planned | 65 | – | kr 21,000",
    "Barn | Scaffold Not planned | – | – | kr 10,000",
  ]
  expect grants(tab, 2027) == ["Fund 90 paid kr 180,000 for House 1."]
  expect totals(tab, 2027) == [
    "kr 180,000",
    "kr 211,000",
    "kr 180,000",
    "kr 31,000",
    "kr 69,000 under the year's kr 100,000",
  ]
}

test "the record outlasts renaming, removing, a new budget, a reload and a copy" {
  set_time_limit(240s)
  tab = open_museum(house_and_barn())
  start_closing(tab)
  add_repair(tab, "Barn: Tar")
  tab.click("Go ahead")
  expect_house_and_barn(tab)

  tab.click("Year by year")
  open_building(tab, "House 1")
  tab.click("Edit")
  tab.click("Remove building and its grants")
  open_building(tab, "Barn")
  tab.click("Edit")
  tab.type("Name", "Byre")
  tab.click("Save and replan")
  tab.click("Close")
  expect last_repaired(tab, "Byre") == ["Last repaired: Tar in 2027."]
  tab.click("Budget")
  tab.type("Kroner a year", "5000")
  tab.click("Set every year")
  expect_house_and_barn(tab)
  tab.reload()
  expect_house_and_barn(tab)

  choose(tab, "Save a copy to a file")
  other = open_tab("/", browser: "office")
  open_file(other, tab.downloads()[0].body)
  expect_house_and_barn(other)

  other.click("Grants")
  other.click("Add grant")
  other.type("Name", "Fund 90")
  other.type("For the building", "Byre")
  other.click(css("[role=option]", text: "Byre"))
  for (label, text) in [("Amount, kr", "1000"), ("First year", "2027"), ("Last year", "2028")] {
    other.type(label, text)
  }

  other.click("Save and replan")
  expect other.texts(css(".use")) == ["kr 0 of kr 1,000 is used. The plan leaves kr 1,000."]
}

test "the sample's year is closed as planned, or with rain at Kleiva byre" {
  set_time_limit(240s)
  tab = open_tab("/")
  tab.click("Work done")
  close_year(tab)
  expect tab.is_visible("Work, 2028–2042") and total(tab) == "kr 29,511,880"
  expect tab.is_visible("11 jobs done") and totals(tab, 2027)[1] == "kr 1,913,680"

  tab.click("Undo")
  start_closing(tab)
  tab.click("Kleiva byre: Turf roof was done")
  tab.click("Go ahead")
  expect tab.is_visible("10 jobs done")
    and totals(tab, 2027)[..2] == ["kr 1,913,680", "kr 1,535,140"]
  tab.click("Critical parts")
  expect rows(tab).any(row => row.starts_with("Kleiva byre | Turf roof | 2028 | 19 |"))
  tab.click(css("td .link", text: "Kleiva byre"))
  expect rows(tab, "dialog .by-year")[1].starts_with("Log walls | 55 |")
}

test "the form and the record fit a phone" {
  set_time_limit(120s)
  tab = open_museum(the_house(is_pinned: true, until: 2027))
  tab.resize(390, 700)
  start_closing(tab)
  tab.click(roof_tick)
  button = tab.bounding_box("Go ahead")
  expect not tab.overflows_horizontally(css("dialog")) and button.y + button.height <= 700.0
  tab.click("Go ahead")
  tab.click("Work done")
  expect years(tab) == ["2027"] and not tab.overflows_horizontally(css("html"))
}
