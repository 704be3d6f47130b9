// Carrying a year's difference into the next, from the closing form onward.
import csv
import test_tabs { BrowserTab, css, open_tab }
import ../rules/fixtures { house, logs, museum_of, pinned, roof, the_house, ungranted_house }
import ../rules/museum { Museum }
import ./helpers {
  carry, cell, choose, open_file, open_museum, payment, roof_cost, roof_tick, rows, saved,
  scaffold_cost, start_closing, start_typing, total, warnings,
}

with test_tabs

// The closing form, with its box ticked.
fn start_carrying(museum: Museum) -> BrowserTab {
  tab = open_museum(museum)
  start_closing(tab)
  tab.click(carry)
  tab
}

fn next_money(tab: BrowserTab) -> Text { tab.texts(css(".result p"))[1] }

// Each year under Budget, with its money and weeks.
fn budgets(tab: BrowserTab) -> List<Text> {
  tab.click("Budget")
  rows(tab).map(row => row.split_text(" | ").list()[..3].join(" | "))
}

// Our own money in a closed year and how that stood, and then what was carried.
fn recorded(tab: BrowserTab, year: Int = 2027) -> List<Text> {
  tab.click("Work done")
  tab.texts(css("[aria-label='Work done in {year}'] dd"))[3..]
}

fn the_houses_budgets(first_year: Int) -> List<Text> {
  List.filled_by(15, i => "{first_year + i} | 100,000 | 50")
}

test "what's unspent is added to the next year alone, and one Undo takes it all back" {
  set_time_limit(120s)
  tab = start_carrying(the_house())
  expect next_money(tab) == "2028's money goes from kr 100,000 to kr 200,000."
  tab.click("Go ahead")
  expect budgets(tab)[0] == "2028 | 200,000 | 50"
  expect budgets(tab)[1..] == the_houses_budgets(2028)[1..]
  expect recorded(tab)
    == ["kr 0", "kr 100,000 under the year's kr 100,000", "kr 100,000", "Added to 2028"]
  tab.click("Undo")
  expect budgets(tab) == the_houses_budgets(2027) and tab.is_disabled("Undo")
}

test "a box that's unticked again, or whose form was cancelled, carries nothing" {
  set_time_limit(120s)
  tab = start_carrying(the_house())
  if each(true, false) {
    tab.click(carry)
  } else {
    tab.click("Cancel")
    start_closing(tab)
  }

  expect not tab.is_checked(carry) and next_money(tab) == "2028's money stays at kr 100,000."
  tab.click("Go ahead")
  expect budgets(tab) == the_houses_budgets(2028)
  expect recorded(tab) == ["kr 0", "kr 100,000 under the year's kr 100,000"]
}

fn expect_overrun_recorded(tab: BrowserTab) {
  expect recorded(tab)
    == ["kr 115,000", "kr 15,000 over the year's kr 100,000", "kr 15,000", "Taken off 2028"]
}

test "the form keeps up with the sums, and an overrun stays recorded as taken off" {
  set_time_limit(240s)
  tab = start_carrying(the_house())
  tab.type(roof_cost, "")
  expect tab.is_checked(carry) and tab.is_disabled("Go ahead")
  tab.type(roof_cost, "385000")
  tab.type(scaffold_cost, "15000")
  tab.type(payment, "300000")
  expect next_money(tab) == "There's nothing to carry, so 2028's money stays at kr 100,000."
  tab.type(roof_cost, "400000")
  expect next_money(tab) == "2028's money goes from kr 100,000 to kr 85,000."
  tab.click("Go ahead")
  expect budgets(tab)[0] == "2028 | 85,000 | 50"
  expect_overrun_recorded(tab)
  tab.click("Download the record as CSV")
  expect tab.downloads()[0].body.utf8_lossy().replace("\"", "").lines()[4..] == [
    "2027,Total,,,,180000,415000,300000,,115000,100000,,",
    "2027,Carried,,,,,,,,,,Taken off 2028,15000",
  ]

  tab.click("Budget")
  expect tab.texts(cell(:money)) == ["85,000"]
  start_typing(tab, :money, "120000")
  tab.press("enter")
  expect_overrun_recorded(tab)
  tab.reload()
  expect_overrun_recorded(tab)

  choose(tab, "Save a copy to a file")
  other = open_tab("/", browser: "office")
  open_file(other, tab.downloads()[1].body)
  expect_overrun_recorded(other)
  expect budgets(other)[0] == "2028 | 120,000 | 50"
}

test "an overrun stops at kr 0, and the rest goes no further" {
  set_time_limit(120s)
  tab = start_carrying(the_house())
  tab.type(roof_cost, "600000")
  tab.type(payment, "300000")
  expect next_money(tab)
    == "2028's money goes from kr 100,000 to kr 0. A year's money stops there, so kr 110,000 can't be carried."
  tab.click("Go ahead")
  expect budgets(tab)[..2] == ["2028 | 0 | 50", "2029 | 100,000 | 50"]
  expect recorded(tab)[1..]
    == ["kr 210,000 over the year's kr 100,000", "kr 100,000", "Taken off 2028"]
}

test "what's added stops at kr 1,000,000,000" {
  set_time_limit(120s)
  var museum = the_house()
  museum.budgets[1].money = 999_950_000
  tab = start_carrying(museum)
  expect next_money(tab)
    == "2028's money goes from kr 999,950,000 to kr 1,000,000,000. A year's money stops there, so kr 50,000 can't be carried."
  tab.click("Go ahead")
  expect budgets(tab)[..2] == ["2028 | 1,000,000,000 | 50", "2029 | 100,000 | 50"]
  expect recorded(tab)[2..] == ["kr 50,000", "Added to 2028"]
}

test "a year that's already at the limit takes none of it" {
  var museum = the_house()
  museum.budgets[1].money = 1_000_000_000
  expect next_money(start_carrying(museum))
    == "2028's money stays at kr 1,000,000,000. A year's money stops there, so kr 100,000 can't be carried."
}

test "a roof that's put off is paid for by what's carried, and the next form starts unticked" {
  set_time_limit(120s)
  tab = start_carrying(ungranted_house())
  tab.click(roof_tick)
  expect next_money(tab) == "2028's money goes from kr 180,000 to kr 360,000."
  tab.click("Go ahead")
  tab.click("Budget")
  expect rows(tab)[0] == "2028 | 360,000 | 50 | 186,000 | 5"

  start_closing(tab, 2028)
  expect not tab.is_checked("Carry the difference to 2029")
  tab.click("Carry the difference to 2029")
  tab.click("Go ahead")
  expect budgets(tab)[..2] == ["2029 | 354,000 | 50", "2030 | 180,000 | 50"]
  expect recorded(tab, 2028)
    == ["kr 186,000", "kr 174,000 under the year's kr 360,000", "kr 174,000", "Added to 2029"]
}

test "the pins that would be left out are judged by the money that the next year will have" {
  set_time_limit(120s)

  // The roof takes all of 2027's money, and the logs and their scaffold all of 2028's.
  var museum = museum_of([house(1, [roof(11, 35)]), house(2, [pinned(logs(21, 90), 2028)])])
  (museum.budgets[0].money, museum.budgets[1].money) = (180_000, 210_000)
  tab = start_carrying(museum)
  expect warnings(tab).is_empty()
  tab.type(roof_cost, "170001")
  expect warnings(tab) == ["House 2: Logs in 2028 is pinned, and will be left out of the plan."]
  tab.click(carry)
  expect warnings(tab).is_empty()
}

test "a pin that moves isn't named once what's carried pays for it" {
  set_time_limit(120s)
  tab = start_carrying(museum_of([house(1, [pinned(roof(11, 35), 2027)])], money: 180_000))
  tab.click(roof_tick)
  expect warnings(tab).is_empty()
  tab.click(carry)
  expect warnings(tab) == ["House 1: Roof in 2028 is pinned, and will be left out of the plan."]
}

test "a pin that didn't fit goes unannounced, though what's carried then pays for its job" {
  set_time_limit(120s)
  tab = open_museum(museum_of([house(1, [pinned(roof(11, 35), 2027)])], money: 100_000))
  tab.click("Timeline")
  expect tab.is_visible("Roof in 2027: 35, pin doesn't fit") and tab.count(css(".alert")) == 1
  start_closing(tab)
  tab.click(carry)
  expect warnings(tab).is_empty()
  tab.click("Go ahead")
  expect tab.is_visible("Roof in 2028: 32, repair") and tab.count(css(".alert")) == 0
  expect saved(tab).part(11)?.pins == [] and total(tab) == "kr 186,000"
  tab.click("Work done")
  expect tab.is_visible("No work was planned or done.")
}

test "with rain at Kleiva byre, what's carried brings its roof forward a year" {
  set_time_limit(240s)
  (is_carried, money, year, price) =
    each((true, "2,263,410", 2028, 349_460), (false, "1,850,000", 2029, 356_380))
  tab = open_tab("/")
  start_closing(tab)
  tab.click("Kleiva byre: Turf roof was done")
  if is_carried { tab.click(carry) }
  tab.click("Go ahead")
  expect budgets(tab)[0] == "2028 | {money} | 52"
  choose(tab, "Download the plan as CSV")
  jobs = csv.rows(tab.downloads()[0].body.utf8_lossy(), ',')
  found = jobs.first_where(row => row[1] == "Kleiva byre" and row[2] == "Turf roof")
  expect found.map(row => (row[0].to_int(), row[4].to_int())) == (some(year), some(price))
}

test "on a phone, what's carried doesn't push a warning or the buttons out of sight" {
  set_time_limit(120s)
  tab = start_carrying(the_house(until: 2027))
  tab.resize(390, 700)
  tab.type(roof_cost, "600000")
  (result, warning) = (tab.bounding_box(css(".result")), tab.bounding_box(css(".result li")))
  button = tab.bounding_box("Go ahead")
  expect warning.y + warning.height <= result.y + result.height
  expect button.y + button.height <= 700.0
}
