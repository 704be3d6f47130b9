import test_tabs { BrowserTab, css, open_tab }
import ../rules/fixtures {
  endless_logs, grant_for, granted_roof, house, museum_of, house_and_barn, logs, roof, the_house,
  two_funders,
}
import ../rules/museum { Year }
import ./helpers { close_year, open_building, open_hamlet, open_museum, rows }

with test_tabs

fn fill_in(
  tab: BrowserTab,
  building: Str,
  amount: Str,
  from: Str,
  until: Str,
  name: Str = "County",
) {
  tab.click("Add grant")
  tab.type("Name", name)
  tab.type("For the building", building)
  tab.press("enter")
  tab.type("Amount, kr", amount)
  tab.type("First year", from)
  tab.type("Last year", until)
  tab.click("Save and replan")
}

test "a grant rescues its building, and its work can be pinned" {
  tab = open_hamlet()
  tab.click("Grants")
  fill_in(tab, "House 4", "800,000", "2027", "2029")

  // The roof would be too dear for any year's own money.
  expect tab.texts(css(".use")) == [
    "kr 150,000 of kr 150,000 is used.",
    "kr 730,000 of kr 800,000 is used. The plan leaves kr 70,000.",
  ]
  expect card(tab, 1) == ["Logs in 2030 | kr 150,000"]
  expect card(tab, 2) == ["Roof in 2027 | kr 730,000"]
  expect tab.texts(css(".stats dd"))[8] == "0"

  tab.click(css(".grant:last-child button", text: "Pin this work"))
  expect tab.count(css(".grant:last-child .pin")) == 1 and tab.count(css(".grant .pin")) == 1
}

test "a grant for the wrong building rescues nothing" {
  tab = open_hamlet()
  tab.click("Grants")
  fill_in(tab, "House 3", "9000000", "2027", "2041")
  expect tab.count(css(".grant")) == 2
  tab.click("Critical parts")
  expect rows(tab).size == 2
}

test "a grant needs a real building, and years in order" {
  tab = open_hamlet()
  tab.click("Grants")
  fill_in(tab, "House 4", "1000", "2030", "2029")
  expect tab.is_visible("The last year can't be before the first.")
  tab.click("Cancel")
  fill_in(tab, "Palace", "1000", "2029", "2030")
  tab.click("Cancel")
  expect tab.count(css(".grant")) == 1
}

test "a grant isn't saved while its form is blank, or has no building" {
  tab = open_hamlet()
  tab.click("Grants")
  tab.click("Add grant")
  tab.click("Save and replan")
  expect tab.count(css(".field-error")) > 0
  for label in ["Name", "Amount, kr", "First year", "Last year"] { tab.type(label, "2030") }
  tab.click("Save and replan")
  expect tab.count(css(".field-error")) == 1 and tab.is_focused("For the building")
}

// Enter would also save a form that's complete.
fn choose_building(tab: BrowserTab, name: Str) {
  tab.type("For the building", name)
  tab.click(css("[role=option]", text: name))
}

test "a grant is refused once another tab has removed its building" {
  set_time_limit(120s)
  first = open_hamlet()
  first.click("Grants")
  first.click("Edit Fund 90")
  choose_building(first, "House 4")
  second = open_tab("/")
  open_building(second, "House 4")
  second.click("Edit")
  second.click("Remove building and its grants")

  first.click("Save and replan")
  expect first.is_visible("That building has been removed. Choose another.")
  choose_building(first, "House 2")
  first.click("Save and replan")
  expect first.texts(css(".grant hgroup p")) == ["House 2, 2030–2031"]
}

test "a grant can be changed and removed" {
  tab = open_hamlet()
  tab.click("Grants")
  tab.click("Edit Fund 90")
  tab.type("Amount, kr", "200000")
  tab.click("Save and replan")
  expect tab.texts(css(".use")) == ["kr 200,000 of kr 200,000 is used."]
  tab.click("Edit Fund 90")
  tab.click("Remove grant")
  expect tab.is_visible("No building has a grant yet.")
}

test "a postponement beyond a grant's years says so" {
  tab = open_hamlet()
  open_building(tab, "House 3")
  expect tab.texts(css(".job td:has(.warning) button"))
    == [2032, 2033, 2034, 2035].map(year => "Postpone to {year}")
}

// The jobs on the first card, or the second, each with its sum.
fn card(tab: BrowserTab, number: Int) -> List<Text> {
  cells = tab.texts(css(".grant:nth-child({number}) li > :not(.pin)"))
  List.filled_by(cells.size / 2, row => "{cells[row * 2]} | {cells[row * 2 + 1]}")
}

test "each card lists the jobs that its own grant pays, with their sums" {
  tab = open_museum(two_funders(is_tar_pinned: true))
  tab.click("Grants")
  expect card(tab, 1) == ["Tar in 2027 | kr 2,000", "Roof in 2027 | kr 98,000"]
  expect card(tab, 2) == ["Tar in 2027 | kr 30,000"]
  expect tab.is_disabled(css(".grant:last-child button", text: "Pin this work"))
}

test "a job that gets nothing is on no card, and isn't pinned with the grant's work" {
  tab = open_museum(two_funders(is_tar_pinned: false))
  tab.click("Grants")
  expect card(tab, 1) == ["Roof in 2027 | kr 100,000"]
  expect card(tab, 2) == ["Roof in 2027 | kr 30,000"]

  tab.click(css(".grant:first-child button", text: "Pin this work"))
  tab.click("Year by year")
  expect tab.texts(css(".year-work td:has(.pin)")) == ["Roof"]
}

test "the church's fund pays two of three jobs, and lapses only for those" {
  set_time_limit(120s)
  tab = open_tab("/")
  tab.click("Grants")
  expect card(tab, 1)
    == ["Staves and sills in 2030 | kr 1,701,000", "Tarred shingles in 2030 | kr 99,000"]

  tab.click("Tarred shingles in 2030")
  expect tab.texts(css(".job td:has(.warning) button"))
    == [2032, 2033, 2034].map(year => "Postpone to {year}")
  tab.click("Tarred walls in 2030: 57, repair")
  expect tab.is_visible("Postpone to 2032") and not tab.is_visible("Grant lapses")
}

test "a pin that doesn't fit is reported, and its grant goes to the roof" {
  buildings = [house(1, [roof(11, 35), endless_logs(12, 2033)])]
  tab = open_museum(museum_of(buildings, money: 50_000, grants: [
    grant_for(1, 210_000, 2027, 2035),
  ]))
  tab.click("Grants")
  expect card(tab, 1) == ["Roof in 2027 | kr 180,000"]
  expect tab.texts(css(".use")) == ["kr 180,000 of kr 210,000 is used. The plan leaves kr 30,000."]
  expect tab.texts(css(".alert")) == [
    "House 1: Logs can't be done in 2033 as pinned, because the year doesn't have the money and the year doesn't have the carpenter weeks.",
  ]
}

// What the only card says about its grant's money.
fn sentences(tab: BrowserTab) -> List<Text> { tab.texts(css(".grant > p")) }

test "a grant that was spent in a year that's done has nothing left, and can still be edited" {
  set_time_limit(120s)
  tab = open_museum(granted_roof())
  close_year(tab)
  tab.click("Survey")
  expect tab.is_visible("Work, 2028–2042") and tab.texts(css("td .condition")) == ["97"]
  tab.click("Grants")
  expect sentences(tab) == ["Nothing is left of this grant."]
  expect card(tab, 1) == ["Paid in 2027 | kr 100,000"]

  tab.click("Undo")
  expect tab.is_visible("Work, 2027–2041") and tab.is_disabled("Undo")
  expect sentences(tab) == ["kr 100,000 of kr 100,000 is used."]

  tab.click("Redo")
  tab.click("Edit Fund 90")
  tab.type("Name", "County")
  tab.click("Save and replan")
  expect tab.texts(css(".grant h3")) == ["County"]
}

test "a card suggests a pin only if its grant has money and pays for nothing" {
  set_time_limit(240s)

  // The roof is repaired in 2027, and not in 2030.
  (amount, year) = (each(0, 1), each(2027, 2030))
  grants = [grant_for(1, amount, year, year)]
  tab = open_museum(museum_of([house(1, [roof(11, 55)])], grants: grants))
  tab.click("Grants")
  expect tab.has_text(css(".grant"), "pin a repair") == (amount > 0 and year == 2030)
  expect tab.has_text(css(".grant"), "is used") == (amount > 0)
  expect tab.has_text(css(".grant"), "Nothing is left") == (amount == 0)
}

const pin_advice = "To use it, open the building and pin a repair in these years."

test "a grant whose years are over says so, and suggests no pin" {
  set_time_limit(120s)
  tab = open_museum(the_house())
  close_year(tab)
  tab.click("Grants")
  tab.click("Edit Fund 90")
  tab.type("Last year", "2027")
  tab.click("Save and replan")
  expect card(tab, 1) == ["Paid in 2027 | kr 180,000"]
  expect sentences(tab)[1..] == ["This grant's years are over."]
}

test "a grant that begins after the plan says so, and one in its last year suggests a pin" {
  grants = [grant_for(1, 50_000, 2043, 2045, id: 90), grant_for(1, 50_000, 2041, 2045, id: 91)]
  tab = open_museum(museum_of([house(1, [logs(12, 90)])], grants: grants))
  tab.click("Grants")
  expect tab.texts(css(".grant > .muted")) == ["This grant begins after the plan ends.", pin_advice]
}

test "a card suggests a pin just when one of its years is in the plan" {
  years: List<Year> = [2026, 2027, 2041, 2042]
  var grants = List<Grant>()
  for from in years {
    for until in years.filter(it => it >= from) {
      grants.push(grant_for(1, 50_000, from, until, id: 100 + grants.size))
    }
  }

  tab = open_museum(museum_of([house(1, [logs(12, 90)])], grants: grants))
  tab.click("Grants")
  advice = tab.texts(css(".grant > .muted"))
  expect advice.size == grants.size
  for i, grant in grants {
    can_pin = List.filled_by(15, it => 2027 + it).any(year => grant.from <= year <= grant.until)
    expect (advice[i] == pin_advice) == can_pin
    expect advice[i].contains("are over") == (not can_pin and grant.from == 2026)
    expect advice[i].contains("after the plan ends") == (not can_pin and grant.from == 2042)
  }
}

fn after_paying_for_the_house() -> BrowserTab {
  tab = open_museum(house_and_barn())
  close_year(tab)
  tab.click("Grants")
  tab
}

test "a card counts what closed years paid as used" {
  set_time_limit(120s)
  tab = after_paying_for_the_house()
  expect tab.texts(css(".use")) == ["kr 180,000 of kr 300,000 is used. The plan leaves kr 120,000."]
  expect card(tab, 1) == ["Paid in 2027 | kr 180,000"]
}

test "a grant that has paid can't lose that sum, that year or its building" {
  set_time_limit(120s)
  tab = after_paying_for_the_house()
  saved = tab.stored(:local, "museum")
  tab.click("Edit Fund 90")
  expect tab.value("Amount, kr") == "300,000"
  for (amount, from, building, why) in [
    ("179999", "2027", "House 1", "The amount can't be less than this grant has already paid."),
    (
      "180000",
      "2028",
      "House 1",
      "The years have to include each one in which this grant has paid.",
    ),
    (
      "180000",
      "2027",
      "Barn",
      "This grant has already paid for work, so its building can't change.",
    ),
  ] {
    tab.type("Amount, kr", amount)
    tab.type("First year", from)
    choose_building(tab, building)
    tab.click("Save and replan")
    expect tab.texts(css("dialog .alert")) == [why] and tab.stored(:local, "museum") == saved
  }

  choose_building(tab, "House 1")
  tab.click("Save and replan")
  expect sentences(tab) == ["Nothing is left of this grant."]
}

test "a grant that has paid is removed unasked, and has paid nothing once it's entered again" {
  set_time_limit(120s)
  tab = open_museum(the_house())
  close_year(tab)
  tab.click("Grants")
  tab.click("Edit Fund 90")
  tab.click("Remove grant")
  expect tab.count(css("dialog")) == 0 and tab.is_visible("No building has a grant yet.")
  fill_in(tab, "House 1", "300000", "2027", "2030", name: "Fund 90")
  expect tab.count(css("dialog")) == 0
  expect tab.texts(css(".use")) == ["kr 0 of kr 300,000 is used. The plan leaves kr 300,000."]
  tab.click("Work done")
  expect tab.texts(css(".closed-year li")) == ["Fund 90 paid kr 180,000 for House 1."]
}
