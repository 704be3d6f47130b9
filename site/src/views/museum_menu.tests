import test_tabs { BrowserTab, css, open_tab }
import ../rules/document
import ../rules/fixtures { granted_roof, hamlet }
import ../rules/museum { Museum }
import ./helpers {
  choose, close_year, open_building, open_file, open_hamlet, open_museum, open_sample, rows, saved,
  start_closing, start_new_museum, total,
}

with test_tabs

test "a saved copy brings the museum back, with its pins" {
  tab = open_hamlet()
  open_building(tab, "House 3")
  tab.click("Postpone to 2031")
  tab.click("Close")
  choose(tab, "Save a copy to a file")
  open_sample(tab)
  expect tab.count(css(".hillside button")) == 60
  open_file(tab, tab.downloads()[0].body)
  expect total(tab) == "kr 740,000" and tab.count(css("dialog")) == 0
}

test "opening a file that isn't a museum changes nothing" {
  tab = open_hamlet()
  open_file(tab, `{"museum": 7}`)
  expect tab.is_visible("That isn't a museum that this page saved.")
  tab.click("Close")
  expect total(tab) == "kr 734,000"
}

test "a new museum is empty, and asks for its first building" {
  tab = open_hamlet()
  start_new_museum(tab, first_year: 2030, money: 500_000, weeks: 20)
  expect tab.texts(css(".year-work header > *"))
    == ["Work in 2030", "kr 0 of kr 500,000 · 0 of 20 carpenter weeks"]
  tab.click("Add the first building")
  tab.click("Save and replan")
  expect tab.count(css(".hillside svg")) == 1
}

test "a new museum can't start before 1900 or after 2900" {
  tab = open_hamlet()
  start_new_museum(tab, first_year: each(1899, 2901), money: 1_000_000, weeks: 50)
  expect tab.texts(css(".field-error")) == ["Enter a year from 1900 to 2900."]
  expect saved(tab) == hamlet()
}

test "a new museum can start in 1900 or in 2900" {
  (first_year, heading) = each((1900, "Work, 1900–1914"), (2900, "Work, 2900–2914"))
  tab = open_hamlet()
  start_new_museum(tab, first_year, money: 1_000_000, weeks: 50)
  expect tab.is_visible(heading)
}

test "the spreadsheet has every job" {
  tab = open_hamlet()
  choose(tab, "Download the plan as CSV")
  expect tab.downloads()[0].body.utf8_lossy().replace("\"", "").lines()[1..] == [
    "2027,House 1,Tar,60,22000,10000,0,2,no",
    "2027,House 2,Roof,26,188000,10000,0,5,no",
    "2028,House 1,Roof,37,166000,10000,0,5,no",
    "2030,House 3,Logs,61,254000,10000,150000,7,no",
    "2032,House 1,Tar,60,22000,10000,0,2,no",
    "2037,House 1,Tar,60,22000,10000,0,2,no",
  ]
}

test "a plan that ends in 9999 can't be moved on" {
  tab = open_museum(Museum("Museum", 9984, hamlet().budgets))
  close_year(tab, 9984)
  tab.click("Museum")
  expect tab.is_visible("Work, 9985–9999") and tab.is_disabled("Mark 9985's work as done")
}

test "finishing a year makes its forecast the new survey" {
  tab = open_hamlet()
  start_closing(tab)
  expect tab.texts(css("dialog p"))[0].starts_with("2027 has 2 jobs, for kr 230,000 in all.")
  tab.click("Go ahead")
  tab.click("Survey")
  expect tab.is_visible("Work, 2028–2042")
  expect tab.texts(css("td .condition")).join(" ") == "37 69 92 97 84 63 27 85"
}

test "marking a year as done asks first, and can save a copy before it's cancelled" {
  set_time_limit(120s)
  tab = open_museum(granted_roof())
  start_closing(tab)
  expect tab.is_visible("Work, 2027–2041")
  expect tab.texts(css("dialog :is(h2, p)")) == [
    "Mark 2027's work as done?",
    "2027 has 1 job, for kr 140,000 in all. Untick what wasn't done, and type the real sums in kroner. The plan will then start in 2028.",
    "The work cost kr 140,000, and grants paid kr 100,000. Our own money is kr 40,000, which is kr 960,000 under the year's kr 1,000,000.",
    "2028's money stays at kr 1,000,000.",
    "This can't be undone once the page is closed or reloaded. Save a copy first",
  ]

  tab.click("Save a copy first")
  expect document.parse(tab.downloads()[0].body.utf8_lossy())?.museum == granted_roof()
  expect tab.count(css("dialog")) == 1

  if each(true, false) { tab.click("Cancel") } else { tab.press("escape") }
  expect tab.count(css("dialog")) == 0 and tab.is_disabled("Undo")
  tab.reload()
  expect tab.is_visible("Work, 2027–2041")
}

test "no slip in the menu changes what's saved, even with Enter pressed after it" {
  set_time_limit(240s)
  tab = open_hamlet()
  before = tab.stored(:local, "museum")
  tab.click("Museum")
  commands = tab.texts(css("[role=menuitem]"))
  tab.click(commands[each(0..commands.size)])
  tab.press("enter")
  expect tab.stored(:local, "museum") == before
}

test "the closing form goes if another tab ends the year first" {
  set_time_limit(120s)
  first = open_hamlet()
  start_closing(first)
  second = open_tab("/")
  close_year(second)
  expect first.is_visible("Work, 2028–2042") and first.count(css("dialog")) == 0
}
