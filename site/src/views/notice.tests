// The notice that follows the closing of a year.
import json
import test_tabs { BrowserTab, css, wait }
import ../rules/document { Document }
import ../rules/fixtures { museum_of, ungranted_house }
import ../rules/museum { Museum, Year }
import ./helpers {
  cell, close_year, open_file, open_museum, open_sample, start_new_museum, start_typing, store,
}

with test_tabs

fn notice_of(year: Int) -> Text {
  "The plan now starts in {year}. Correct the survey wherever the forecast was wrong."
}

fn notices(tab: BrowserTab) -> List<Text> {
  tab.texts(css(".toast"))
    .filter(it => it.contains("starts in"))
    .map(it => Text(it.replace("×", "").trim()))
}

fn heading(tab: BrowserTab) -> Text { tab.texts(css("main > .stats dt"))[0] }

fn just_closed() -> BrowserTab {
  tab = open_museum(museum_of(ungranted_house().buildings, money: 500_000))
  close_year(tab, 2027)
  expect notices(tab) == [notice_of(2028)]
  tab
}

test "the notice goes when the closing is undone, or the sample is opened" {
  set_time_limit(120s)
  tab = just_closed()
  match each(1, 2, 3) {
    1 => tab.click("Undo")
    2 => tab.press("ctrl+z")
    else => open_sample(tab)
  }

  expect heading(tab) == "Work, 2027–2041" and notices(tab).is_empty()
}

test "the notice outlasts a correction to the survey, and goes after its five seconds" {
  set_time_limit(120s)
  tab = just_closed()
  tab.click("Survey")
  wait(2s)
  expect tab.texts(cell(:condition, row: 2)) == ["89"]
  start_typing(tab, :condition, "80", row: 2)
  tab.press("enter")
  expect notices(tab) == [notice_of(2028)] and tab.is_visible("See what moved")
  wait(2s)
  expect notices(tab) == [notice_of(2028)]
  wait(1s)
  expect notices(tab).is_empty()
}

test "the notice has no button but its ×, and another message stays when it goes" {
  set_time_limit(120s)
  tab = just_closed()
  expect tab.texts(css(".toast button")) == ["×"]
  start_typing(tab, :decay, "101")
  tab.click("Timeline")
  tab.click("Undo")
  expect tab.texts(css(".toast > span"))
    == ["The decay for House 1: Roof wasn't saved. Enter 0 to 100 points a year."]
}

test "closing a second year leaves only the second notice" {
  tab = just_closed()
  close_year(tab, 2028)
  expect notices(tab) == [notice_of(2029)]
}

// Every way in which the museum is replaced. Those with a year may leave the plan's start as it is.
type Step = close | undo | redo | sample | new_museum(Year) | file(Year) | other_tab(Year)

const steps: List<Step> = [
  :close, :undo, :redo, :sample, :new_museum(2028), :file(2029), :other_tab(2027), :other_tab(2028),
]

fn first_year(tab: BrowserTab) -> Int {
  heading(tab)["Work, ".size..][..4].to_int() else panic("the heading has the plan's years")
}

fn museum_from(year: Year) -> Museum { Museum("Another", year, ungranted_house().budgets) }

fn carry_out(tab: BrowserTab, step: Step) {
  match step {
    :close => close_year(tab, first_year(tab))
    :undo => tab.press("ctrl+z")
    :redo => tab.press("ctrl+shift+z")
    :sample => open_sample(tab)
    :new_museum(year) => start_new_museum(tab, year, money: 1, weeks: 1)
    :file(year) => open_file(tab, json.encode(Document { museum: museum_from(year) }).bytes)
    :other_tab(year) => store(tab, museum_from(year))
  }
}

test "a notice shows just while the plan has started in its year ever since the closing" {
  set_time_limit(240s)
  tab = just_closed()
  var announced: Int? = 2028
  for step in [each(steps), each(steps)] {
    carry_out(tab, step)
    year = first_year(tab)
    announced = if step == :close or announced == year { year } else { none }
    expect notices(tab) == if announced is none { [] } else { [notice_of(year)] }
  }
}
