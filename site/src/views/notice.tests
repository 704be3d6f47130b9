// The notice that follows the closing of a year.
import test_tabs { BrowserTab, css, wait }
import ../rules/fixtures { museum_of, ungranted_house }
import ./opening { open_museum, retype, start_closing }

with test_tabs

fn notice_of(year: Int) -> Text {
  "The plan now starts in {year}. Correct the survey wherever the forecast was wrong."
}

fn notices(tab: BrowserTab) -> List<Text> {
  tab.texts(css(".toast"))
    .filter(it => it.contains("starts in"))
    .map(it => Text(it.replace("×", "").trim()))
}

fn heading(tab: BrowserTab) -> Text { tab.texts(css("main > .stats dt"))[0] }

fn close_year(tab: BrowserTab, year: Int) {
  start_closing(tab, year)
  tab.click("Go ahead")
}

fn just_closed() -> BrowserTab {
  tab = open_museum(museum_of(ungranted_house().buildings, money: 500_000))
  close_year(tab, 2027)
  expect notices(tab) == [notice_of(2028)]
  tab
}

fn open_sample(tab: BrowserTab) {
  tab.click("Museum")
  tab.click("Start or open another…")
  tab.click("Open the sample")
}

test "the notice goes when the closing is undone, or the sample is opened" {
  set_time_limit(120s)
  tab = just_closed()
  match each(1, 2, 3) {
    1 => tab.click("Undo")
    2 => tab.press("ctrl+z")
    else => open_sample(tab)
  }

  expect heading(tab) == "Work, 2027–2041" and notices(tab).is_empty()
}

test "the notice outlasts a correction to the survey, and goes after its five seconds" {
  set_time_limit(120s)
  tab = just_closed()
  tab.click("Survey")
  wait(2s)
  retype(tab, "main", "89", "80")
  expect notices(tab) == [notice_of(2028)] and tab.is_visible("See what moved")
  wait(2s)
  expect notices(tab) == [notice_of(2028)]
  wait(1s)
  expect notices(tab).is_empty()
}

test "closing a second year leaves only the second notice" {
  tab = just_closed()
  close_year(tab, 2028)
  expect notices(tab) == [notice_of(2029)]
}
