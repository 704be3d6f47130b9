import json
import test_tabs { BrowserTab, css, open_blank_tab }
import ../rules/document { Document }
import ../rules/fixtures { hamlet }
import ../rules/museum { Museum }

pub fn open_museum(museum: Museum) -> BrowserTab {
  tab = open_blank_tab()
  tab.store(:local, "museum", json.encode(Document { museum }))
  tab.visit("/")
  tab
}

pub fn open_hamlet() -> BrowserTab { open_museum(hamlet()) }

// The rows of the table in `within`, each with its cells joined by bars.
pub fn rows(tab: BrowserTab, within: Str = "main") -> List<Text> {
  width = tab.count(css("{within} thead th"))
  cells = tab.texts(css("{within} tbody :is(td, th):not([colspan])"))
  List.filled_by(cells.size / width, row => cells[row * width..(row + 1) * width].join(" | "))
}

pub fn start_closing(tab: BrowserTab, year: Int = 2027) {
  tab.click("Museum")
  tab.click("Mark {year}'s work as done")
}

// Adds a repair in the form that closes a year.
pub fn add_repair(tab: BrowserTab, name: Str) {
  tab.type("Add a repair", name)
  tab.click(css("[role=option]", text: name))
}

pub fn open_building(tab: BrowserTab, name: Str) {
  tab.click(css(".hillside [aria-label='{name}']"))
}

// The repairs in the open building's forecast.
pub fn repairs(tab: BrowserTab, part: Str) -> List<Int> {
  years = List.filled_by(16, i => 2027 + i)
  years.filter(year => tab.count(css("dialog .repaired[aria-label^='{part} in {year}']")) > 0)
}

// Types into the one cell of a sheet that shows `shown`.
pub fn retype(tab: BrowserTab, within: Str, shown: Str, typed: Str) {
  tab.double_click(css("{within} td", text: shown))
  tab.type(css("td input"), typed)
  tab.press("enter")
}

pub fn total(tab: BrowserTab) -> Text { tab.texts(css("main > .stats dd"))[0] }
