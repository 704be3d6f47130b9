// The steps and readings that the page's tests share.
import json
import test_tabs { BrowserTab, css, open_blank_tab }
import ../rules/document { Document }
import ../rules/fixtures { hamlet }
import ../rules/museum { Museum }

// What the browser keeps

// A page that's open hears this as another tab's change.
pub fn store(tab: BrowserTab, museum: Museum) {
  tab.store(:local, "museum", json.encode(Document { museum }))
}

pub fn saved(tab: BrowserTab) -> Museum {
  (document.parse(tab.stored(:local, "museum") else "") else panic("no museum is saved")).museum
}

pub fn open_museum(museum: Museum) -> BrowserTab {
  tab = open_blank_tab()
  store(tab, museum)
  tab.visit("/")
  tab
}

pub fn open_hamlet() -> BrowserTab { open_museum(hamlet()) }

// The plan

pub fn total(tab: BrowserTab) -> Text { tab.texts(css("main > .stats dd"))[0] }

// The rows of the table in `within`, each with its cells joined by bars.
pub fn rows(tab: BrowserTab, within: Str = "main") -> List<Text> {
  width = tab.count(css("{within} thead th"))
  cells = tab.texts(css("{within} tbody :is(td, th):not([colspan])"))
  List.filled_by(cells.size / width, row => cells[row * width..(row + 1) * width].join(" | "))
}

pub fn open_building(tab: BrowserTab, name: Str) {
  tab.click(css(".hillside [aria-label='{name}']"))
}

// The repairs in the open building's forecast.
pub fn repairs(tab: BrowserTab, part: Str) -> List<Int> {
  years = List.filled_by(16, i => 2027 + i)
  years.filter(year => tab.count(css("dialog .repaired[aria-label^='{part} in {year}']")) > 0)
}

// The Museum menu

pub fn choose(tab: BrowserTab, command: Str) {
  tab.click("Museum")
  tab.click(command)
}

pub fn open_switcher(tab: BrowserTab) { choose(tab, "Start or open another…") }

pub fn open_sample(tab: BrowserTab) {
  open_switcher(tab)
  tab.click("Open the sample")
}

pub fn open_file(tab: BrowserTab, bytes: [u8]) {
  open_switcher(tab)
  tab.add_file("museum.json", "application/json", bytes)
  tab.type(css("input[type=file]"), "museum.json")
}

pub fn start_new_museum(tab: BrowserTab, first_year: Int, money: Int, weeks: Int) {
  open_switcher(tab)
  tab.type("Name", "Bygdetunet")
  tab.type("First year", "{first_year}")
  tab.type("Kroner each year", "{money}")
  tab.type("Carpenter weeks each year", "{weeks}")
  tab.click("Start with no buildings")
}

// The form that closes a year

// Its labels, for the house that most of the fixtures have.
pub const roof_tick = "House 1: Roof was done"
pub const roof_cost = "House 1: Roof, real cost"
pub const scaffold_cost = "House 1: Scaffold, real cost"
pub const payment = "House 1: Fund 90, real payment"
pub const carry = "Carry the difference to 2028"

pub fn start_closing(tab: BrowserTab, year: Int = 2027) {
  choose(tab, "Mark {year}'s work as done")
}

// Closes the year as it was planned.
pub fn close_year(tab: BrowserTab, year: Int = 2027) {
  start_closing(tab, year)
  tab.click("Go ahead")
}

pub fn add_repair(tab: BrowserTab, name: Str) {
  tab.type("Add a repair", name)
  tab.click(css("[role=option]", text: name))
}

pub fn warnings(tab: BrowserTab) -> List<Text> { tab.texts(css(".result li")) }

// The sheets

// Every column that can be typed in, and what a message calls the figure in its first row.
pub table SheetColumn | section: Str | place: Int | figure: Str {
  name                | "Survey"     | 2          | "The name for House 1: Roof"
  condition           | "Survey"     | 3          | "The condition for House 1: Roof"
  decay               | "Survey"     | 4          | "The decay for House 1: Roof"
  cost                | "Survey"     | 5          | "The cost for House 1: Roof"
  part_weeks          | "Survey"     | 6          | "The number of weeks for House 1: Roof"
  money               | "Budget"     | 2          | "2027's money"
  year_weeks          | "Budget"     | 3          | "2027's number of weeks"
}

// Rows count from the sheet's first, which is 1.
pub fn cell(column: SheetColumn, row: Int = 1) -> Text {
  css("[aria-rowindex='{row + 1}'] > :nth-child({column.place})")
}

// The field of the cell that's open.
pub const cell_editor = css("td input")

pub fn open_cell(tab: BrowserTab, column: SheetColumn, row: Int = 1) {
  tab.click(column.section)
  tab.double_click(cell(column, row: row))
}

// Leaves the cell open, so nothing is saved until the test presses Enter or goes elsewhere.
pub fn start_typing(tab: BrowserTab, column: SheetColumn, text: Str, row: Int = 1) {
  open_cell(tab, column, row: row)
  tab.type(cell_editor, text)
}
