// What the sheets save, and what they say of the rest.
import test_tabs { BrowserTab, css, open_blank_tab, open_tab, wait }
import ../rules/fixtures { hamlet, museum_of, ungranted_house }
import ../rules/museum { Budget, Museum, Part }
import ./helpers {
  SheetColumn, cell, cell_editor, open_hamlet, open_museum, rows, saved, start_typing, store,
}

// The hamlet, with other figures all along the first row of each sheet.
fn revised() -> Museum {
  var museum = hamlet()
  roof = museum.buildings[0].parts[0]
  museum.resurvey(Part { ..roof, name: "Turf", condition: 97, decay: 2, cost: 90_000, weeks: 3 })
  museum.budgets[0] = Budget { money: 300_000, weeks: 30 }
  museum
}

fn with_seven_in(column: SheetColumn, take museum: Museum) -> Museum {
  var roof = copy museum.buildings[0].parts[0]
  match column {
    :name => roof.name = "7"
    :condition => roof.condition = 7
    :decay => roof.decay = 7
    :cost => roof.cost = 7
    :part_weeks => roof.weeks = 7
    :money => museum.budgets[0].money = 7
    :year_weeks => museum.budgets[0].weeks = 7
  }

  museum.resurvey(roof)
  museum
}

test "a cell saves its own figure and no other, whatever changed while it was open" with test_tabs {
  set_time_limit(240s)
  column = each(SheetColumn.all)
  tab = open_hamlet()
  start_typing(tab, column, "7")
  store(tab, revised())
  tab.press("enter")
  expect saved(tab) == with_seven_in(column, revised())
}

test "a pasted block saves every figure in it" with test_tabs {
  set_time_limit(120s)
  tab = open_hamlet()
  tab.click("Survey")
  tab.click(cell(:name))
  tab.paste(css("[role=grid]"), "Turf\t70\t4\t110 000\t5\r\nSills\t73\t2\t210 000\t7\r\n")
  expect rows(tab)[..2] == [
    "House 1 | Turf | 70 | 4 | 110,000 | 5 | kr 110,000",
    "House 1 | Sills | 73 | 2 | 210,000 | 7 | kr 210,000",
  ]

  tab.click("Budget")
  tab.click(cell(:money))
  tab.paste(css("[role=grid]"), "1 000\t3\r\n2 000\t4\r\n")
  expect rows(tab)[..2] == ["2027 | 1,000 | 3 | 0 | 0", "2028 | 2,000 | 4 | 0 | 0"]
}

fn refusals(tab: BrowserTab) -> List<Text> {
  tab.texts(css(".toast[data-kind=error]")).map(text => Text(text.replace("×", "").trim()))
}

test "a refused sum is reported in the tab that's opened next" with test_tabs {
  set_time_limit(120s)
  tab = open_tab("/")
  start_typing(tab, :money, "1.200.000")
  tab.click("Year by year")
  expect tab.is_visible("Work in 2027") and tab.is_disabled("Undo")
  expect refusals(tab)
    == ["2027's money wasn't saved. This must be whole kroner, from 0 to 1,000,000,000."]
  tab.click("Budget")
  expect rows(tab)[0].starts_with("2027 | 1,850,000 | ") and refusals(tab).size == 1
}

test "a refused condition is reported with its building and part, unless Escape dropped it"
    with test_tabs {
  set_time_limit(120s)
  tab = open_museum(ungranted_house())
  start_typing(tab, :condition, "135")
  tab.press("escape")
  tab.click("Timeline")
  expect refusals(tab).is_empty()

  start_typing(tab, :condition, "135")
  tab.click("Timeline")
  expect refusals(tab)
    == ["The condition for House 1: Roof wasn't saved. Enter a condition from 0 to 100."]
  expect tab.is_disabled("Undo")
}

test "Escape is silent after Enter was refused too, and after an edit that was reported"
    with test_tabs {
  set_time_limit(120s)
  tab = open_hamlet()
  start_typing(tab, :condition, "135")
  tab.click(cell(:decay, row: 3))
  tab.press("x")
  if each(true, false) { tab.press("enter") }
  tab.press("escape")
  tab.click("Timeline")
  expect refusals(tab)
    == ["The condition for House 1: Roof wasn't saved. Enter a condition from 0 to 100."]
}

test "a figure that's put right before the click is saved, with no such message" with test_tabs {
  set_time_limit(120s)
  tab = open_museum(ungranted_house())
  start_typing(tab, :cost, "1.200.000", row: 2)
  tab.press("enter")
  tab.type(cell_editor, "1200000")
  tab.click("Timeline")
  expect refusals(tab).is_empty()
  expect saved(tab).part(12)?.cost == 1_200_000
}

// Every way to go on from a cell, but Escape.
type Exit =
  | enter
  | heading
  | other_cell
  | other_edit
  | search
  | sort
  | tab_click
  | tab_tap
  | tab_keys

fn leave(tab: BrowserTab, exit: Exit) {
  match exit {
    :enter => tab.press("enter")
    :heading => tab.click(css("h1"))
    :other_cell => tab.click(cell(:decay, row: 3))
    :other_edit => tab.double_click(cell(:decay, row: 3))
    :search => tab.type("Search", "House 4")
    :sort => tab.click("Price today")
    :tab_click => tab.click("Timeline")
    :tab_tap => tab.tap("Timeline")
    :tab_keys => tab.press_in("Survey", "left")
  }

  wait(1s)
}

// Whether a message with this text is inside a window of that height.
fn is_in_sight(tab: BrowserTab, text: Str, height: F64) -> Bool {
  messages = css(".toast, .grid-news")
  for i, box in tab.bounding_boxes(messages) {
    if tab.texts(messages)[i].contains(text) and box.y >= 0.0 and box.y + box.height <= height {
      return true
    }
  }

  false
}

test "however a cell is left, its figure is saved or the reason why not is in sight"
    with test_tabs {
  set_time_limit(240s)
  exit = each(Exit.all)
  tab = open_blank_tab()
  tab.add_touch_screen()
  store(tab, hamlet())
  tab.visit("/")

  // The foot of the sheet is below the window.
  tab.resize(1280, 620)
  if each(true, false) {
    start_typing(tab, :condition, "7")
    leave(tab, exit)
    expect saved(tab) == with_seven_in(:condition, hamlet()) and refusals(tab).is_empty()
  } else {
    start_typing(tab, :condition, "135")
    leave(tab, exit)
    expect saved(tab) == hamlet() and tab.is_disabled("Undo")
    expect is_in_sight(tab, "Enter a condition from 0 to 100.", 620.0)
  }
}

test "in every column, another tab reports just what wasn't saved" with test_tabs {
  set_time_limit(480s)
  column = each(SheetColumn.all)
  tab = open_hamlet()
  for text in ["", "1.5", " 7 ", "1,000", "10001"] {
    before = saved(tab)
    start_typing(tab, column, text)
    tab.click("Timeline")
    expect refusals(tab).size == if saved(tab) == before { 1 } else { 0 }
    wait(20s)
  }
}

// Types in the first row and goes to another tab, where this has to be the only message.
fn expect_refusal(tab: BrowserTab, column: SheetColumn, text: Str, message: Str) {
  before = saved(tab)
  start_typing(tab, column, text)
  tab.click("Timeline")
  expect refusals(tab) == [message]
  expect saved(tab) == before and tab.is_disabled("Undo")
  wait(20s)
}

fn open_house() -> BrowserTab {
  open_museum(museum_of(ungranted_house().buildings, money: 500_000))
}

test "a figure that isn't a whole number is asked for as one" with test_tabs {
  set_time_limit(120s)
  tab = open_house()
  why = "wasn't saved. Enter a whole number."
  for text in ["2.5", "2,5", "many"] {
    expect_refusal(tab, :decay, text, "The decay for House 1: Roof {why}")
  }

  expect_refusal(tab, :condition, "35.5", "The condition for House 1: Roof {why}")
  expect_refusal(tab, :part_weeks, "4 weeks", "The number of weeks for House 1: Roof {why}")
  expect_refusal(tab, :year_weeks, "52,5", "2027's number of weeks {why}")
}

test "an emptied cell is said to be blank" with test_tabs {
  set_time_limit(120s)
  tab = open_house()
  why = "wasn't saved. This can't be blank."
  expect_refusal(tab, :money, "", "2027's money {why}")
  for text in ["", " "] {
    expect_refusal(tab, :name, text, "The name for House 1: Roof {why}")
  }
}

test "a number that's out of range, and kroner that can't be read, are told their range"
    with test_tabs {
  set_time_limit(120s)
  tab = open_house()
  expect_refusal(
    tab,
    :decay,
    "101",
    "The decay for House 1: Roof wasn't saved. Enter 0 to 100 points a year.",
  )
  expect_refusal(
    tab,
    :year_weeks,
    "10001",
    "2027's number of weeks wasn't saved. Enter 0 to 10,000 whole weeks.",
  )
  expect_refusal(
    tab,
    :cost,
    "2,5",
    "The cost for House 1: Roof wasn't saved. This must be whole kroner, from 0 to 1,000,000,000.",
  )
}

// Every way in which a cell's text can be wrong. A vast number is too long for an Int.
table Slip     | texts: List<Text> {
  blank        | ["", " ", "\u{a0}"]
  not_whole    | ["0.5", "12,50", "ten", "1e3", "-", "--1", "99999999999999999999.5"]
  out_of_range | ["-1", " 1000000001 "]
  vast         | ["99999999999999999999", " -99999999999999999999 ", "+9223372036854775808"]
}

// It's none if the column takes such text.
table right_reason(column: SheetColumn, slip: Slip) -> Str? {
  _                          | :blank     => "This can't be blank."
  :name                      | _          => none
  :cost or :money            | _          => "This must be whole kroner, from 0 to 1,000,000,000."
  _                          | :not_whole => "Enter a whole number."
  :condition                 | _          => "Enter a condition from 0 to 100."
  :decay                     | _          => "Enter 0 to 100 points a year."
  :part_weeks or :year_weeks | _          => "Enter 0 to 10,000 whole weeks."
}

test "every slip in every column is reported in whole sentences that fit it" with test_tabs {
  set_time_limit(480s)
  column = each(SheetColumn.all)
  tab = open_house()
  for slip in Slip.all {
    why = right_reason(column, slip) else continue
    for text in slip.texts {
      expect_refusal(tab, column, text, "{column.figure} wasn't saved. {why}")
    }
  }
}
