// A click that saves a sheet's figure still reaches what it was aimed at.
import json
import test_tabs { BrowserTab, css, open_blank_tab, open_tab }
import ../rules/document { Document }
import ../rules/fixtures { hamlet, house, logs, museum_of, pinned }
import ../rules/museum { Kroner, Museum }
import ./helpers { cell, cell_editor, open_museum, saved, start_typing, total }

with test_tabs

const sample_line = "This is a sample to try. Start your own from the Museum menu."
const open_section = css("[role=tab][aria-selected=true]")

fn pinned_logs(money: Kroner = 500_000) -> Museum {
  museum_of([house(1, [pinned(logs(12, 90), 2029)])], money: money)
}

test "one click saves a figure and opens its tab, though the sample's line goes" {
  set_time_limit(120s)
  tab = open_tab("/")
  start_typing(tab, :money, "1900000")
  expect tab.is_visible(sample_line)
  tab.click("Timeline")
  expect tab.texts(open_section) == ["Timeline"] and not tab.is_visible(sample_line)
  expect saved(tab).budgets[0].money == 1_900_000
  tab.click("Undo")
  expect saved(tab).budgets[0].money == 1_850_000 and tab.is_disabled("Undo")
}

test "one click saves a figure and opens its tab, though a warning comes or goes" {
  set_time_limit(120s)
  tab = open_museum(pinned_logs())
  tab.resize(each(1280, 390), 800)
  start_typing(tab, :money, "100000", row: 3)
  tab.click("Timeline")
  expect tab.texts(open_section) == ["Timeline"]
  expect tab.texts(css(".alert"))
    == ["House 1: Logs can't be done in 2029 as pinned, because the year doesn't have the money."]

  start_typing(tab, :money, "210000", row: 3)
  tab.click("Grants")
  expect tab.texts(open_section) == ["Grants"] and tab.count(css(".alert")) == 0
  expect total(tab) == "kr 210,000"
}

// Every way in which a saved figure moves what's under the pointer, or covers it. Each has a window
// in which that happens, and a cost for the survey's first part that brings it about.
table Upset            | width: Int | height: Int | cost: Kroner {
  sample_line_goes     | 1280       | 800         | 1
  unreadable_line_goes | 1280       | 800         | 1
  warning_comes        | 390        | 900         | 1_000_000_000
  warning_goes         | 1280       | 800         | 1
  totals_wrap          | 960        | 800         | 1_000_000_000
  toast_covers         | 390        | 400         | 1
}

fn stored_before(upset: Upset) -> Text? {
  museum = match upset {
    :sample_line_goes => return none
    :unreadable_line_goes => return "not a museum"
    :warning_comes => pinned_logs()
    :warning_goes => pinned_logs(money: 100_000)
    :totals_wrap | :toast_covers => hamlet()
  }

  json.encode(Document { museum })
}

// The cost is typed, and its cell is still open.
fn about_to(upset: Upset) -> BrowserTab {
  tab = open_blank_tab()
  tab.add_touch_screen()
  tab.resize(upset.width, upset.height)
  tab.store(:local, "museum", stored_before(upset))
  tab.visit("/")
  start_typing(tab, :cost, "{upset.cost}")
  tab.scroll_by(cell_editor, 0.0, -2000.0)
  tab
}

fn first_cost(tab: BrowserTab) -> Kroner { saved(tab).buildings[0].parts[0].cost }

fn click_or_tap(tab: BrowserTab, target: Str) {
  if each(true, false) { tab.click(target) } else { tab.tap(target) }
}

test "whatever a figure does to the page, the click or tap that saves it opens its tab" {
  set_time_limit(240s)
  upset = each(Upset.all)
  tab = about_to(upset)
  click_or_tap(tab, "Timeline")
  expect tab.texts(open_section) == ["Timeline"] and first_cost(tab) == upset.cost
}

// Controls above the sample's line, below it, and in the sheet itself.
table Control   | selector: Str               | opens: Str {
  menu          | "[aria-haspopup=menu]"      | "[role=menu]"
  add_building  | ".panel button.primary"     | "dialog"
  building_link | "[aria-rowindex='3'] .link" | "dialog"
}

test "a menu, a button or a link works at the click or tap that saves a figure" {
  set_time_limit(240s)
  control = each(Control.all)
  tab = about_to(:sample_line_goes)
  click_or_tap(tab, css(control.selector))
  expect tab.is_visible(css(control.opens)) and first_cost(tab) == 1
}

test "the figure is saved before the click acts, so a click on Undo takes back that figure" {
  set_time_limit(120s)
  tab = about_to(:warning_goes)
  tab.press("enter")
  start_typing(tab, :cost, "200000")
  click_or_tap(tab, "Undo")
  expect first_cost(tab) == 1
  tab.click("Redo")
  expect first_cost(tab) == 200_000
}

test "the click that saves a figure chooses its own cell, so the next figure goes there" {
  set_time_limit(120s)
  tab = open_tab("/")
  start_typing(tab, :money, "1900000")
  tab.hover(cell(:money, row: 2))
  (box, page) = (tab.bounding_box(cell(:money, row: 2)), tab.bounding_box(css("html")))

  // A hand is never quite still.
  tab.pointer_down()
  tab.point_at(css("html"), box.x + box.width / 2.0 + 1.0, box.y - page.y + box.height / 2.0)
  tab.pointer_up()
  tab.press("7")
  tab.press("enter")
  expect saved(tab).budgets[..3].map(it => it.money) == [1_900_000, 7, 1_850_000]
}

test "after Enter, a double click opens its own row, though the sample's line has gone" {
  set_time_limit(120s)
  tab = open_tab("/")
  start_typing(tab, :money, "1900000")
  tab.press("enter")
  tab.double_click(cell(:money, row: 2))
  tab.type(cell_editor, "7")
  tab.press("enter")
  expect saved(tab).budgets[..3].map(it => it.money) == [1_900_000, 7, 1_850_000]
}

type NoClick = dragged_off | right_button | key_pressed

test "a press that ends in no click still saves the figure" {
  set_time_limit(120s)
  tab = about_to(:warning_goes)
  tab.hover("Timeline")
  match each(NoClick.all) {
    :dragged_off => {
      tab.pointer_down()
      tab.point_at(css("html"), 1.0, 1.0)
      tab.pointer_up()
    }
    :right_button => tab.right_click("Timeline")
    :key_pressed => {
      tab.pointer_down()
      tab.press("a")
    }
  }

  expect first_cost(tab) == 1 and tab.texts(open_section) == ["Survey"]
}
