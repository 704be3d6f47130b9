import test_tabs { BrowserTab, css }
import ../rules/museum { Museum }
import ./helpers { cell_editor, open_building, open_cell, open_hamlet, open_switcher, saved }

test "a sum with three decimals isn't read as a thousand times as much" {
  expect Amount.read(each("110000,000", "110 000,000", "0,500"))?.kroner is none
}

// The sum with `mark` between its thousands.
fn written(kroner: Int, mark: Str) -> Text {
  if kroner < 1_000 { return "{kroner}" }
  "{written(kroner / 1_000, mark)}{mark}{(kroner % 1_000).zero_pad(3)}"
}

const marks: List<Text> = ["", " ", ","]

test "a sum is read only if the same mark is between all of its thousands" (kroner: Kroner) {
  // It's written rightly, but for `slip` in front of its last few digits.
  (digits, mark, slip, last) = ("{kroner}", each(marks), each(marks), each(1..10))
  var text = ""
  for i in 0..digits.size {
    rest = digits.size - i
    if i > 0 and rest == last { text.add(slip) } else if i > 0 and rest % 3 == 0 { text.add(mark) }
    text.push(digits[i])
  }

  is_right = marks.any(it => text == written(kroner, it))
  expect Amount.read(text)?.kroner == if is_right { some(kroner) } else { none }
}

// Every place where kroner are typed.
type Field = budget_sheet | survey_sheet | every_year | grant | scaffold | part | new_museum

// Goes to the field, and returns it as a target.
fn open(tab: BrowserTab, field: Field) -> Text {
  match field {
    :budget_sheet | :survey_sheet => {
      open_cell(tab, if field == :budget_sheet { :money } else { :cost })
      cell_editor
    }
    :every_year => {
      tab.click("Budget")
      "Kroner a year"
    }
    :grant => {
      tab.click("Grants")
      tab.click("Edit Fund 90")
      "Amount, kr"
    }
    :scaffold | :part => {
      if tab.count(css("dialog")) == 0 { open_building(tab, "House 3") }
      tab.click("Edit")
      if field == :scaffold { "Scaffold cost, kr" } else { "Cost, kr" }
    }
    :new_museum => {
      open_switcher(tab)
      tab.type("Name", "Bygdetunet")
      tab.type("Carpenter weeks each year", "20")
      "Kroner each year"
    }
  }
}

table sum_in(museum: Museum, field: Field) -> Int {
  _ | :budget_sheet              => museum.budgets[0].money
  _ | :survey_sheet              => museum.buildings[0].parts[0].cost
  _ | :every_year or :new_museum => museum.budgets[14].money
  _ | :grant                     => museum.grants[0].amount
  _ | :scaffold                  => museum.buildings[2].scaffold_cost
  _ | :part                      => museum.buildings[2].parts[0].cost
}

test "every field for kroner reads the same text as the same sum" with test_tabs {
  set_time_limit(240s)
  field = each(Field.all)
  tab = open_hamlet()
  for (text, sum) in [
    ("1 900 000", 1_900_000),
    ("1,800,000", 1_800_000),
    ("1700000", 1_700_000),
    (" 350\u{a0}000 ", 350_000),
    ("30\u{202f}000", 30_000),
  ] {
    target = open(tab, field)
    tab.type(target, text)
    tab.press("enter")
    expect sum_in(saved(tab), field) == sum
  }
}

test "every field for kroner refuses the same text, and changes nothing" with test_tabs {
  set_time_limit(240s)
  field = each(Field.all)
  tab = open_hamlet()
  (before, target) = (saved(tab), open(tab, field))
  for text in ["1200,50", "1 90 000", "-5", "1 000 000 001"] {
    tab.type(target, text)
    tab.press("enter")
    expect tab.has_text(css("body"), "whole kroner, from 0 to 1,000,000,000")
    expect saved(tab) == before
  }
}
