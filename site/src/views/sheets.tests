// What the sheets save.
import json
import test_tabs { css }
import ../rules/document { Document }
import ../rules/fixtures { hamlet }
import ../rules/museum { Budget, Museum, Part }
import ./opening { open_hamlet, rows }

// Every column that can be typed in.
table Column | section: Str | place: Int {
  name       | "Survey"     | 2
  condition  | "Survey"     | 3
  decay      | "Survey"     | 4
  cost       | "Survey"     | 5
  part_weeks | "Survey"     | 6
  money      | "Budget"     | 2
  year_weeks | "Budget"     | 3
}

// The hamlet, with other figures all along the first row of each sheet.
fn revised() -> Museum {
  var museum = hamlet()
  roof = museum.buildings[0].parts[0]
  museum.resurvey(Part { ..roof, name: "Turf", condition: 97, decay: 2, cost: 90_000, weeks: 3 })
  museum.budgets[0] = Budget { money: 300_000, weeks: 30 }
  museum
}

fn with_seven_in(column: Column, take museum: Museum) -> Museum {
  var roof = copy museum.buildings[0].parts[0]
  match column {
    :name => roof.name = "7"
    :condition => roof.condition = 7
    :decay => roof.decay = 7
    :cost => roof.cost = 7
    :part_weeks => roof.weeks = 7
    :money => museum.budgets[0].money = 7
    :year_weeks => museum.budgets[0].weeks = 7
  }

  museum.resurvey(roof)
  museum
}

test "a cell saves its own figure and no other, whatever changed while it was open" with test_tabs {
  set_time_limit(240s)
  column = each(Column.all)
  tab = open_hamlet()
  tab.click(column.section)
  tab.double_click(css("[aria-rowindex='2'] > :nth-child({column.place})"))
  tab.type(css("td input"), "7")

  // The page hears this as another tab's change.
  tab.store(:local, "museum", json.encode(Document { museum: revised() }))
  tab.press("enter")
  expect document.parse(tab.stored(:local, "museum") else "")?.museum
    == with_seven_in(column, revised())
}

test "a pasted block saves every figure in it" with test_tabs {
  set_time_limit(120s)
  tab = open_hamlet()
  tab.click("Survey")
  tab.click(css("[aria-rowindex='2'] > :nth-child(2)"))
  tab.paste(css("[role=grid]"), "Turf\t70\t4\t110 000\t5\r\nSills\t73\t2\t210 000\t7\r\n")
  expect rows(tab)[..2] == [
    "House 1 | Turf | 70 | 4 | 110,000 | 5 | kr 110,000",
    "House 1 | Sills | 73 | 2 | 210,000 | 7 | kr 210,000",
  ]

  tab.click("Budget")
  tab.click(css("[aria-rowindex='2'] > :nth-child(2)"))
  tab.paste(css("[role=grid]"), "1 000\t3\r\n2 000\t4\r\n")
  expect rows(tab)[..2] == ["2027 | 1,000 | 3 | 0 | 0", "2028 | 2,000 | 4 | 0 | 0"]
}
