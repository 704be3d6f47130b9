// Where the forms' messages go.
import test_tabs { BrowserTab, css }
import ./helpers { open_building, open_hamlet, open_switcher }

// The forms that have fields side by side.
type Form = every_year | grant | building | new_museum

fn open(tab: BrowserTab, form: Form) {
  match form {
    :every_year => tab.click("Budget")
    :grant => {
      tab.click("Grants")
      tab.click("Edit Fund 90")
    }
    :building => {
      open_building(tab, "House 3")
      tab.click("Edit")
    }
    :new_museum => {
      open_switcher(tab)
      tab.type("Name", "Bygdetunet")
    }
  }
}

test "each message sits under its own field, and pushes no field aside" with test_tabs {
  set_time_limit(120s)
  tab = open_hamlet()
  open(tab, each(Form.all))
  numbers = css("form [inputmode=numeric]")
  before = tab.bounding_boxes(numbers)
  for label in tab.texts(css("form label:has([inputmode=numeric])")) { tab.type(label, "many") }
  tab.press("enter")

  (fields, messages) = (tab.bounding_boxes(numbers), tab.bounding_boxes(css(".field-error")))
  expect fields.size >= 2 and messages.size == fields.size
  for i, field in fields {
    expect field.x == before[i].x and field.width == before[i].width
    expect messages[i].x == field.x and messages[i].width <= field.width
    expect 0.0 <= messages[i].y - (field.y + field.height) < 20.0
  }
}
