import test_tabs { css }
import ../rules/fixtures { rival_pins }
import ./opening { open_museum, total }

with test_tabs

test "pinning a grant's work doesn't throw out another pin unasked" {
  tab = open_museum(rival_pins())
  tab.click("Grants")
  tab.click("Pin this work")
  expect total(tab) == "kr 440,000"
  expect tab.has_text(css("dialog.confirm"), "House 2: Logs in 2029")
}
