import test_tabs { BrowserTab, css }
import ./helpers { open_hamlet }

with test_tabs

test "each year shows its work, its weeks and its open buildings" {
  tab = open_hamlet()
  expect tab.texts(css(".year .work")).join(" ") == "230k 176k 0 264k 0 32k 0 0 0 0 32k 0 0 0 0"
  expect tab.texts(css(".year .weeks"))[..6] == ["7/12", "5/12", "0/12", "7/12", "0/12", "2/12"]
  expect tab.texts(css(".year .open")).join(" ") == "3 3 4 3 4 4 4 4 4 3 3 3 3 3 3"
}

// The heights of a year's budget, grants, tarring, turf, timber and scaffolding, in percent.
fn heights(tab: BrowserTab, year: Int) -> List<Text> {
  pieces =
    [".budget", ".grant"] + ["tar", "turf", "timber", "scaffold"].map(it => "[data-spent-on={it}]")
  pieces.map(piece => {
    style = tab.attribute(css("[aria-label='Show {year}'] {piece}"), "style") else ""
    style.replace("height:", "").replace("%;", "").trim()
  })
}

test "the bars are drawn to scale, where 2030's budget and grant make 400,000" {
  tab = open_hamlet()
  expect heights(tab, 2027) == ["62.5", "0", "5.5", "47", "0", "5"]
  expect heights(tab, 2030) == ["62.5", "37.5", "0", "0", "63.5", "2.5"]
}

test "a year that's clicked is shown on the hillside" {
  tab = open_hamlet()
  tab.click("Show 2030")
  expect tab.texts(css(".caption strong")) == ["2030"]
}
