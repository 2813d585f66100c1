import test_tabs { BrowserTab, css, wait }
import ../helpers { open_alley, roll_at }

with test_tabs

fn band(tab: BrowserTab, name: Str) -> Text? { tab.attribute(css(".chart .of-{name}"), "points") }

test "each band is as thick as its basket's price, and the last ends at 200" {
  tab = open_alley()
  expect band(tab, "moon") == "0,30 360,30 360,54 0,54"
  roll_at(tab, 0, 34)
  wait(2500ms)
  expect band(tab, "crown") == "0,0 360,0 360,32 0,30"
  expect band(tab, "moon") == "0,30 360,32 360,58 0,54"
  expect band(tab, "apple") == "0,190 360,195 360,200 0,200"
  expect tab.texts(css(".axis small")) == ["Opening", "After 1 ball"]
}

test "the key names every band in order, beside a sticker of the band's color" {
  tab = open_alley()
  expect tab.texts(css(".key li")).join(" ")
    == "Crown Moon Rocket Star Anchor Bell Clover Heart Fish Sun Apple"
  for i, label in tab.texts(css(".key li")) {
    color = "of-{label.lower_ascii()}"
    expect tab.is_visible(css(".key li:nth-child({i + 1}) .sticker.{color}"))
    expect tab.count(css(".chart polygon:nth-child({i + 1}).{color}")) == 1
  }
}
