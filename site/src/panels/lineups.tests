import test_tabs
import ../helpers { is_holding_ball, names, open_alley }

with test_tabs

test "rivals can be changed freely before the first roll" {
  tab = open_alley()
  tab.press_in("Big kids", "space")
  expect names(tab) == ["Kofi", "You", "Zara", "Ines"]
  expect tab.attribute("Big kids", "aria-pressed") == "true" and is_holding_ball(tab)
  tab.press("space")
  expect not is_holding_ball(tab)
}
