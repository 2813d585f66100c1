import test_tabs { open_tab, wait }
import ./helpers { aim, is_holding_ball, open_alley, shirts }

with test_tabs

test "the arrows aim, and Space rolls" {
  tab = open_alley()
  for key in ["left", "left", "left", "right", "up"] { tab.press(key) }
  expect aim(tab) == ["10 right", "59"]
  for _ in 0..5 { tab.press("left") }
  for _ in 0..12 { tab.press("down") }
  expect aim(tab) == ["center", "35"]
  tab.press("space")
  wait(2500ms)
  expect shirts(tab)[1] == 10
}

test "the aim stops at the edge of the board" {
  tab = open_alley()
  for _ in 0..30 {
    tab.press("right")
    tab.press("up")
  }

  expect aim(tab) == ["50 right", "100"]
}

test "an arrow key on a slider doesn't also move the other setting" {
  tab = open_alley()
  tab.press_in("Speed", "right")
  expect aim(tab)[0] == "14 right"
}

test "pressing Space again, or holding it down, rolls no more balls" {
  tab = open_alley()
  tab.press("space")
  tab.key_down("space")
  for _ in 0..12 {
    wait(1s)
    tab.key_repeat("space")
  }

  expect is_holding_ball(tab)
  tab.key_up("space")
  tab.press("space")
  expect not is_holding_ball(tab)
}

test "Space still rolls once the sound has been turned off with the mouse" {
  tab = open_tab("/")
  tab.click("Sound")
  tab.press("space")
  expect not is_holding_ball(tab) and tab.attribute("Sound", "aria-pressed") == "false"
}
