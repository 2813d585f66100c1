import test_tabs { BrowserTab, css, open_tab, wait }
import ./helpers { aim, is_holding_ball, open_alley, shirts }

with test_tabs

test "the arrows aim, and Space rolls" {
  tab = open_alley()
  for key in ["left", "left", "left", "right", "up"] { tab.press(key) }
  expect aim(tab) == ["10 right", "59"]
  for _ in 0..5 { tab.press("left") }
  for _ in 0..12 { tab.press("down") }
  expect aim(tab) == ["center", "35"]
  tab.press("space")
  wait(2500ms)
  expect shirts(tab)[1] == 10
}

test "the aim stops at the edge of the board" {
  tab = open_alley()
  for _ in 0..30 {
    tab.press("right")
    tab.press("up")
  }

  expect aim(tab) == ["50 right", "100"]
}

test "an arrow key on a slider doesn't also move the other setting" {
  tab = open_alley()
  tab.press_in("Speed", "right")
  expect aim(tab)[0] == "14 right"
}

test "pressing Space again, or holding it down, rolls no more balls" {
  tab = open_alley()
  tab.press("space")
  tab.key_down("space")
  for _ in 0..12 {
    wait(1s)
    tab.key_repeat("space")
  }

  expect is_holding_ball(tab)
  tab.key_up("space")
  tab.press("space")
  expect not is_holding_ball(tab)
}

test "Space still rolls once the sound has been turned off with the mouse" {
  tab = open_tab("/")
  tab.click("Sound")
  tab.press("space")
  expect not is_holding_ball(tab) and tab.attribute("Sound", "aria-pressed") == "false"
}

// The buttons are read from the page, so this covers any that are added.
fn buttons_but_roll(tab: BrowserTab) -> List<Text> {
  tab.screen()
    .split('[')
    .list()[1..]
    .map(rest => "{rest.cut(']').0.cut(',').0}")
    .filter(label => label != "Roll")
}

test "whichever button was last clicked, Space rolls" {
  set_time_limit(120s)
  buttons = buttons_but_roll(open_alley())
  expect buttons.has("New game") and buttons.has("Sound") and buttons.has("Big kids")
  for button in buttons {
    tab = open_alley(browser: button)
    tab.click(button)
    if tab.count(css("dialog[open]")) > 0 { tab.press("escape") }
    tab.press("space")
    expect (button, is_holding_ball(tab)) == (button, false)
    tab.close()
  }
}

test "a button that was reached by the keyboard keeps Space for itself" {
  set_time_limit(120s)
  for button in buttons_but_roll(open_alley()) {
    tab = open_alley(browser: button)
    tab.press_in(button, "space")
    expect (button, is_holding_ball(tab)) == (button, true)
    tab.close()
  }
}
