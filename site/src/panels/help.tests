import test_tabs { css, wait }
import ../helpers { aim, is_holding_ball, open_alley, shirts }

with test_tabs

test "the game waits while the help is open, and Space doesn't roll behind it" {
  tab = open_alley()
  tab.click("How to play")
  tab.press("space")
  tab.click("Got it")
  expect is_holding_ball(tab)

  tab.press("space")
  tab.click("How to play")
  wait(20s)
  tab.press("escape")
  expect shirts(tab) == [0, 0, 0, 0] and not tab.is_visible("Got it")
  wait(2500ms)
  expect tab.count(css(".line")) == 1
}

test "the arrows don't aim behind the help, and do once it's closed" {
  tab = open_alley()
  tab.click("How to play")
  for _ in 0..2 { tab.press("left") }
  expect aim(tab) == ["14 right", "57"]
  for key in ["escape", "left"] { tab.press(key) }
  expect aim(tab) == ["12 right", "57"]
}

test "the help says that a price of 1 stays at 1" {
  tab = open_alley()
  tab.click("How to play")
  expect tab.has_text(css(".help"), "A price of 1 stays at 1, so every basket pays something.")
}
