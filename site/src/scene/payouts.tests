import test_tabs { css, wait }
import ../helpers { open_alley, roll_at }

with test_tabs

test "a hit shows its winnings, and one dot for each sticker that moves" {
  tab = open_alley()
  roll_at(tab, 0, 34)
  wait(2300ms)
  expect tab.texts(css(".seat-1 .winnings")) == ["+10"]
  expect tab.texts(css(".gain")) == ["+2", "+2", "+1"]
  expect tab.count(css(".moving.of-apple")) == 5
  wait(1500ms)
  expect tab.count(css(".winnings, .gain, .moving")) == 0
}

test "a miss moves no stickers" {
  tab = open_alley()
  roll_at(tab, -50, 100)
  wait(2300ms)
  expect tab.texts(css(".winnings")) == ["miss"] and tab.count(css(".gain, .moving")) == 0
}
