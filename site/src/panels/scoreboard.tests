import test_tabs { css, wait }
import ../helpers { open_alley, roll_at }

with test_tabs

test "the scoreboard puts the leader first, and shows each ball in its basket's color" {
  tab = open_alley()
  roll_at(tab, 0, 34)
  wait(2500ms)
  expect tab.texts(css(".who")) == ["You", "Mina", "Theo", "Juno"]
  expect tab.texts(css(".hand")) == ["fair aim", "fair aim", "shaky aim", "wild aim"]
  expect tab.texts(css(".total")) == ["10", "0", "0", "0"]
  expect tab.texts(css(".scoreboard .seat-1 .rolled.of-apple")) == ["10"]
}
