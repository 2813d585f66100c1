import test_tabs { css, wait }
import ./helpers { open_alley, roll_at, shirts, tags }

with test_tabs

const opening_prices = [30, 24, 24, 20, 18, 18, 15, 15, 13, 13, 10]

test "the alley opens with eleven prices, and marks the three that are next to rise" {
  tab = open_alley()
  expect tags(tab) == opening_prices
  expect tab.texts(css(".tag:has(.rising) text")) == ["30", "24", "24"]
}

test "the rivals wait for the player's first roll" {
  tab = open_alley()
  wait(20s)
  expect tab.texts(css(".kid .name")) == ["Mina", "You", "Theo", "Juno"]
  expect shirts(tab) == [0, 0, 0, 0] and tab.count(css(".kid .ready")) == 4
}

test "a hit pays the price on the tag, and moves half of it to the marked baskets" {
  tab = open_alley()
  roll_at(tab, 0, 34)
  wait(1500ms)
  expect shirts(tab) == [0, 0, 0, 0] and tags(tab) == opening_prices
  wait(1s)
  expect shirts(tab) == [0, 10, 0, 0] and tab.count(css(".seat-1 .cheering")) == 1
  expect tags(tab) == [32, 26, 25, 20, 18, 18, 15, 15, 13, 13, 5]
}

test "a miss pays nothing and moves no price" {
  tab = open_alley()
  roll_at(tab, -50, 100)
  wait(2500ms)
  expect shirts(tab) == [0, 0, 0, 0] and tags(tab) == opening_prices
}

test "a game stands still in a hidden tab" {
  tab = open_alley()
  roll_at(tab, 0, 34)
  wait(500ms)
  tab.hide()
  wait(1m)
  tab.show()
  wait(500ms)
  expect shirts(tab) == [0, 0, 0, 0]
  wait(1500ms)
  expect shirts(tab) == [0, 10, 0, 0]
}
