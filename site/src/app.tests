// Starting a new game, leaving the one in play, and the page as a whole.
import test_tabs { css, wait }
import ./helpers {
  is_holding_ball, leave_game, names, open_alley, opening_prices, play_out, roll_at, shirts, tags,
}

with test_tabs

test "leaving a game asks first, and the game waits for the answer" {
  tab = open_alley()
  roll_at(tab, 0, 34)
  tab.click("Little ones")
  wait(20s)
  tab.click("Keep playing")
  expect shirts(tab) == [0, 0, 0, 0] and tab.is_focused("Roll")
  wait(2500ms)
  expect shirts(tab) == [0, 10, 0, 0] and names(tab)[0] == "Mina"
}

test "leaving a game asks first in every round, and not once it's over" {
  set_time_limit(120s)
  tab = open_alley()
  for _ in 0..9 {
    while not is_holding_ball(tab) { wait(2s) }
    roll_at(tab, 0, 34)
    tab.click("New game")
    tab.click("Keep playing")
  }

  play_out(tab, 0, 34)
  tab.click("Back to the alley")
  tab.click("New game")
  expect not tab.is_visible("Keep playing") and shirts(tab) == [0, 0, 0, 0]
}

test "a new game is against the same rivals" {
  tab = open_alley()
  tab.click("Big kids")
  tab.click("New game")
  expect names(tab) == ["Kofi", "You", "Zara", "Ines"]
}

test "a new game forgets the old one, and the balls that were in the air" {
  tab = open_alley()
  roll_at(tab, 0, 34)
  wait(3s)
  leave_game(tab)
  wait(10s)
  expect shirts(tab) == [0, 0, 0, 0] and tags(tab) == opening_prices
  expect tab.count(css(".ball")) == 4 and tab.count(css(".rolled, .line")) == 0
  roll_at(tab, 0, 34)
  wait(2500ms)
  expect shirts(tab) == [0, 10, 0, 0]
}

test "no run of clicks and keys breaks the page, or the total of its prices" {
  set_time_limit(120s)
  tab = open_alley()
  for _ in 0..15 {
    tab.run_random_steps(6)
    wait(2s)
    expect tags(tab).sum() == 200
  }
}
