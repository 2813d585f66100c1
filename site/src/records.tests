import test_tabs { css, wait }
import ./helpers { open_alley, play_out, roll_at, shirts }

with test_tabs

const no_games = "No games against them yet."

test "a finished game is counted once, for its own rivals, and outlasts a reload" {
  set_time_limit(120s)
  tab = open_alley()
  play_out(tab, 0, 34)
  score = shirts(tab)[1]
  tab.click("Back to the alley")
  tab.click("See the results")
  tab.reload()
  expect tab.texts(css(".record")) == ["You've won 0 of 1 game. Your best is {score}."]
  tab.click("Big kids")
  expect tab.texts(css(".record")) == [no_games]
}

test "a worse game doesn't replace the best, and another tab's games are kept" {
  set_time_limit(120s)
  tab = open_alley()
  roll_at(tab, -50, 100)
  tab.store(:local, "records", `{"classmates":{"played":3,"won":2,"best":250}}`)
  play_out(tab, -50, 100)
  tab.click("Back to the alley")
  expect tab.texts(css(".record")) == ["You've won 2 of 4 games. Your best is 250."]
}

test "a game that's left is a loss against its own rivals, and leaves the best score alone" {
  tab = open_alley()
  tab.store(:local, "records", `{"classmates":{"played":5,"won":2,"best":140}}`)
  tab.click("New game")
  roll_at(tab, 0, 34)
  tab.click("Big kids")
  expect tab.has_text(css("dialog.confirm"), "It will count as a loss.")
  tab.click("Keep playing")
  expect tab.texts(css(".record")) == ["You've won 2 of 5 games. Your best is 140."]

  tab.click("Big kids")
  tab.click("Start a new game")
  expect tab.texts(css(".record")) == [no_games]
  tab.click("Classmates")
  expect tab.texts(css(".record")) == ["You've won 2 of 6 games. Your best is 140."]
}

test "leaving while ahead is no win, and sets no best score" {
  tab = open_alley()
  roll_at(tab, 0, 34)
  wait(3s)
  expect shirts(tab) == [0, 10, 0, 0]
  tab.click("New game")
  tab.click("Start a new game")
  expect tab.texts(css(".record")) == ["You've won 0 of 1 game."]
}

test "a finished game isn't counted again when the next one begins" {
  set_time_limit(120s)
  tab = open_alley()
  play_out(tab, -50, 100)
  tab.click("Play again")
  expect tab.texts(css(".record")) == ["You've won 0 of 1 game."]
}

test "the game still opens if what was saved can't be read" {
  tab = open_alley()
  tab.store(:local, "records", "nonsense")
  tab.reload()
  expect tab.texts(css(".record")) == [no_games]
}

test "a game still ends with its results if it can't be saved" {
  set_time_limit(120s)
  tab = open_alley()
  tab.set_storage_full(true)
  play_out(tab, -50, 100)
  expect tab.texts(css(".summary strong")) == ["0 stickers", "0%"]
  expect tab.stored(:local, "records") is none
}

test "a game still ends with its results if the saved count can go no higher" {
  set_time_limit(120s)
  tab = open_alley()
  tab.store(:local, "records", `{"classmates":{"played":9223372036854775807,"won":2,"best":250}}`)
  play_out(tab, -50, 100)
  tab.click("Back to the alley")
  expect tab.texts(css(".record"))
    == ["You've won 2 of 9,223,372,036,854,775,807 games. Your best is 250."]
}
