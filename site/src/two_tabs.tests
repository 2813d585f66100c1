// The page, open twice in one browser.
import random
import test_tabs { BrowserTab, wait }
import ./helpers {
  agree_to_leave, balls_landed, change_hand, hands, names, open_alley, open_with, play_out, records,
  roll_at, shirts, sign, slide_to, start_with,
}
import ./rules/samples { two_friends }

with test_tabs

const one_loss = "You've won 0 of 1 game."

test "the game belongs to the tab that last rolled or carried on, and the other follows it" {
  (first, second) = (open_alley(), open_alley())
  roll_at(first, 0, 34)
  wait(2s)
  expect shirts(second) == [0, 10, 0, 0] and second.is_visible("Carry on")
  expect first.is_visible("Roll")
  second.click("Carry on")
  wait(100ms)
  expect first.is_visible("Carry on") and second.is_visible("Roll")
}

test "a game that's finished in one tab can't be finished or left in the other" {
  set_time_limit(120s)
  (first, second) = (open_alley(), open_alley())
  play_out(first, -50, 100)
  second.click("New game")
  expect second.is_visible("Roll") and records(second) == [one_loss]
}

test "a game that both tabs agree to leave is counted once" {
  (first, second) = (open_alley(), open_alley())
  roll_at(first, 0, 34)
  for tab in [first, second] { tab.click("New game") }
  for tab in [first, second] { agree_to_leave(tab) }
  for tab in [first, second] { expect records(tab) == [one_loss] }
}

test "a tab that slept while its game was counted elsewhere neither saves it nor counts it" {
  tab = open_alley()
  roll_at(tab, 0, 34)
  move = each("wait", "leave", "carry on")
  if move == "leave" { tab.click("New game") }
  if move == "carry on" { tab.reload() }
  tab.store(:local, "game", none, is_heard: false)
  if move == "leave" { agree_to_leave(tab) }
  if move == "carry on" { tab.click("Carry on") }
  wait(5s)
  expect tab.stored(:local, "game") is none and tab.stored(:local, "records") is none
  expect sign(tab) == "You go first. Aim at a basket, and roll!"
}

test "a tab that slept while a game began elsewhere doesn't replace it" {
  elsewhere = open_alley(browser: "elsewhere")
  roll_at(elsewhere, 0, 34)
  wait(2s)
  saved = elsewhere.stored(:local, "game")
  tab = open_alley()
  tab.store(:local, "game", saved, is_heard: false)
  tab.click(each("Roll", "New game", "Big kids"))
  expect tab.stored(:local, "game") == saved and tab.stored(:local, "records") is none
  expect tab.is_visible("Carry on") and shirts(tab) == [0, 10, 0, 0]
}

test "a tab that has closed one game's results shows those of a game that it takes over" {
  set_time_limit(240s)
  first = open_alley()
  play_out(first, -50, 100)
  first.click("Back to the alley")
  second = open_alley()
  roll_at(second, -50, 100)
  second.close()
  first.click("Carry on")
  play_out(first, -50, 100)
  expect records(first) == ["You've won 0 of 2 games."]
}

// Presses Space in either tab until a record is saved under this key. Both tabs must show every
// ball all along, and only one may finish the game.
fn take_from_each_other(tabs: [BrowserTab], records_key: Str, seed: u64) {
  var chance = random.new(seed), landed = 0
  while tabs[0].stored(:local, records_key) is none {
    expect balls_landed(tabs[0]) == balls_landed(tabs[1]) >= landed
    landed = balls_landed(tabs[0])
    for _ in 0..3 { tabs[chance.below(2)].press("space") }
    wait(Duration.from_ms(100 * chance.below(30)))
  }

  wait(10s)
  expect tabs.map(tab => balls_landed(tab)).sorted() == [0, 36]
}

test "two tabs that keep taking a game from each other lose no ball, and count it once" {
  set_time_limit(240s)
  tabs = [open_alley(), open_alley()]
  for tab in tabs { slide_to(tab, -50, 100) }
  take_from_each_other(tabs, "records", 1)
  for tab in tabs { expect records(tab) == [one_loss] }
}

test "a friends' game that two tabs keep taking from each other counts once for each person" {
  set_time_limit(240s)
  tabs = [open_with(two_friends()), open_alley()]
  take_from_each_other(tabs, "people", 2)
  for tab in tabs {
    expect records(tab).map(line => line.contains(" of 1 game")) == [true, true]
  }
}

test "two tabs that both change hands lose neither change, and no ball" {
  (first, second) = (open_with(two_friends()), open_alley())
  roll_at(first, 0, 34)
  wait(2s)
  change_hand(first, "Ana", "sharp")
  change_hand(second, "Ben", "shaky")
  for tab in [first, second] {
    expect hands(tab) == ["sharp", "sharp", "very wild", "shaky"] and shirts(tab) == [0, 10, 0, 0]
    expect tab.is_visible("Carry on") and tab.stored(:local, "people") is none
  }
}

test "a tab that slept while its game was counted elsewhere doesn't bring it back by changing a hand" {
  tab = open_with(two_friends())
  roll_at(tab, 0, 34)
  tab.reload()
  tab.store(:local, "game", none, is_heard: false)
  change_hand(tab, "Ana", "sharp")
  expect tab.stored(:local, "game") is none and tab.is_visible("Roll")
}

test "before the first roll, a change of hand doesn't undo one that another tab remembered" {
  (first, second) = (open_with(two_friends()), open_alley())
  change_hand(first, "Ana", "sharp")
  change_hand(second, "Ben", "shaky")
  first.click("New game")
  expect hands(first) == ["sharp", "sharp", "very wild", "shaky"]
}

test "a new hand is remembered though another tab has since started other friends" {
  (first, second) = (open_with(two_friends()), open_alley())
  start_with(second, ["Cy", "Di", "Eve", "Flo"])
  change_hand(first, "Ana", "steady")
  first.click("New game")
  expect names(first) == ["Zara", "Ana", "Pip", "Ben"] and hands(first)[1] == "steady"
}
