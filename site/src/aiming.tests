// Where a press on the board leaves the aim, and when it rolls.
import test_tabs { css, wait }
import ./helpers {
  agree_to_leave, aim, alley, click_without_moving, is_holding_ball, mina, miss_until_turn_of, odds,
  open_alley, open_with, point_at, records, roll_at, shirts, sign, slide_to, start_with, tags, theo,
  turn,
}
import ./rules/samples { four_friends }

with test_tabs

test "Ben's click with the mouse at rest brings his dots there, and his next one rolls" {
  tab = open_with(four_friends())
  tab.resize(1280, 800)
  point_at(tab, :apple)
  click_without_moving(tab)
  wait(3s)
  expect shirts(tab) == [10, 0, 0, 0] and aim(tab) == ["14 right", "57"]
  click_without_moving(tab)
  expect turn(tab) == "Ben's turn"
  expect odds(tab) == ["100% for 5 in the Apple"]
  wait(1s)
  click_without_moving(tab)
  wait(3s)
  expect shirts(tab) == [10, 5, 0, 0] and tags(tab) == [33, 27, 25, 20, 18, 18, 15, 15, 13, 13, 3]
}

test "a click brings back the dots that a key moved, and one click rolls while they're there" {
  tab = open_alley()
  point_at(tab, :apple)
  for _ in 0..2 { tab.press("left") }
  expect aim(tab) == ["4 left", "34"]
  click_without_moving(tab)
  expect is_holding_ball(tab) and aim(tab) == ["center", "34"]
  click_without_moving(tab)
  expect not is_holding_ball(tab)
  wait(10s)
  expect sign(tab) == "Round 2 of 9 · Roll when you like"
  click_without_moving(tab)
  expect not is_holding_ball(tab)
}

test "passing over the board loses no aim, and Space still rolls where the mouse points" {
  set_time_limit(120s)
  tab = open_with(four_friends())
  tab.resize(1280, 800)
  slide_to(tab, 0, 92)
  point_at(tab, :heart)
  expect aim(tab) == ["14 right", "57"]
  tab.point_at(alley, 56.0, 240.0)
  expect aim(tab) == ["49 left", "73"]
  tab.hover("Ana's hand")
  expect aim(tab) == ["center", "92"] and tab.value("Line") == "0" and tab.value("Speed") == "92"
  expect odds(tab)[0] == "68% for 30 in the Crown"

  point_at(tab, :apple)
  tab.press("space")
  wait(3s)
  expect shirts(tab) == [10, 0, 0, 0]
  tab.point_at(alley, 56.0, 240.0)
  tab.hover("Ben's hand")
  expect turn(tab) == "Ben's turn" and aim(tab) == ["14 right", "57"]
  miss_until_turn_of(tab, "Ana")
  expect aim(tab) == ["center", "34"]
}

test "the solo player has one aim against all rivals, and a friend called You has another" {
  tab = open_alley()
  slide_to(tab, 0, 92)
  tab.click("Big kids")
  expect aim(tab) == ["center", "92"]
  start_with(tab, ["Ana", "You", mina, theo])
  roll_at(tab, 0, 34)
  wait(3s)
  expect turn(tab) == "You's turn" and aim(tab) == ["14 right", "57"]
  tab.type("Line", "-20")
  expect aim(tab) == ["20 left", "57"]
  tab.click("Classmates")
  agree_to_leave(tab)
  expect aim(tab) == ["center", "92"] and records(tab) == ["No games against them yet."]
}

test "a click on the board sets the aim in a game that waits for Carry on, and rolls nothing" {
  tab = open_alley()
  tab.click("Roll")
  wait(9s)
  tab.reload()
  point_at(tab, :apple)
  click_without_moving(tab)
  tab.hover(css("h1"))
  expect is_holding_ball(tab) and sign(tab) == "Round 2 of 9 · Paused until you carry on"
  expect aim(tab) == ["center", "34"]
  tab.press("space")
  expect is_holding_ball(tab) and sign(tab) == "Round 2 of 9 · Roll when you like"
  tab.press("space")
  wait(2500ms)
  expect tab.count(css(".scoreboard .seat-1 .rolled.of-apple:nth-child(2)")) == 1
}
