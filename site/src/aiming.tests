// Where a press on the board leaves the aim, and when it rolls.
import test_tabs { wait }
import ./helpers {
  aim, alley, click_without_moving, is_holding_ball, miss_until_turn_of, odds, open_alley,
  open_with, point_at, shirts, sign, slide_to, tags, turn,
}
import ./rules/samples { four_friends }

with test_tabs

test "Ben's click with the mouse at rest brings his dots there, and his next one rolls" {
  tab = open_with(four_friends())
  tab.resize(1280, 800)
  point_at(tab, :apple)
  click_without_moving(tab)
  wait(3s)
  expect shirts(tab) == [10, 0, 0, 0] and aim(tab) == ["14 right", "57"]
  click_without_moving(tab)
  expect turn(tab) == "Ben's turn"
  expect odds(tab) == ["100% for 5 in the Apple"]
  wait(1s)
  click_without_moving(tab)
  wait(3s)
  expect shirts(tab) == [10, 5, 0, 0] and tags(tab) == [33, 27, 25, 20, 18, 18, 15, 15, 13, 13, 3]
}

test "a click brings back the dots that a key moved, and one click rolls while they're there" {
  tab = open_alley()
  point_at(tab, :apple)
  for _ in 0..2 { tab.press("left") }
  expect aim(tab) == ["4 left", "34"]
  click_without_moving(tab)
  expect is_holding_ball(tab) and aim(tab) == ["center", "34"]
  click_without_moving(tab)
  expect not is_holding_ball(tab)
  wait(10s)
  expect sign(tab) == "Round 2 of 9 · Roll when you like"
  click_without_moving(tab)
  expect not is_holding_ball(tab)
}

test "passing over the board loses no aim, and Space still rolls where the mouse points" {
  set_time_limit(120s)
  tab = open_with(four_friends())
  tab.resize(1280, 800)
  slide_to(tab, 0, 92)
  point_at(tab, :heart)
  expect aim(tab) == ["14 right", "57"]
  tab.point_at(alley, 56.0, 240.0)
  expect aim(tab) == ["49 left", "73"]
  tab.hover("Ana's hand")
  expect aim(tab) == ["center", "92"] and tab.value("Line") == "0" and tab.value("Speed") == "92"
  expect odds(tab)[0] == "68% for 30 in the Crown"

  point_at(tab, :apple)
  tab.press("space")
  wait(3s)
  expect shirts(tab) == [10, 0, 0, 0]
  tab.point_at(alley, 56.0, 240.0)
  tab.hover("Ben's hand")
  expect turn(tab) == "Ben's turn" and aim(tab) == ["14 right", "57"]
  miss_until_turn_of(tab, "Ana")
  expect aim(tab) == ["center", "34"]
}
