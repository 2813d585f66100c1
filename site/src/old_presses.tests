// Fingers, buttons and keys that are still down when a friend's turn begins.
import test_tabs { BrowserTab, css, wait }
import ./helpers { aim, open_touch_screen, open_with, roll_at, shirts, turn }
import ./rules/samples { four_friends }

with test_tabs

const board = css("#alley")

test "Ana's resting finger doesn't take the aim that Ben has tapped" {
  tab = open_touch_screen(four_friends())
  tab.resize(820, 1180)
  roll_at(tab, 0, 34)
  tab.finger_down(board, 74.0, 120.0)
  wait(3s)
  tab.finger_down(board, 350.0, 450.0, finger: 2)
  tab.finger_up(finger: 2)
  tab.finger_move(board, 75.0, 121.0)
  tab.finger_up()
  expect turn(tab) == "Ben's turn" and aim(tab) == ["center", "34"]
  tab.tap("Roll")
  wait(3s)
  expect shirts(tab) == [10, 5, 0, 0]
}

test "a slider that's held from between turns doesn't move Ben's aim" {
  tab = open_with(four_friends())
  roll_at(tab, 0, 34)
  tab.point_at("Line", 20.0, 8.0)
  tab.pointer_down()
  wait(3s)
  tab.point_at("Line", 30.0, 8.0)
  tab.pointer_up()
  expect turn(tab) == "Ben's turn" and aim(tab) == ["14 right", "57"] and tab.value("Line") == "14"
}

test "nor does an arrow key that's held, and a new press of it does" {
  tab = open_with(four_friends())
  roll_at(tab, 0, 34)
  tab.focus(each("Roll", "Line"))
  tab.key_down("left")
  wait(3s)
  for _ in 0..3 { tab.key_repeat("left") }
  tab.key_up("left")
  expect turn(tab) == "Ben's turn" and aim(tab) == ["14 right", "57"] and tab.value("Line") == "14"
  tab.press_in("Roll", "left")
  expect aim(tab) == ["12 right", "57"]
}
