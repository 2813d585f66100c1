import test_tabs { css, wait }
import ../helpers {
  aim, alley, click_without_moving, is_holding_ball, open_alley, open_touch_screen, point_at,
  roll_at, shirts, sign, tags,
}

with test_tabs

test "pointing at a basket aims at it, and a click rolls" {
  tab = open_alley()
  point_at(tab, :clover)
  expect aim(tab) == ["14 left", "57"] and is_holding_ball(tab)
  point_at(tab, :apple)
  click_without_moving(tab)
  expect aim(tab) == ["center", "34"]
  wait(2500ms)
  expect shirts(tab)[1] == 10
}

test "a press that's dragged off the board, or begins off it, rolls nothing" {
  tab = open_alley()
  point_at(tab, :clover)
  tab.pointer_down()
  expect aim(tab) == ["14 left", "57"]
  tab.point_at(alley, 266.0, 700.0)
  tab.pointer_up()
  expect aim(tab) == ["14 right", "57"] and is_holding_ball(tab)

  tab.pointer_down()
  point_at(tab, :apple)
  tab.pointer_up()
  expect is_holding_ball(tab)
}

test "a press that's dragged across the board rolls where it's let go, though a tag changes under it" {
  tab = open_alley()
  roll_at(tab, -50, 100)

  // This is the Crown's tag, which is drawn afresh when a rival's hit moves its price.
  tab.point_at(alley, 350.0, 175.0)
  tab.pointer_down()
  wait(10s)
  expect tags(tab)[0] != 30 and is_holding_ball(tab)
  point_at(tab, :apple)
  tab.pointer_up()
  expect aim(tab) == ["center", "34"] and not is_holding_ball(tab)
}

test "a solo player who keeps clicking on the board rolls as soon as the next round begins" {
  set_time_limit(120s)
  tab = open_alley()
  tab.click(alley)
  wait(7s)
  for _ in 0..10 {
    tab.click(alley)
    wait(200ms)
  }

  expect sign(tab) == "Round 2 of 9 · Your prices are locked in"
}

test "a double click on Keep playing doesn't roll the ball at the board behind it" {
  tab = open_alley()
  roll_at(tab, 0, 34)
  wait(10s)
  tab.click("New game")
  tab.double_click("Keep playing")
  expect is_holding_ball(tab)
  tab.hover("Roll")
  expect aim(tab) == ["center", "34"]
}

test "no press that dismisses a dialog rolls a ball, and the next click on the board does" {
  set_time_limit(120s)
  (opener, closer) = each(
    ("New game", "Keep playing"),
    ("New game", "Start a new game"),
    ("Big kids", "Start a new game"),
    ("How to play", "Got it"),
    ("How to play", "beside it"),
  )
  tab = open_alley()

  // In so large a window, the board shows on either side of the help.
  tab.resize(1700, 1000)
  roll_at(tab, 0, 34)
  wait(10s)
  tab.click(opener)
  if closer == "beside it" {
    tab.point_at(css(".help"), -30.0, 100.0)
    tab.double_click(css(".help"))
  } else {
    tab.double_click(closer)
  }

  expect tab.count(css("dialog[open]")) == 0 and is_holding_ball(tab)
  wait(1s)
  tab.click(alley)
  expect not is_holding_ball(tab)
}

test "the sliders follow the mouse, even one that has the focus" {
  tab = open_alley()
  tab.type("Line", "40")
  tab.point_at(alley, 182.0, 434.0)
  expect tab.value("Line") == "-28" and tab.value("Speed") == "37"
}

test "the right mouse button rolls nothing and keeps no aim, even with the dots at the pointer" {
  tab = open_alley()
  if each(false, true) { tab.hover(alley) }
  tab.right_click(alley)
  expect aim(tab) == ["center", "41"] and is_holding_ball(tab)
  tab.hover(css("h1"))
  expect aim(tab) == ["14 right", "57"]
}

test "a finger aims, and leaves the rolling to the button" {
  tab = open_touch_screen(:classmates)
  tab.tap(alley)
  expect aim(tab) == ["center", "41"] and is_holding_ball(tab)
  tab.tap("Roll")
  expect not is_holding_ball(tab)
}
