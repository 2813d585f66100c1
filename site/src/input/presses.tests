import random
import test_tabs { BrowserTab, css, open_tab, wait }
import ../helpers {
  aim, alley, click_without_moving, is_holding_ball, odds, open_alley, open_touch_screen, open_with,
  point_at, roll_at, shirts, sign, tags, turn,
}
import ../rules/children { Lineup }
import ../rules/samples { four_friends }
import ./gestures { Mouse, draw_gesture, look, make, open_with_mouse_on_ramp }

with test_tabs

test "the arrows aim, and Space rolls" {
  tab = open_alley()
  for key in ["left", "left", "left", "right", "up"] { tab.press(key) }
  expect aim(tab) == ["10 right", "59"]
  for _ in 0..5 { tab.press("left") }
  for _ in 0..12 { tab.press("down") }
  expect aim(tab) == ["center", "35"]
  tab.press("space")
  wait(2500ms)
  expect shirts(tab)[1] == 10
}

test "an arrow key on a slider doesn't also move the other setting" {
  tab = open_alley()
  tab.press_in("Speed", "right")
  expect aim(tab)[0] == "14 right"
}

test "Space still rolls once the sound has been turned off with the mouse" {
  tab = open_tab("/")
  tab.click("Sound")
  tab.press("space")
  expect not is_holding_ball(tab) and tab.attribute("Sound", "aria-pressed") == "false"
}

// The buttons are read from the page, so this covers any that are added.
fn buttons_but_roll(tab: BrowserTab) -> List<Text> {
  tab.screen()
    .split('[')
    .list()[1..]
    .map(rest => "{rest.cut(']').0.cut(',').0}")
    .filter(label => label != "Roll")
}

test "whichever button was last clicked, Space rolls" {
  set_time_limit(120s)
  buttons = buttons_but_roll(open_alley())
  expect buttons.has("New game") and buttons.has("Sound") and buttons.has("Big kids")
  for button in buttons {
    tab = open_alley(browser: button)
    tab.click(button)
    if tab.count(css("dialog[open]")) > 0 { tab.press("escape") }
    tab.press("space")
    expect (button, is_holding_ball(tab)) == (button, false)
    tab.close()
  }
}

test "a button that was reached by the keyboard keeps Space for itself" {
  set_time_limit(120s)
  for button in buttons_but_roll(open_alley()) {
    tab = open_alley(browser: button)
    tab.press_in(button, "space")
    expect (button, is_holding_ball(tab)) == (button, true)
    tab.close()
  }
}

test "pointing at a basket aims at it, and a click rolls" {
  tab = open_alley()
  point_at(tab, :clover)
  expect aim(tab) == ["14 left", "57"] and is_holding_ball(tab)
  point_at(tab, :apple)
  click_without_moving(tab)
  expect aim(tab) == ["center", "34"]
  wait(2500ms)
  expect shirts(tab)[1] == 10
}

test "Ben's click with the mouse at rest brings his dots there, and his next one rolls" {
  tab = open_with(four_friends())
  tab.resize(1280, 800)
  point_at(tab, :apple)
  click_without_moving(tab)
  wait(3s)
  expect shirts(tab) == [10, 0, 0, 0] and aim(tab) == ["14 right", "57"]
  click_without_moving(tab)
  expect turn(tab) == "Ben's turn"
  expect odds(tab) == ["100% for 5 in the Apple"]
  wait(1s)
  click_without_moving(tab)
  wait(3s)
  expect shirts(tab) == [10, 5, 0, 0] and tags(tab) == [33, 27, 25, 20, 18, 18, 15, 15, 13, 13, 3]
}

test "a click brings back the dots that a key moved, and one click rolls while they're there" {
  tab = open_alley()
  point_at(tab, :apple)
  for _ in 0..2 { tab.press("left") }
  expect aim(tab) == ["4 left", "34"]
  click_without_moving(tab)
  expect is_holding_ball(tab) and aim(tab) == ["center", "34"]
  click_without_moving(tab)
  expect not is_holding_ball(tab)
  wait(10s)
  expect sign(tab) == "Round 2 of 9 · Roll when you like"
  click_without_moving(tab)
  expect not is_holding_ball(tab)
}

test "a click on the board sets the aim in a game that waits for Carry on, and rolls nothing" {
  tab = open_alley()
  tab.click("Roll")
  wait(9s)
  tab.reload()
  point_at(tab, :apple)
  click_without_moving(tab)
  tab.hover(css("h1"))
  expect is_holding_ball(tab) and sign(tab) == "Round 2 of 9 · Paused until you carry on"
  expect aim(tab) == ["center", "34"]
  tab.press("space")
  expect is_holding_ball(tab) and sign(tab) == "Round 2 of 9 · Roll when you like"
  tab.press("space")
  wait(2500ms)
  expect tab.count(css(".scoreboard .seat-1 .rolled.of-apple:nth-child(2)")) == 1
}

test "a press that's dragged off the board, or begins off it, rolls nothing" {
  tab = open_alley()
  point_at(tab, :clover)
  tab.pointer_down()
  expect aim(tab) == ["14 left", "57"]
  tab.point_at(alley, 266.0, 700.0)
  tab.pointer_up()
  expect aim(tab) == ["14 right", "57"] and is_holding_ball(tab)

  tab.pointer_down()
  point_at(tab, :apple)
  tab.pointer_up()
  expect is_holding_ball(tab)
}

test "a press that's dragged across the board rolls where it's let go, though a tag changes under it" {
  tab = open_alley()
  roll_at(tab, -50, 100)

  // This is the Crown's tag, which is drawn afresh when a rival's hit moves its price.
  tab.point_at(alley, 350.0, 175.0)
  tab.pointer_down()
  wait(10s)
  expect tags(tab)[0] != 30 and is_holding_ball(tab)
  point_at(tab, :apple)
  tab.pointer_up()
  expect aim(tab) == ["center", "34"] and not is_holding_ball(tab)
}

test "a solo player who keeps clicking on the board rolls as soon as the next round begins" {
  set_time_limit(120s)
  tab = open_alley()
  tab.click(alley)
  wait(7s)
  for _ in 0..10 {
    tab.click(alley)
    wait(200ms)
  }

  expect sign(tab) == "Round 2 of 9 · Your prices are locked in"
}

test "a double click on Keep playing doesn't roll the ball at the board behind it" {
  tab = open_alley()
  roll_at(tab, 0, 34)
  wait(10s)
  tab.click("New game")
  tab.double_click("Keep playing")
  expect is_holding_ball(tab)
  tab.hover("Roll")
  expect aim(tab) == ["center", "34"]
}

test "no press that dismisses a dialog rolls a ball, and the next click on the board does" {
  set_time_limit(120s)
  (opener, closer) = each(
    ("New game", "Keep playing"),
    ("New game", "Start a new game"),
    ("Big kids", "Start a new game"),
    ("How to play", "Got it"),
    ("How to play", "beside it"),
  )
  tab = open_alley()

  // In so large a window, the board shows on either side of the help.
  tab.resize(1700, 1000)
  roll_at(tab, 0, 34)
  wait(10s)
  tab.click(opener)
  if closer == "beside it" {
    tab.point_at(css(".help"), -30.0, 100.0)
    tab.double_click(css(".help"))
  } else {
    tab.double_click(closer)
  }

  expect tab.count(css("dialog[open]")) == 0 and is_holding_ball(tab)
  wait(1s)
  tab.click(alley)
  expect not is_holding_ball(tab)
}

test "the right mouse button rolls nothing and keeps no aim, even with the dots at the pointer" {
  tab = open_alley()
  if each(false, true) { tab.hover(alley) }
  tab.right_click(alley)
  expect aim(tab) == ["center", "41"] and is_holding_ball(tab)
  tab.hover(css("h1"))
  expect aim(tab) == ["14 right", "57"]
}

test "a finger aims, and leaves the rolling to the button" {
  tab = open_touch_screen(:classmates)
  tab.tap(alley)
  expect aim(tab) == ["center", "41"] and is_holding_ball(tab)
  tab.tap("Roll")
  expect not is_holding_ball(tab)
}

test "a ball goes where the dots were, and a click rolls just when they were at the pointer" {
  set_time_limit(240s)
  lineup = each(Lineup.classmates, four_friends())
  tab = open_with_mouse_on_ramp(lineup)
  var dice = random.new(1), mouse = Mouse {}, before = look(tab)
  var at_press = before, began_on_dots = false, clicks = Set<(Bool, Bool)>()
  for step in 0..150 {
    gesture = draw_gesture(edit dice)
    make(tab, edit mouse, gesture)
    after = look(tab)
    has_rolled = after.rolls != before.rolls
    if has_rolled {
      expect (step, after.rolls) == (step, before.rolls + [before.aim])
    }

    if gesture == :button and mouse.is_down {
      (at_press, began_on_dots) = (before, mouse.spot.aim == before.aim)
    }

    // A browser sends no click for a press that a finger has interrupted.
    if gesture is :touch(_) { began_on_dots = false }

    is_release = gesture == :button and not mouse.is_down
    is_in_time = before.can_roll and (at_press.sign == before.sign or not lineup.has_friends())
    if is_release and is_in_time {
      ends_on_dots = mouse.spot.aim == before.aim
      expect (step, has_rolled) == (step, began_on_dots and ends_on_dots)
      _ = clicks.add((began_on_dots, ends_on_dots))
    } else if gesture != :space {
      expect (step, has_rolled) == (step, false)
    }

    before = after
  }

  // There were clicks of every kind.
  expect clicks.size == 4
}
