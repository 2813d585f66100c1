import random
import test_tabs { BrowserTab, css, wait }
import ../helpers {
  agree_to_leave, aim, alley, mina, miss_until_turn_of, names, odds, open_alley, open_with,
  play_out, point_at, records, roll_at, shirts, slide_to, start_with, theo, turn,
}
import ../rules/children { Lineup }
import ../rules/samples { four_friends }
import ./gestures { Gesture, Mouse, draw_gesture, look, make, open_with_mouse_on_ramp, spots }

with test_tabs

test "the aim stops at the edge of the board" {
  tab = open_alley()
  for _ in 0..30 {
    tab.press("right")
    tab.press("up")
  }

  expect aim(tab) == ["50 right", "100"]
}

test "the sliders follow the mouse, even one that has the focus" {
  tab = open_alley()
  tab.type("Line", "40")
  tab.point_at(alley, 182.0, 434.0)
  expect tab.value("Line") == "-28" and tab.value("Speed") == "37"
}

test "a mouse that passes over the board loses no aim, and Space still rolls where it points" {
  set_time_limit(120s)
  tab = open_with(four_friends())
  tab.resize(1280, 800)
  slide_to(tab, 0, 92)
  point_at(tab, :heart)
  expect aim(tab) == ["14 right", "57"]
  tab.point_at(alley, 56.0, 240.0)
  expect aim(tab) == ["49 left", "73"]
  tab.hover("Ana's hand")
  expect aim(tab) == ["center", "92"] and tab.value("Line") == "0" and tab.value("Speed") == "92"
  expect odds(tab)[0] == "68% for 30 in the Crown"

  point_at(tab, :apple)
  tab.press("space")
  wait(3s)
  expect shirts(tab) == [10, 0, 0, 0]
  tab.point_at(alley, 56.0, 240.0)
  tab.hover("Ben's hand")
  expect turn(tab) == "Ben's turn" and aim(tab) == ["14 right", "57"]
  miss_until_turn_of(tab, "Ana")
  expect aim(tab) == ["center", "34"]
}

test "the solo player has one aim against all rivals, and a friend called You has another" {
  tab = open_alley()
  slide_to(tab, 0, 92)
  tab.click("Big kids")
  expect aim(tab) == ["center", "92"]
  start_with(tab, ["Ana", "You", mina, theo])
  roll_at(tab, 0, 34)
  wait(3s)
  expect turn(tab) == "You's turn" and aim(tab) == ["14 right", "57"]
  tab.type("Line", "-20")
  expect aim(tab) == ["20 left", "57"]
  tab.click("Classmates")
  agree_to_leave(tab)
  expect aim(tab) == ["center", "92"] and records(tab) == ["No games against them yet."]
}

test "between turns, no key, slider or pointer moves anybody's aim" {
  tab = open_with(four_friends())
  roll_at(tab, 0, 34)
  tab.press("up")
  point_at(tab, :clover)
  tab.press_in("Line", "right")
  expect aim(tab) == ["center", "34"] and tab.value("Line") == "0"
  wait(3s)
  expect turn(tab) == "Ben's turn" and aim(tab) == ["14 right", "57"] and tab.is_focused("Line")
}

test "Play again has the same friends, and an aim goes with its name and not its seat" {
  set_time_limit(120s)
  tab = open_alley()
  start_with(tab, ["Ana", "Ben", mina, theo])
  play_out(tab, -50, 100)
  tab.click("Play again")
  expect names(tab) == ["Ana", "Ben", "Mina", "Theo"] and aim(tab) == ["50 left", "100"]
  start_with(tab, ["Cy", "Ana", mina, theo])
  expect aim(tab) == ["14 right", "57"]
  start_with(tab, [mina, theo, "BEN", "Cy"])
  expect aim(tab) == ["50 left", "100"]
  tab.click("Classmates")
  expect aim(tab) == ["14 right", "57"]
}

// Whose aim is on show. It's empty for a solo player.
fn whose_aim(tab: BrowserTab) -> Text {
  turn(tab).replace("'s turn", "").replace(" has rolled", "")
}

test "with the mouse off the board, each person has the last aim that they set" {
  set_time_limit(240s)
  tab = open_with_mouse_on_ramp(each(Lineup.classmates, four_friends()))
  var dice = random.new(2), mouse = Mouse {}, before = look(tab)
  var last_set = Map<Text, Aim>(), began_on_board = false, returns = 0
  for step in 0..100 {
    // Between other gestures, the mouse often crosses the board and goes on to the ramp or beyond.
    crossing = Gesture.point(spots[dice.below(3)])
    gesture = if dice.chance(0.3) { crossing } else { draw_gesture(edit dice) }
    make(tab, edit mouse, gesture)
    after = look(tab)
    if gesture == :button and mouse.is_down { began_on_board = mouse.spot.aim is not none }
    if gesture is :touch(_) { began_on_board = false }
    sets_aim = match gesture {
      :arrow | :slide => true
      :touch(spot) => spot.aim is not none
      :button => not mouse.is_down and began_on_board and mouse.spot.aim is not none
      :space => after.rolls != before.rolls
      :point(_) | :pause => false
    }

    if sets_aim { last_set[whose_aim(tab)] = after.aim }
    if dice.chance(0.3) {
      make(tab, edit mouse, :point(:ramp))
    } else if not mouse.is_down and dice.chance(0.3) {
      tab.hover(css("h1"))
      mouse.spot = :ramp
    }

    before = look(tab)
    if mouse.spot.aim is none {
      expect (step, before.aim)
        == (step, last_set.get(whose_aim(tab)) else Aim { line: 14, speed: 57 })
      if before.aim != after.aim { returns += 1 }
    }
  }

  expect returns >= 5
}
