// Long runs of gestures that are drawn at random, with what must hold after every one.
import json
import random
import test_tabs { BrowserTab, css, wait }
import ./helpers { Spot, aim, open_touch_screen, point_at, sign, touch, turn }
import ./rules/children { Lineup }
import ./rules/hand { Aim }
import ./rules/samples { four_friends }

with test_tabs

// All but the last are on the board.
const spots: [Spot; 4] = [:apple, :heart, :corner, :ramp]

// `button` presses the mouse's button, or lets it go if it's down.
type Gesture = point(Spot) | button | touch(Spot) | arrow | slide | space | pause

fn draw_gesture(edit dice: random.Rng) -> Gesture {
  spot = spots[dice.below(spots.size)]
  match dice.below(20) {
    0..=2 => :point(spot)
    3..=10 => :button
    11 => :touch(spot)
    12..=13 => :arrow
    14..=15 => :slide
    16 => :space
    else => :pause
  }
}

data Mouse { spot: Spot = :ramp, is_down: Bool = false }

fn make(tab: BrowserTab, edit mouse: Mouse, gesture: Gesture) {
  match gesture {
    :point(spot) => {
      point_at(tab, spot)
      mouse.spot = spot
    }
    :button => {
      if mouse.is_down { tab.pointer_up() } else { tab.pointer_down() }
      mouse.is_down = not mouse.is_down
    }
    :touch(spot) => {
      touch(tab, spot)
      tab.finger_up()
    }
    :arrow => tab.press_in("Roll", "left")
    :slide => tab.type("Speed", "92")
    :space => tab.press_in("Roll", "space")
    :pause => wait(2s)
  }
}

// The aim on show, the aims of the balls that people have rolled, and what the sign says.
data Look { aim: Aim, rolls: List<Aim>, can_roll: Bool, sign: Text }

fn look(tab: BrowserTab) -> Look {
  [line, speed] = aim(tab) else panic("there are two sliders")
  steps = line.cut(' ').0.to_int() else 0
  saved = tab.stored(:local, "game") else ""
  Look {
    aim: Aim.nearest(if line.ends_with("left") { -steps } else { steps }, speed.to_int() else 0),
    rolls: saved.split_text(`"roll":[`).list()[1..].map(rest => {
      json.try_decode<Aim>("{rest.cut('}').0}}") else panic("a roll begins with its aim")
    }),
    can_roll: tab.attribute("Roll", "aria-disabled") != "true",
    sign: sign(tab),
  }
}

fn open_with_mouse_on_ramp(lineup: Lineup) -> BrowserTab {
  tab = open_touch_screen(lineup)
  point_at(tab, :ramp)
  tab
}

test "a ball goes where the dots were, and a click rolls just when they were at the pointer" {
  set_time_limit(240s)
  lineup = each(Lineup.classmates, four_friends())
  tab = open_with_mouse_on_ramp(lineup)
  var dice = random.new(1), mouse = Mouse {}, before = look(tab)
  var at_press = before, began_on_dots = false, clicks = Set<(Bool, Bool)>()
  for step in 0..150 {
    gesture = draw_gesture(edit dice)
    make(tab, edit mouse, gesture)
    after = look(tab)
    has_rolled = after.rolls != before.rolls
    if has_rolled {
      expect (step, after.rolls) == (step, before.rolls + [before.aim])
    }

    if gesture == :button and mouse.is_down {
      (at_press, began_on_dots) = (before, mouse.spot.aim == before.aim)
    }

    // A browser sends no click for a press that a finger has interrupted.
    if gesture is :touch(_) { began_on_dots = false }

    is_release = gesture == :button and not mouse.is_down
    is_in_time = before.can_roll and (at_press.sign == before.sign or not lineup.has_friends())
    if is_release and is_in_time {
      ends_on_dots = mouse.spot.aim == before.aim
      expect (step, has_rolled) == (step, began_on_dots and ends_on_dots)
      _ = clicks.add((began_on_dots, ends_on_dots))
    } else if gesture != :space {
      expect (step, has_rolled) == (step, false)
    }

    before = after
  }

  // There were clicks of every kind.
  expect clicks.size == 4
}

// Whose aim is on show. It's empty for a solo player.
fn aimer(tab: BrowserTab) -> Text { turn(tab).replace("'s turn", "").replace(" has rolled", "") }

test "with the mouse off the board, each person has the last aim that they set" {
  set_time_limit(240s)
  tab = open_with_mouse_on_ramp(each(Lineup.classmates, four_friends()))
  var dice = random.new(2), mouse = Mouse {}, before = look(tab)
  var last_set = Map<Text, Aim>(), began_on_board = false, returns = 0
  for step in 0..100 {
    // Between other gestures, the mouse often crosses the board and goes on to the ramp or beyond.
    crossing = Gesture.point(spots[dice.below(3)])
    gesture = if dice.chance(0.3) { crossing } else { draw_gesture(edit dice) }
    make(tab, edit mouse, gesture)
    after = look(tab)
    if gesture == :button and mouse.is_down { began_on_board = mouse.spot.aim is not none }
    if gesture is :touch(_) { began_on_board = false }
    sets_aim = match gesture {
      :arrow | :slide => true
      :touch(spot) => spot.aim is not none
      :button => not mouse.is_down and began_on_board and mouse.spot.aim is not none
      :space => after.rolls != before.rolls
      :point(_) | :pause => false
    }

    if sets_aim { last_set[aimer(tab)] = after.aim }
    if dice.chance(0.3) {
      make(tab, edit mouse, :point(:ramp))
    } else if not mouse.is_down and dice.chance(0.3) {
      tab.hover(css("h1"))
      mouse.spot = :ramp
    }

    before = look(tab)
    if mouse.spot.aim is none {
      expect (step, before.aim) == (step, last_set.get(aimer(tab)) else Aim { line: 14, speed: 57 })
      if before.aim != after.aim { returns += 1 }
    }
  }

  expect returns >= 5
}
