// Gestures that are drawn at random, for the long runs in presses.tests and aims.tests.
import json
import random
import test_tabs { BrowserTab, wait }
import ../helpers { Spot, aim, open_touch_screen, point_at, sign, touch }
import ../rules/children { Lineup }
import ../rules/hand { Aim }

// All but the last are on the board.
pub const spots: [Spot; 4] = [:apple, :heart, :corner, :ramp]

// `button` presses the mouse's button, or lets it go if it's down.
pub type Gesture = point(Spot) | button | touch(Spot) | arrow | slide | space | pause

pub fn draw_gesture(edit dice: random.Rng) -> Gesture {
  spot = spots[dice.below(spots.size)]
  match dice.below(20) {
    0..=2 => :point(spot)
    3..=10 => :button
    11 => :touch(spot)
    12..=13 => :arrow
    14..=15 => :slide
    16 => :space
    else => :pause
  }
}

pub data Mouse { spot: Spot = :ramp, is_down: Bool = false }

pub fn make(tab: BrowserTab, edit mouse: Mouse, gesture: Gesture) {
  match gesture {
    :point(spot) => {
      point_at(tab, spot)
      mouse.spot = spot
    }
    :button => {
      if mouse.is_down { tab.pointer_up() } else { tab.pointer_down() }
      mouse.is_down = not mouse.is_down
    }
    :touch(spot) => {
      touch(tab, spot)
      tab.finger_up()
    }
    :arrow => tab.press_in("Roll", "left")
    :slide => tab.type("Speed", "92")
    :space => tab.press_in("Roll", "space")
    :pause => wait(2s)
  }
}

// The aim on show, the aims of the balls that people have rolled, and what the sign says.
pub data Look { aim: Aim, rolls: List<Aim>, can_roll: Bool, sign: Text }

pub fn look(tab: BrowserTab) -> Look {
  [line, speed] = aim(tab) else panic("there are two sliders")
  steps = line.cut(' ').0.to_int() else 0
  saved = tab.stored(:local, "game") else ""
  Look {
    aim: Aim.nearest(if line.ends_with("left") { -steps } else { steps }, speed.to_int() else 0),
    rolls: saved.split_text(`"roll":[`).list()[1..].map(rest => {
      json.try_decode<Aim>("{rest.cut('}').0}}") else panic("a roll begins with its aim")
    }),
    can_roll: tab.attribute("Roll", "aria-disabled") != "true",
    sign: sign(tab),
  }
}

pub fn open_with_mouse_on_ramp(lineup: Lineup) -> BrowserTab {
  tab = open_touch_screen(lineup)
  point_at(tab, :ramp)
  tab
}
