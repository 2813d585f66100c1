// Fingers, buttons and keys that are still down when a turn begins. test/pen.py has the pens.
import test_tabs { BrowserTab, css, wait }
import ../helpers {
  aim, alley, drag_to, is_holding_ball, open_alley, open_touch_screen, open_with, roll_at, shirts,
  touch, turn,
}
import ../rules/samples { four_friends }

with test_tabs

test "Ana's resting finger doesn't take the aim that Ben has tapped" {
  tab = open_touch_screen(four_friends())
  tab.resize(820, 1180)
  roll_at(tab, 0, 34)
  tab.finger_down(alley, 74.0, 120.0)
  wait(3s)
  touch(tab, :apple, finger: 2)
  tab.finger_up(finger: 2)
  tab.finger_move(alley, 75.0, 121.0)
  tab.finger_up()
  expect turn(tab) == "Ben's turn" and aim(tab) == ["center", "34"]
  tab.tap("Roll")
  wait(3s)
  expect shirts(tab) == [10, 5, 0, 0]
}

test "a slider that's held from between turns doesn't move Ben's aim" {
  tab = open_with(four_friends())
  roll_at(tab, 0, 34)
  tab.point_at("Line", 20.0, 8.0)
  tab.pointer_down()
  wait(3s)
  tab.point_at("Line", 30.0, 8.0)
  tab.pointer_up()
  expect turn(tab) == "Ben's turn" and aim(tab) == ["14 right", "57"] and tab.value("Line") == "14"
}

test "an arrow key that's held from between turns doesn't move Ben's aim, and a new press does" {
  tab = open_with(four_friends())
  roll_at(tab, 0, 34)
  tab.focus(each("Roll", "Line"))
  tab.key_down("left")
  wait(3s)
  for _ in 0..3 { tab.key_repeat("left") }
  tab.key_up("left")
  expect turn(tab) == "Ben's turn" and aim(tab) == ["14 right", "57"] and tab.value("Line") == "14"
  tab.press_in("Roll", "left")
  expect aim(tab) == ["12 right", "57"]
}

// Something that can be held down, and the control that it's on.
type Hold = mouse(Text) | finger(Text) | key(Text, Text)

fn every_hold() -> List<Hold> {
  places: List<Text> = [alley, "Line", "Speed", "Roll"]
  places.flat_map(place => [Hold.mouse(place), :finger(place)])
    + ["left", "up", "space", "enter"].map(key => Hold.key("Roll", key))
    + ["left", "pageup", "end", "space"].map(key => Hold.key("Line", key))
}

fn height_in(place: Str) -> F64 {
  if place == alley { 200.0 } else { 8.0 }
}

fn Hold.begin(self, tab: BrowserTab) {
  match self {
    :mouse(place) => {
      tab.point_at(place, 40.0, height_in(place))
      tab.pointer_down()
    }
    :finger(place) => tab.finger_down(place, 40.0, height_in(place))
    :key(place, key) => {
      tab.focus(place)
      tab.key_down(key)
    }
  }
}

fn Hold.stir(self, tab: BrowserTab, x: F64) {
  match self {
    :mouse(place) => tab.point_at(place, x, height_in(place))

    // If it went further, the browser would begin to scroll, and tell the page of no other finger.
    :finger("Roll") => tab.finger_move("Roll", 40.0 + x / 20.0, 8.0)
    :finger(place) => tab.finger_move(place, x, height_in(place))
    :key(place, key) => {
      tab.focus(place)
      tab.key_repeat(key)
    }
  }
}

fn Hold.lift(self, tab: BrowserTab) {
  match self {
    :mouse(_) => tab.pointer_up()
    :finger(_) => tab.finger_up()
    :key(_, key) => tab.key_up(key)
  }
}

// Uses a button with whatever is free.
fn Hold.press_meanwhile(self, tab: BrowserTab, button: Str) {
  if self is :key(_, _) { tab.click(button) } else { tab.press_in(button, "enter") }
}

// A new press of each kind that aims, one for each number.
fn aim_afresh(tab: BrowserTab, kind: Int) {
  if kind == 0 {
    tab.finger_down(alley, 350.0, 100.0, finger: 2)
    drag_to(tab, :apple, finger: 2)
    tab.finger_up(finger: 2)
  } else {
    tab.press_in(if kind == 1 { "Roll" } else { "Line" }, "right")
  }
}

fn state(tab: BrowserTab) -> List<Text> { tab.texts(css(".turn, .setting")) }

// Where the sliders' knobs are, in the words that stand beside them.
fn describe_sliders(tab: BrowserTab) -> List<Text> {
  line = tab.value("Line").to_int() else panic("a slider holds a number")
  side = if line < 0 { "left" } else { "right" }
  [if line == 0 { "center" } else { "{line.abs()} {side}" }, tab.value("Speed")]
}

type Began = between_turns | last_turn | last_game

test "nothing that went down before a turn aims or rolls in it, and new presses still aim" {
  set_time_limit(240s)
  began = each(Began.between_turns, :last_turn, :last_game)
  has_new_presses = each(false, true)
  tab = open_touch_screen(four_friends())
  for hold in every_hold() {
    tab.reload()
    if began == :between_turns { tab.press("space") }
    hold.begin(tab)
    if began == :last_turn { hold.press_meanwhile(tab, "Roll") }
    if began == :last_game { hold.press_meanwhile(tab, "New game") }
    if tab.is_visible("Start a new game") { hold.press_meanwhile(tab, "Start a new game") }
    wait(3s)

    var before = state(tab)
    expect (hold, before[0])
      == (hold, if began == :last_game { "Ana's turn" } else { "Ben's turn" })
    hold.stir(tab, 60.0)
    expect (hold, state(tab)) == (hold, before)
    for kind in 0..if has_new_presses { 3 } else { 0 } {
      aim_afresh(tab, kind)
      before = [before[0], ["center", "2 right", "3 right"][kind], "34"]
      expect (hold, state(tab)) == (hold, before)
      hold.stir(tab, 80.0 + 10.0 * F64(kind))
      expect (hold, state(tab)) == (hold, before)
    }

    hold.lift(tab)
    expect (hold, state(tab)) == (hold, before)
    expect (hold, describe_sliders(tab)) == (hold, aim(tab))
    tab.store(:local, "game", none, is_heard: false)
  }
}

// With Shift, the button takes the Space for itself.
test "Shift and Space, held on Roll from between turns, don't roll Ben's ball" {
  tab = open_touch_screen(four_friends())
  roll_at(tab, 0, 34)
  for key in ["shift", "space"] { tab.key_down(key) }
  wait(3s)
  for key in ["space", "shift"] { tab.key_up(key) }
  expect turn(tab) == "Ben's turn"
}

test "a solo player can aim with whatever they're holding, in any round" {
  set_time_limit(120s)
  tab = open_touch_screen(:classmates)
  for hold in [
    Hold.mouse(alley),
    :finger(alley),
    :mouse("Line"),
    :key("Roll", "left"),
    :key("Line", "left"),
  ] {
    tab.press_in("Roll", "space")
    hold.begin(tab)
    wait(10s)
    before = aim(tab)
    hold.stir(tab, 100.0)
    expect (hold, aim(tab) != before) == (hold, true)
    hold.lift(tab)
  }
}

test "a solo player's Space that's pressed again, or held into the next round, rolls no more balls" {
  tab = open_alley()
  tab.press("space")
  tab.key_down("space")
  for _ in 0..12 {
    wait(1s)
    tab.key_repeat("space")
  }

  expect is_holding_ball(tab)
  tab.key_up("space")
  tab.press("space")
  expect not is_holding_ball(tab)
}

test "a press that's held into the next turn rolls nothing, and a fresh one does" {
  set_time_limit(120s)
  target = each(alley, "Roll")
  begins_in_last_turn = each(false, true)
  tab = open_with(four_friends())
  tab.point_at(target, 100.0, if target == "Roll" { 20.0 } else { 100.0 })
  if begins_in_last_turn { tab.pointer_down() }
  tab.press("space")
  if not begins_in_last_turn { tab.pointer_down() }
  wait(3s)
  tab.pointer_up()
  expect turn(tab) == "Ben's turn" and aim(tab) == ["14 right", "57"]
  wait(1s)
  tab.click(target)
  expect turn(tab) == "Ben has rolled"
}

test "a finger that's left on the board doesn't move the next person's aim, and a fresh one does" {
  tab = open_touch_screen(four_friends())
  touch(tab, :clover)
  tab.press("space")
  wait(3s)
  drag_to(tab, :apple)
  tab.finger_up()
  expect turn(tab) == "Ben's turn" and aim(tab) == ["14 right", "57"]
  touch(tab, :clover)
  drag_to(tab, :apple)
  expect aim(tab) == ["center", "34"]
}

test "a key that's held into the next turn rolls nothing, and a fresh one does" {
  key = each("space", "enter")
  tab = open_with(four_friends())
  tab.click("Roll")
  tab.key_down(key)
  for _ in 0..8 {
    wait(500ms)
    tab.key_repeat(key)
  }

  tab.key_up(key)
  expect turn(tab) == "Ben's turn"
  tab.press(key)
  expect turn(tab) == "Ben has rolled"
}
