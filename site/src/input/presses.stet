// What each key, mouse button, finger and pen does: when it aims, and when it rolls. The controls
// that hear them are here too, and the keys come from the outermost element of the page.
import browser
import widgets/shortcuts { Command }
import ../referee
import ../rules/flight { Throw }
import ../rules/hand { Aim }
import ../rules/point { Point }
import ../scene/layout { height, on_board, width }
import ../session
import ../sound
import ./aims
import ./old_presses { is_old_key, is_old_pointer }

// The referee ignores this between turns, and while the game waits for Carry on.
fn roll() {
  sound.wake()
  if session.can_roll { aims.keep() }
  referee.let_person_roll(aims.current)
}

// The button that rolls, and its key, also carry on with a game that has come back, and bring back
// the results once there are no more balls.
fn press_main_button() {
  if referee.is_waiting {
    sound.wake()
    referee.carry_on()
    Window.focus("roll")
  } else if session.is_finished {
    session.allow_results()
  } else {
    roll()
  }
}

pub type Move = left | right | faster | slower | roll

pub const keys: List<Command<Move>> = [
  Command { id: :left, label: "Line to the left", keys: "left" },
  Command { id: :right, label: "Line to the right", keys: "right" },
  Command { id: :faster, label: "More speed", keys: "up" },
  Command { id: :slower, label: "Less speed", keys: "down" },
  Command { id: :roll, label: "Roll", keys: "space" },
]

// The arrows take longer steps than the sliders do, to cross the board in time.
const stride = 2

var listener = shortcuts.Listener()

pub fn press_key(event: KeyEvent) {
  old_presses.note_key(event)
  move = @listener.press(event, keys) else return
  if is_old_key(event.key) { return }
  (line, speed) = (aims.current.line, aims.current.speed)
  match move {
    :left => aims.set(line - stride, speed)
    :right => aims.set(line + stride, speed)
    :faster => aims.set(line, speed + stride)
    :slower => aims.set(line, speed - stride)

    // A key that's still held from the last round mustn't throw away this round's ball.
    :roll => if not event.repeat { press_main_button() }
  }
}

// For a part of the page that has buttons, where Space should press the one that has the focus.
pub fn keep_space(event: KeyEvent) {
  if event.key == " " { event.stop_propagation() }
}

fn is_mouse(event: PointerEvent) -> Bool { not (event.touch or event.pen) }

// A mouse or a pen also moves while it's up. Its pressure can't be relied on to tell.
fn is_down(event: PointerEvent) -> Bool {
  browser.event_of(event.handle)?.as<MouseEvent>()?.buttons != 0
}

// This is none if the pointer isn't on the board.
fn aim_under(event: PointerEvent) -> Aim? {
  throw = Throw.at(try on_board(Point { x: event.x, y: event.y } * (width / event.width)))
  Aim.nearest(throw.line, throw.speed)
}

// A finger or a pen sets the aim, where a mouse only points.
fn aim_at(event: PointerEvent) {
  if is_mouse(event) { return aims.point(aim_under(event)) }
  if aim_under(event) is some(aim) { aims.set(aim.line, aim.speed) }
}

fn follow(event: PointerEvent) {
  may_aim = if is_down(event) { not is_old_pointer(event.id) } else { is_mouse(event) }
  if may_aim { aim_at(event) }
}

// A click on the board rolls if the dots are at the mouse both as it's pressed and as it's let go.
// Any other only sets the aim.
type Click = sets_aim | rolls

// What the click would do, going by this moment alone. A finger or a pen hides the dots, so only a
// mouse clicks.
fn click_at(event: PointerEvent) -> Click? {
  if not is_mouse(event) { return none }
  if (try aim_under(event)) == aims.current { :rolls } else { :sets_aim }
}

// The <svg> that the alley is drawn in, which takes the presses on it.
pub view PressableAlley(children: view(), ...svg) {
  // What the click would do as the button went down, and what it's to do now that it's been let go.
  var at_press: Click? = none
  var due: Click? = none

  fn press(event: PointerEvent) {
    @at_press = if event.button == 0 { click_at(event) } else { none }
    @due = none
    aim_at(event)
  }

  fn release(event: PointerEvent) {
    @due = none
    if not is_mouse(event) { return }
    if @at_press is some(first) and not is_old_pointer(event.id) and click_at(event) is some(last) {
      @due = if first == :rolls and last == :rolls { :rolls } else { :sets_aim }
      aim_at(event)
    }

    @at_press = none
  }

  // The aim and the roll wait for the click, which Stet drops if it's the second half of a double
  // click that began on a dialog.
  fn click() {
    if @due is not none { aims.keep() }
    if @due == :rolls { roll() }
    @due = none
  }

  <div role="presentation" on.click={click()}>
    <svg
      ...
      viewBox="0 0 {width} {height}"
      role="img"
      aria-label="The alley"
      class.loaded={session.can_roll}
      on.pointermove={follow(event)}
      on.pointerdown={press(event)}
      on.pointerup={release(event)}
      on.pointerleave={if is_mouse(event) { aims.point(none) }}
      on.pointercancel={if is_mouse(event) { @at_press = none }}
    >
      children()
    </svg>
  </div>
}

// A slider that has the focus keeps the arrow keys for itself, and keeps the focus between turns.
pub view Slider(label: Str, low: Int, high: Int, setting: Int, words: Str, on.slide: Int) {
  // The pointer that last pulled the knob has it until it's lifted. A finger that the browser has
  // canceled can still pull, until its touch ends.
  live grip = old_presses.grip()

  fn hear_key(event: KeyEvent) {
    if event.key.starts_with("Arrow") { event.stop_propagation() }
    old_presses.note_key(event)
    if not is_old_key(event.key) {
      @grip.let_go()
    } else if event.key != "Tab" {
      event.prevent_default()
    }
  }

  // If the input heard the moves too, Stet would have it capture the pointer, and a pen couldn't
  // drag.
  <label on.pointermove={if is_down(event) { @grip.pass_to(event.id) }}>
    <span>{label}</span>
    <input
      type="range"
      aria-label={label}
      aria-valuetext={words}
      aria-disabled={not aims.can_aim}
      min={low}
      max={high}
      value={setting}
      on.pointerdown={@grip.pass_to(event.id)}
      on.pointerup={@grip.let_go()}
      on.touchend={@grip.let_go()}
      // A pen that was lifted beside the slider would go on pulling the knob from the air.
      on.mousemove={if not is_down(event) { event.prevent_default() }}
      on.keydown={hear_key(event)}
      on.input={if not @grip.is_by_old_press() { on.slide(value) }}
    />
    <span class="setting">{words}</span>
  </label>
}

pub view MainButton(children: view()) {
  // A click comes after its pointer is lifted, so this never lets go. Until the button has seen a
  // pointer, it takes one's click for pointer 0's.
  live grip = old_presses.grip(first_pointer: 0)

  fn press(event: PointerEvent) {
    @grip.pass_to(event.id)

    // A pen can take the mouse off the board, and the dots mustn't jump back during its press.
    if session.can_roll { aims.keep() }
  }

  fn click(is_by_key: Bool) {
    is_old = not is_by_key and @grip.is_by_old_press()
    if not (is_old and session.can_roll) { press_main_button() }
  }

  // A disabled button would lose the keyboard's focus after every roll. Carry on is a button of its
  // own, by its key, so that Stet drops the second half of a double click on it.
  <button
    key={referee.is_waiting}
    id="roll"
    autofocus={referee.is_waiting}
    class="primary"
    aria-disabled={not (session.can_roll or session.is_finished or referee.is_waiting)}
    on.pointerdown={press(event)}
    on.pointerup={@grip.pass_to(event.id)}
    on.keyup={if is_old_key(event.key) { event.prevent_default() }}
    on.click={click(event.click_count == 0)}
  >
    children()
  </button>
}
