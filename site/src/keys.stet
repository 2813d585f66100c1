// Playing from the keyboard.
import widgets/shortcuts { Command }
import ./input/aims
import ./presses
import ./session

pub type Move = left | right | faster | slower | roll

pub const commands: List<Command<Move>> = [
  Command { id: :left, label: "Line to the left", keys: "left" },
  Command { id: :right, label: "Line to the right", keys: "right" },
  Command { id: :faster, label: "More speed", keys: "up" },
  Command { id: :slower, label: "Less speed", keys: "down" },
  Command { id: :roll, label: "Roll", keys: "space" },
]

// The arrows take longer steps than the sliders do, to cross the board in time.
const stride = 2

var listener = shortcuts.Listener()

pub fn press(event: KeyEvent) {
  is_old = presses.is_old(presses.of_key(event))
  move = @listener.press(event, commands) else return
  if is_old { return }
  (line, speed) = (aims.current.line, aims.current.speed)
  match move {
    :left => aims.set(line - stride, speed)
    :right => aims.set(line + stride, speed)
    :faster => aims.set(line, speed + stride)
    :slower => aims.set(line, speed - stride)

    // A key that's still held from the last round mustn't throw away this round's ball.
    :roll => if not event.repeat { session.press_main_button() }
  }
}

// For a part of the page that has buttons, where Space should press the one that has the focus.
pub fn keep_space(event: KeyEvent) {
  if event.key == " " { event.stop_propagation() }
}
