// The sliders for line and speed, and the button that rolls.
import ../input/aims
import ../presses
import ../referee
import ../rules/flight { highest_speed, lowest_speed, widest_line }
import ../session

fn describe_line(line: Int) -> Text {
  if line == 0 { "center" } else if line < 0 { "{-line} left" } else { "{line} right" }
}

pub view Controls() {
  live aim = aims.current

  // Not every browser says which pointer made a click.
  var pointer_on_roll = 0

  <div class="controls">
    if session.lineup.has_friends() { <Turn/> }
    <Slider
      label="Line"
      low={-widest_line}
      high={widest_line}
      setting={@aim.line}
      words={describe_line(@aim.line)}
      on.slide={aims.set(value, aims.current.speed)}
    />
    <Slider
      label="Speed"
      low={lowest_speed}
      high={highest_speed}
      setting={@aim.speed}
      words="{@aim.speed}"
      on.slide={aims.set(aims.current.line, value)}
    />

    // A disabled button would lose the keyboard's focus after every roll. Carry on is a button of
    // its own, by its key, so that Stet drops the second half of a double click on it.
    <button
      key={referee.is_waiting}
      id="roll"
      autofocus={referee.is_waiting}
      class="primary"
      aria-disabled={not (session.can_roll or session.is_finished or referee.is_waiting)}
      on.pointerdown={
        @pointer_on_roll = event.id

        // A pen can take the mouse off the board, and the dots mustn't jump back during its press.
        if session.can_roll { aims.keep() }
      }
      on.pointerup={@pointer_on_roll = event.id}
      on.keyup={if presses.is_old(:key(event.key)) { event.prevent_default() }}
      on.click={
        is_by_key = event.click_count == 0
        is_old = not is_by_key and presses.is_old(:pointer(@pointer_on_roll))
        if not (is_old and session.can_roll) { session.press_main_button() }
      }
    >
      if referee.is_waiting {
        "Carry on"
      } else if session.is_finished {
        "See the results"
      } else {
        "Roll"
      }
    </button>
  </div>
}

view Turn() {
  live name = session.lineup.child(session.person_on_show).name()

  <p class="turn named seat-{session.person_on_show}">
    if session.has_ball { "{@name}'s turn" } else { "{@name} has rolled" }
  </p>
}

// A slider that has the focus keeps the arrow keys for itself, and keeps the focus between turns.
view Slider(label: Str, low: Int, high: Int, setting: Int, words: Str, on.slide: Int) {
  // An input event doesn't say what caused it, so this is the pointer that last pulled the knob,
  // until it's lifted. A finger that the browser has canceled can still pull, until its touch ends.
  var puller: Int? = none

  fn hear_key(event: KeyEvent) {
    if event.key.starts_with("Arrow") { event.stop_propagation() }
    if not presses.is_old(presses.of_key(event)) {
      @puller = none
    } else if event.key != "Tab" {
      event.prevent_default()
    }
  }

  // If the input heard the moves too, Stet would have it capture the pointer, and a pen couldn't
  // drag.
  <label on.pointermove={if presses.is_down(event) { @puller = event.id }}>
    <span>{label}</span>
    <input
      type="range"
      aria-label={label}
      aria-valuetext={words}
      aria-disabled={not aims.can_aim}
      min={low}
      max={high}
      value={setting}
      on.pointerdown={@puller = event.id}
      on.pointerup={@puller = none}
      on.touchend={@puller = none}
      // A pen that was lifted beside the slider would go on pulling the knob from the air.
      on.mousemove={if not presses.is_down(event) { event.prevent_default() }}
      on.keydown={hear_key(event)}
      on.input={if not (@puller is some(id) and presses.is_old(:pointer(id))) { on.slide(value) }}
    />
    <span class="setting">{words}</span>
  </label>
}
