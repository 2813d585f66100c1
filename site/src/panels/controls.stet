// The sliders for line and speed, and the button that rolls.
import ../referee
import ../rules/flight { highest_speed, lowest_speed, widest_line }
import ../session

fn describe_line(line: Int) -> Text {
  if line == 0 { "center" } else if line < 0 { "{-line} left" } else { "{line} right" }
}

pub view Controls() {
  live aim = session.aim

  <div class="controls">
    if session.lineup.has_friends() { <Turn/> }
    <Slider
      label="Line"
      low={-widest_line}
      high={widest_line}
      setting={@aim.line}
      words={describe_line(@aim.line)}
      on.slide={session.set_aim(value, session.aim.speed)}
    />
    <Slider
      label="Speed"
      low={lowest_speed}
      high={highest_speed}
      setting={@aim.speed}
      words="{@aim.speed}"
      on.slide={session.set_aim(session.aim.line, value)}
    />

    // A disabled button would lose the keyboard's focus after every roll. Carry on is a button of
    // its own, by its key, so that Stet drops the second half of a double click on it.
    <button
      key={referee.is_waiting}
      id="roll"
      autofocus={referee.is_waiting}
      class="primary"
      aria-disabled={not (session.can_roll or session.is_finished or referee.is_waiting)}
      on.click={
        is_by_key = event.click_count == 0
        if is_by_key or not session.is_press_old { session.press_main_button() }
      }
    >
      if referee.is_waiting {
        "Carry on"
      } else if session.is_finished {
        "See the results"
      } else {
        "Roll"
      }
    </button>
  </div>
}

view Turn() {
  live name = session.lineup.child(session.player).name()

  <p class="turn named seat-{session.player}">
    if session.has_ball { "{@name}'s turn" } else { "{@name} has rolled" }
  </p>
}

// A slider that has the focus keeps the arrow keys for itself, and keeps the focus between turns.
view Slider(label: Str, low: Int, high: Int, setting: Int, words: Str, on.slide: Int) {
  <label>
    <span>{label}</span>
    <input
      type="range"
      aria-label={label}
      aria-valuetext={words}
      aria-disabled={not session.can_aim}
      min={low}
      max={high}
      value={setting}
      on.input={on.slide(value)}
      on.keydown={if event.key.starts_with("Arrow") { event.stop_propagation() }}
    />
    <span class="setting">{words}</span>
  </label>
}
