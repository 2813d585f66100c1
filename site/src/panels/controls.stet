// The sliders for line and speed, and the button that rolls.
import ../input/aims
import ../input/presses { MainButton, Slider }
import ../referee
import ../rules/flight { highest_speed, lowest_speed, widest_line }
import ../session

fn describe_line(line: Int) -> Text {
  if line == 0 { "center" } else if line < 0 { "{-line} left" } else { "{line} right" }
}

pub view Controls() {
  live aim = aims.current

  <div class="controls">
    if session.lineup.has_friends() { <Turn/> }
    <Slider
      label="Line"
      low={-widest_line}
      high={widest_line}
      setting={@aim.line}
      words={describe_line(@aim.line)}
      on.slide={aims.set(value, aims.current.speed)}
    />
    <Slider
      label="Speed"
      low={lowest_speed}
      high={highest_speed}
      setting={@aim.speed}
      words="{@aim.speed}"
      on.slide={aims.set(aims.current.line, value)}
    />
    <MainButton>
      if referee.is_waiting {
        "Carry on"
      } else if session.is_finished {
        "See the results"
      } else {
        "Roll"
      }
    </MainButton>
  </div>
}

view Turn() {
  live name = session.lineup.child(session.person_on_show).name()

  <p class="turn named seat-{session.person_on_show}">
    if session.has_ball { "{@name}'s turn" } else { "{@name} has rolled" }
  </p>
}
