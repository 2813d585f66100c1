// Runs the game from frame to frame, and plays the sounds that fall due.
import ./cues { cues_between }
import ./on_show { balls_in_sight }
import ./referee
import ./rules/diary { Frame, longest_frame }
import ./session
import ./sound

// The game stands still behind a dialog.
var is_paused = false

task keep_time {
  run while referee.game.has_started()
    and not (session.is_finished or @is_paused or referee.is_waiting)

  session.allow_results()
  var last_frame = whole_milliseconds(await Window.next_frame())
  loop {
    now = whole_milliseconds(await Window.next_frame())

    // A hidden tab gets no frames, so a long gap between two is cut short.
    play_for((now - last_frame).clamp(0, longest_frame))
    last_frame = now
  }
}

fn play_for(milliseconds: Frame) {
  make_sounds(referee.game.clock, referee.game.clock + milliseconds)
  referee.advance(milliseconds)
}

fn make_sounds(from: Int, to: Int) {
  for ball in balls_in_sight(referee.game) {
    for cue in cues_between(ball, from, to) { sound.play(cue, session.lineup.is_person(ball.seat)) }
  }
}

fn whole_milliseconds(time: F64) -> Int { time.round().to_int_clamped() }

pub fn pause() { @is_paused = true }

pub fn resume() {
  sound.wake()
  @is_paused = false
}
