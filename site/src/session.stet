// The clock that runs the game, each person's aim, and what the page shows of them.
import ./cues { cues_between }
import ./on_show
import ./referee
import ./rules/diary { Frame, longest_frame }
import ./rules/hand { Aim }
import ./rules/history { replay }
import ./rules/standings { rank }
import ./sound

const first_aim = Aim { line: 14, speed: 57 }

// A friend's aim is kept under their name. A solo player has the empty one.
var aims = Map<Text, Aim>()

// A mouse that's over the board only borrows someone's dots. This is whose, and where it has them.
var pointed: (Text, Aim)? = none
var is_paused = false
var has_closed_results = false

// The game changes on every frame, and these change far less often.
pub live prices = referee.game.prices
pub live landed = referee.game.landed
pub live lineup = referee.game.lineup
pub live landings = replay(@landed)
pub live ranking = rank(@landed)
pub live shows_dots = not referee.game.is_over()
pub live person_on_show = on_show.person_on_show(referee.game)
pub live hand_on_show = on_show.hand_on_show(referee.game)
pub live has_ball = referee.game.turn() is not none
pub live can_roll = @has_ball and not referee.is_waiting
pub live can_aim = @has_ball or not @lineup.has_friends()

live aimer = if @lineup.has_friends() { @lineup.child(@person_on_show).key() } else { "" }
live kept_aim = @aims.get(@aimer) else first_aim
pub live aim = if @pointed is some((whose, there)) and whose == @aimer { there } else { @kept_aim }

pub live is_finished =
  referee.game.is_over() and on_show.lately_landed(referee.game, on_show.afterglow).is_empty()

pub live shows_results = @is_finished and not @has_closed_results

task keep_time {
  run while referee.game.has_started() and not (@is_finished or @is_paused or referee.is_waiting)

  @has_closed_results = false
  var last_frame = whole_milliseconds(await Window.next_frame())
  loop {
    now = whole_milliseconds(await Window.next_frame())

    // A hidden tab gets no frames, so a long gap between two is cut short.
    play_for((now - last_frame).clamp(0, longest_frame))
    last_frame = now
  }
}

fn play_for(milliseconds: Frame) {
  make_sounds(referee.game.clock, referee.game.clock + milliseconds)
  referee.advance(milliseconds)
}

fn make_sounds(from: Int, to: Int) {
  for ball in on_show.balls_in_sight(referee.game) {
    for cue in cues_between(ball, from, to) { sound.play(cue, @lineup.is_person(ball.seat)) }
  }
}

fn whole_milliseconds(time: F64) -> Int { time.round().to_int_clamped() }

pub fn set_aim(line: Int, speed: Int) {
  if not @can_aim { return }
  @aims[@aimer] = Aim.nearest(line, speed)
  @pointed = none
}

pub fn keep_aim() { set_aim(@aim.line, @aim.speed) }

// With none, the mouse has left the board.
pub fn point_at(aim: Aim?) {
  @pointed = if @can_aim and aim is some(there) { (@aimer, there) } else { none }
}

pub fn roll() {
  sound.wake()
  if @can_roll { keep_aim() }
  referee.let_person_roll(@aim)
}

// The button that rolls, and its key, also carry on with a game that has come back, and bring back
// the results once there are no more balls.
pub fn press_main_button() {
  if referee.is_waiting {
    sound.wake()
    referee.carry_on()
    Window.focus("roll")
  } else if @is_finished {
    @has_closed_results = false
  } else {
    roll()
  }
}

pub fn close_results() { @has_closed_results = true }

pub fn pause() { @is_paused = true }

pub fn resume() {
  sound.wake()
  @is_paused = false
}
