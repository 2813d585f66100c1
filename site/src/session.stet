// The game that's being played, and the player's aim. This is the only place where luck is drawn.
import ./cues { cues_between }
import ./records
import ./rules/children { Lineup, player }
import ./rules/game { Game }
import ./rules/history { replay }
import ./rules/standings { rank, standing }
import ./rules/wobble { Aim, Luck, slip_count }
import ./sound

// How long the picture goes on moving after a ball has landed, in milliseconds.
pub const afterglow = 1400

// A hidden tab gets no frames, so a long gap between two counts as this many milliseconds.
const longest_frame = 100

pub var game = Game(:classmates)
pub var aim = Aim { line: 14, speed: 57 }
var is_paused = false
var has_closed_results = false

// The game changes on every frame, and these change far less often.
pub live prices = @game.prices
pub live landed = @game.landed
pub live lineup = @game.lineup
pub live landings = replay(@landed)
pub live ranking = rank(@landed)
pub live can_roll = @game.hands[player] is :holding

pub live is_finished = @game.is_over() and @game.lately_landed(afterglow).is_empty()
pub live shows_results = @is_finished and not @has_closed_results

task keep_time {
  run while @game.has_started() and not @is_finished and not @is_paused

  var last_frame = whole_milliseconds(await Window.next_frame())
  loop {
    now = whole_milliseconds(await Window.next_frame())
    play_for((now - last_frame).clamp(0, longest_frame))
    last_frame = now
  }
}

fn play_for(milliseconds: Size) {
  make_sounds(@game.clock, @game.clock + milliseconds)
  has_landed = @game.advance(milliseconds) is not none
  if has_landed and @game.is_over() {
    records.add_game(@game.lineup, standing(@game.landed, player))
  }

  let_rival_roll()
}

fn let_rival_roll() {
  // A rival takes the one slip that's drawn, and can't hold their ball until a better one comes.
  claim draw_luck.calls.size == 1 and Game.roll_for_rival.calls.size == 1
  claim before Game.roll_for_rival(_, luck) { draw_luck returned luck }

  @game.roll_for_rival(draw_luck())
}

fn make_sounds(from: Int, to: Int) {
  for ball in @game.balls_in_sight(afterglow) {
    for cue in cues_between(ball, from, to) { sound.play(cue, ball.seat == player) }
  }
}

fn whole_milliseconds(time: F64) -> Int { time.round().to_int_clamped() }

fn draw_luck() -> Luck {
  // The slip is one draw among all fifty, just as it came.
  claim Random.below.calls.size == 1 and Random.below(50) returned result

  Random.below(slip_count)
}

pub fn set_aim(line: Int, speed: Int) { @aim = Aim.nearest(line, speed) }

pub fn roll() {
  // The player takes the one slip that's drawn, as a rival does.
  claim draw_luck.calls.size == 1 and Game.roll_for_player.calls.size == 1
  claim before Game.roll_for_player(_, _, luck) { draw_luck returned luck }

  @game.roll_for_player(@aim, draw_luck())
}

// The button that rolls, and its key, bring back the results once there are no more balls.
pub fn press_main_button() {
  if @is_finished { @has_closed_results = false } else { roll() }
}

pub fn close_results() { @has_closed_results = true }

pub fn start(lineup: Lineup) {
  @game = Game(lineup)
  @has_closed_results = false
}

pub fn pause() { @is_paused = true }

pub fn resume() { @is_paused = false }
