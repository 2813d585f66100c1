// What the page shows of the game in play.
import ./on_show
import ./referee
import ./rules/history { replay }
import ./rules/standings { rank }

// The game changes on every frame, and these change far less often.
pub live prices = referee.game.prices
pub live landed = referee.game.landed
pub live lineup = referee.game.lineup
pub live landings = replay(@landed)
pub live ranking = rank(@landed)
pub live shows_dots = not referee.game.is_over()
pub live person_on_show = on_show.person_on_show(referee.game)
pub live hand_on_show = on_show.hand_on_show(referee.game)
pub live has_ball = referee.game.turn() is not none
pub live can_roll = @has_ball and not referee.is_waiting

pub live is_finished =
  referee.game.is_over() and on_show.lately_landed(referee.game, on_show.afterglow).is_empty()

var has_closed_results = false
pub live shows_results = @is_finished and not @has_closed_results

pub fn close_results() { @has_closed_results = true }

// The results then show if the game is finished, or else as soon as it is.
pub fn allow_results() { @has_closed_results = false }
