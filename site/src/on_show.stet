// What the picture and the sound pick out of a game. None of it has a say in the play.
import ./rules/ball { Ball }
import ./rules/children { Seat, seat_count }
import ./rules/game { Game }
import ./rules/hand { Aim, Hand, Slip }

// How long the picture goes on moving after a ball has landed, in milliseconds.
pub const afterglow = 1400

// The balls that came to rest within so many milliseconds.
pub fn lately_landed(game: Game, within: Int) -> List<Ball> {
  latest = game.landed[max(0, game.landed.size - seat_count)..]
  latest.filter(ball => game.clock - ball.lands_at() < within)
}

pub fn balls_in_sight(game: Game) -> List<Ball> {
  game.balls_on_their_way() + lately_landed(game, afterglow)
}

// The person whose turn it is or, between turns, the one who rolled last.
pub fn person_on_show(game: Game) -> Seat {
  if game.turn() is some(seat) { return seat }
  game.lineup.people()
      .filter(seat => game.ball_states[seat] is not :held)
      .max_by(seat => game.lineup.position(seat, game.round))
    else panic("if it's nobody's turn, somebody has rolled")
}

// The hand whose dots and odds are on show. On a turn, it's that of the ball to come. Between
// turns, it's that of the ball that was rolled last, though its owner may have another by now.
pub fn hand_on_show(game: Game) -> Hand {
  seat = person_on_show(game)
  match game.ball_states[seat] {
    :held => game.child(seat).hand()
    :rolled(ball) => ball.hand
    :landed =>
      game.landed.last_where(ball => ball.seat == seat)?.hand else panic("their ball has landed")
  }
}

// On a person's turn, the ball that they'd roll ends as the dot of its slip does, and the odds on
// show are its own.
pub proof fn what_shows_is_what_rolls(game: Game, aim: Aim, slip: Slip) {
  claim if game.turn() is some(seat) {
    after_roll(game, aim, slip).ball_states[seat] is :rolled(ball)
      and ball.hand == hand_on_show(game)
      and ball.throw() == hand_on_show(game).throws(aim)[slip]
      and ball.prices == game.prices
  }
}

spec fn after_roll(game: Game, aim: Aim, slip: Slip) -> Game {
  var after = game
  after.roll_for_person(aim, slip)
  after
}
