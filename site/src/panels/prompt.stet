// A sign between the board and the ramp, which says what a person can do now.
import ../on_show { person_on_show }
import ../referee
import ../rules/game { Game, round_count }
import ../session

fn prompt(game: Game, is_waiting: Bool) -> Text {
  if game.is_over() { return "That was the last ball" }
  with_friends = game.lineup.has_friends()
  if not (game.has_started() or with_friends) { return "You go first. Aim at a basket, and roll!" }
  seat = person_on_show(game)
  news = match game.ball_states[seat] {
    _ if is_waiting => "Paused until you carry on"
    :held if with_friends => "{game.child(seat).name()}'s turn"
    :rolled(_) if with_friends => "Wait for the ball to land"
    :held => "Roll when you like"
    :rolled(_) => "Your prices are locked in"
    :landed => "Watch where the stickers go"
  }

  "Round {game.round} of {round_count} · {news}"
}

pub view Prompt() {
  <p class="prompt named" role="status" class.urging={session.can_roll or referee.is_waiting}>
    {prompt(referee.game, referee.is_waiting)}
  </p>
}
