// The game that's being played, and the only place where luck is drawn. No other file can change
// the game, so none can put an earlier one back, to try a ball again after seeing its slip.
import ./records
import ./rules/ball { Ball }
import ./rules/children { Lineup }
import ./rules/game { Game }
import ./rules/wobble { Aim, Luck, slip_count }

pub var game = Game(:classmates)

pub fn start(lineup: Lineup) {
  if @game.is_under_way() { records.add_left_game(@game.lineup) }
  @game = Game(lineup)
}

pub fn advance(milliseconds: Size) -> Ball? { @game.advance(milliseconds) }

pub fn let_player_roll(aim: Aim) {
  // The player takes the one slip that's drawn.
  claim draw_luck.calls.size == 1 and Game.roll_for_player.calls.size == 1
  claim before Game.roll_for_player(_, _, luck) { draw_luck returned luck }

  @game.roll_for_player(aim, draw_luck())
}

pub fn let_rival_roll() {
  // So does a rival.
  claim draw_luck.calls.size == 1 and Game.roll_for_rival.calls.size == 1
  claim before Game.roll_for_rival(_, luck) { draw_luck returned luck }

  @game.roll_for_rival(draw_luck())
}

fn draw_luck() -> Luck {
  // The slip is one draw among all fifty, just as it came.
  claim Random.below.calls.size == 1 and Random.below(50) returned result

  Random.below(slip_count)
}
