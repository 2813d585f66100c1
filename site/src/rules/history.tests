import ./game { Game }
import ./samples { at_apple, at_nothing, at_star, ball_at, pass }

test "a landing lists the baskets that gained" {
  landings = replay([ball_at(at_apple), ball_at(at_nothing), ball_at(at_apple)])
  expect landings[0].gains() == [(:crown, 2), (:moon, 2), (:rocket, 1)]
  expect landings[1].gains().is_empty()
  expect landings[2].gains() == [(:crown, 1), (:moon, 1)]
}

test "a replay has the prices that the game had" {
  var game = Game(:big_kids)
  while not game.is_over() {
    game.roll_for_person(at_star, 7)
    pass(edit game, 500)
    expect (replay(game.landed).last()?.after else Prices()) == game.prices
  }
}
