import ./prices { Prices }
import ./samples { at_nothing, at_star, ball_at, four_friends, two_friends }
import ./standings { rank }

fn headline_when_hit_by(seats: [Int], lineup: Lineup = :classmates) -> Text {
  headline(rank(seats.map(seat => Ball { ..ball_at(at_star), seat })), lineup)
}

expect headline_when_hit_by([1]) == "You win!"
expect headline_when_hit_by([1, 2, 2]) == "Theo wins"
expect headline_when_hit_by([3, 1]) == "You tie with Juno!"
expect headline_when_hit_by([3, 0]) == "Mina and Juno tie for first"
expect headline_when_hit_by([1], two_friends()) == "Ana wins"
expect headline_when_hit_by([3, 0], two_friends()) == "Zara and Ben tie for first"
expect headline_when_hit_by([], four_friends()) == "Ana and Ben and Cy and Di tie for first"

test "the expected stickers go by the aim, and not by how the ball fell" {
  // This aim has a 60% chance of 20, and a 4% chance of 15.
  expect expected_stickers([ball_at(at_star)]) == 13
  expect expected_stickers(List.filled(5, Ball { ..ball_at(at_star), slip: 49 })) == 63
}

test "one perfect aim and one at nothing are worth half of the best" {
  perfect = ball_at(best_aim(:fair, Prices()))
  expect judgment([perfect]) == 100
  expect judgment([perfect, ball_at(at_nothing)]) == 50
}

test "each ball is judged against the best for the hand that rolled it" {
  balls =
    [Hand.sharp, Hand.very_wild].map(hand => Ball { ..ball_at(best_aim(hand, Prices())), hand })

  expect judgment(balls) == 100
}
