import ./hand { Aim }
import ./samples { at_apple, at_nothing, at_star, ball_at }

fn rolled(seat: Seat, aim: Aim) -> Ball { Ball { ..ball_at(aim), seat } }

test "equal scores share a place, and the next place is skipped" {
  rows = rank([
    rolled(3, at_star),
    rolled(0, at_nothing),
    rolled(1, at_apple),
    rolled(2, at_apple),
    rolled(2, at_apple),
  ])
  expect rows.map(row => (row.seat, row.place, row.stickers))
    == [(2, 1, 20), (3, 1, 20), (1, 3, 10), (0, 4, 0)]
  expect rows.map(row => row.balls.size) == [2, 1, 1, 1]
}

expect rank([]).all(row => row.place == 1)
