// Who is winning.
import ./ball { Ball }
import ./children { Seat, seat_count }

pub data Standing { key seat: Seat, place: Int, stickers: Int, balls: List<Ball> }

// The leader comes first. Children with the same score share a place, and stay in seat order.
pub fn rank(landed: [Ball]) -> List<Standing> {
  claim result.size == seat_count
  claim every seat: Seat { result.any(row => row.seat == seat) }
  claim every row in result { row == standing(landed, row.seat) }
  claim every i in 1..result.size { result[i - 1].stickers >= result[i].stickers }

  var rows = List.filled_by(seat_count, seat => standing(landed, seat))
  rows.sort_by(row => -row.stickers)
  rows
}

pub fn standing(landed: [Ball], seat: Seat) -> Standing {
  claim result.seat == seat and result.balls == landed.filter(ball => ball.seat == seat)
  claim result.stickers == score(landed, seat) == result.balls.sum(ball => ball.stickers())
  claim result.place == 1 + range_list(0, 4).count(other => score(landed, other) > result.stickers)

  // Nobody is given first place who was beaten, or denied it who wasn't.
  claim (result.place == 1) == every other: Seat { score(landed, other) <= score(landed, seat) }

  stickers = score(landed, seat)
  var place = 1
  for other in 0..seat_count {
    if score(landed, other) > stickers { place += 1 }
  }

  Standing { seat, place, stickers, balls: landed.filter(ball => ball.seat == seat) }
}

pub fn score(landed: [Ball], seat: Seat) -> Int {
  landed.sum(ball => if ball.seat == seat { ball.stickers() } else { 0 })
}
