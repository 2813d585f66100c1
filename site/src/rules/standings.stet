// Who is winning.
import ./ball { Ball }
import ./children { Seat, seat_count }

pub data Standing { key seat: Seat, place: Int, stickers: Int, balls: List<Ball> }

// The leader comes first. Children with the same score share a place, and stay in seat order.
pub fn rank(landed: [Ball]) -> List<Standing> {
  claim result.size == seat_count
  claim every row in result { row.stickers == score(landed, row.seat) }
  claim every i in 1..result.size { result[i - 1].stickers >= result[i].stickers }

  var rows = List.filled_by(seat_count, seat => standing(landed, seat))
  rows.sort_by(row => -row.stickers)
  rows
}

pub fn standing(landed: [Ball], seat: Seat) -> Standing {
  stickers = score(landed, seat)
  var place = 1
  for other in 0..seat_count {
    if score(landed, other) > stickers { place += 1 }
  }

  Standing { seat, place, stickers, balls: landed.filter(ball => ball.seat == seat) }
}

pub fn score(landed: [Ball], seat: Seat) -> Int {
  landed.sum(ball => if ball.seat == seat { ball.stickers() } else { 0 })
}
