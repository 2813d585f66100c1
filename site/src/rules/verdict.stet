// What to make of a finished game: who won, and how much of it was luck.
import ./ball { Ball }
import ./children { Lineup }
import ./hand { Hand, on_average }
import ./standings { Standing }
import ./strategy { best_aim }

pub fn headline(rows: [Standing], lineup: Lineup) -> Text {
  winners = rows.filter(row => row.place == 1)

  // Everyone is named, but for the solo player.
  names = winners
    .filter(row => lineup.has_friends() or not lineup.is_person(row.seat))
    .map(row => lineup.child(row.seat).name())
  if names.is_empty() { return "You win!" }
  if names.size < winners.size { return "You tie with {names.join(" and ")}!" }
  if names.size == 1 { "{names[0]} wins" } else { "{names.join(" and ")} tie for first" }
}

fn worth_as_aimed(balls: [Ball]) -> Int {
  balls.sum(ball => ball.hand.worth(ball.aim, ball.prices))
}

// What these balls would win on average as they were aimed, to the nearest sticker.
pub fn expected_stickers(balls: [Ball]) -> Int {
  on_average(worth_as_aimed(balls)).round().to_int_clamped()
}

// How the aims compare with the best that there were at the same moments, as a percentage. It's
// rounded down, so that 100 means that none could have been better.
pub fn judgment(balls: [Ball]) -> Int {
  best = balls.sum(ball => ball.hand.worth(best_aim(ball.hand, ball.prices), ball.prices))
  if best == 0 { 100 } else { worth_as_aimed(balls) * 100 / best }
}

// The hand that all these balls were rolled with, if there was just the one.
pub fn only_hand(balls: [Ball]) -> Hand? {
  claim every hand: Hand {
    (result == hand) == (balls.size > 0 and every ball in balls { ball.hand == hand })
  }

  first = (try balls.first()).hand
  if balls.all(ball => ball.hand == first) { first } else { none }
}
