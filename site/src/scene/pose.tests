import ../rules/children { Seat }
import ../rules/hand { Aim, Hand, Slip }
import ../rules/prices { Prices }

test "a ball goes from its child to where it's scored without a jump" (
  seat: Seat,
  hand: Hand,
  aim: Aim,
  slip: Slip,
) {
  ball = Ball { seat, hand, aim, slip, prices: Prices(), released_at: 500 }
  var last = starting_spot(seat)
  for clock in 500..ball.lands_at() + 1400 by 10 {
    pose = pose_at(ball, clock)
    place = pose.ground - Point { y: pose.height }
    expect (place - last).length() < 18.0
    last = place
  }

  // The ball is counted only once it has been seen to finish its bounces, and to start dropping.
  dropping = pose_at(ball, ball.lands_at() - drop_time)
  expect dropping.ground == on_screen(ball.throw().fly().end) and dropping.height == 0.0
  expect pose_at(ball, ball.lands_at() - drop_time - 10).height > 0.0

  if ball.ending() is some(basket) {
    expect (last - mouth_of(basket)).length() < 0.001
  } else {
    expect last.y > 600.0
  }
}
