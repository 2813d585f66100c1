import ../rules/ball { Ball }
import ../rules/children { Seat }
import ../rules/point { Point }
import ./layout { moved_to }
import ./pose { Pose, pose_at }

// Draws either the balls that are falling behind the baskets, or the rest.
pub view Balls(balls: [Ball], clock: Int, are_falling: Bool) {
  for ball in balls key (ball.seat, ball.released_at) {
    pose = pose_at(ball, clock)
    if pose.is_falling == are_falling { <PosedBall seat={ball.seat} pose={pose}/> }
  }
}

pub view PosedBall(seat: Seat, pose: Pose) {
  <g class="ball seat-{seat}" transform="{moved_to(pose.ground)} scale({pose.radius / 10.0})">
    <ellipse class="shadow" cy="6" rx="9" ry="5"/>
    <g transform={moved_to(Point { y: -pose.height * 10.0 / max(pose.radius, 1.0) })}>
      <circle class="wood" r="10"/>
      <path class="shade" d="M 9.4 -3.4 A 10 10 0 0 1 -6 8 A 13 13 0 0 0 9.4 -3.4"/>
      <circle class="shine" cx="-3.5" cy="-4" r="2.6"/>
    </g>
  </g>
}
