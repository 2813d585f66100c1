// Where to draw a ball at each moment of its journey.
import ../rules/ball { Ball, air_time, bounce_time, drop_time, roll_time }
import ../rules/flight { Flight }
import ../rules/point { Point }
import ./layout { mouth_of, on_screen, starting_spot, takeoff }

pub const radius_when_held = 17.0
const radius_at_lip = 13.0
const radius_on_board = 10.0

// The ball is `height` above its shadow, which is at `ground`. One that has missed is falling
// behind the baskets.
pub data Pose { ground: Point, height: F64 = 0.0, radius: F64, is_falling: Bool = false }

pub fn pose_at(ball: Ball, clock: Int) -> Pose {
  age = clock - ball.released_at
  touchdown = on_screen(ball.throw().touchdown())
  lip = takeoff(ball.seat, touchdown)
  if age < roll_time {
    return rolling(starting_spot(ball.seat), lip, part(age, roll_time))
  }

  if age < roll_time + air_time {
    return flying(lip, touchdown, part(age - roll_time, air_time))
  }

  arriving(ball.throw().fly(), age - roll_time - air_time)
}

fn rolling(from: Point, to: Point, along: F64) -> Pose {
  Pose { ground: from.toward(to, along), radius: between(radius_when_held, radius_at_lip, along) }
}

// The ball looks larger at the top of its arc, where it's nearer to the eye.
fn flying(from: Point, to: Point, along: F64) -> Pose {
  Pose {
    ground: from.toward(to, along),
    height: arc(along) * (60.0 + (from.y - to.y) * 0.16),
    radius: between(radius_at_lip, radius_on_board, along) + arc(along) * 5.0,
  }
}

fn arriving(flight: Flight, age: Int) -> Pose {
  bounce = age / bounce_time
  if bounce >= flight.rims.size {
    return dropping(flight, age - flight.rims.size * bounce_time)
  }

  along = part(age % bounce_time, bounce_time)
  next = flight.rims.get(bounce + 1) else flight.end
  Pose {
    ground: on_screen(flight.rims[bounce].toward(next, along)),
    height: arc(along) * 42.0 / F64(bounce + 1),
    radius: radius_on_board + arc(along) * 2.0,
  }
}

fn dropping(flight: Flight, age: Int) -> Pose {
  end = on_screen(flight.end)
  basket = flight.basket else {
    fall = Point { y: min(F64(age * age) / 1800.0, 640.0 - end.y) }
    return Pose { ground: end + fall, radius: radius_on_board, is_falling: true }
  }

  sunk = part(age, 3 * drop_time)
  Pose { ground: end.toward(mouth_of(basket), sunk), radius: radius_on_board * (1.0 - sunk * sunk) }
}

// How much of a time has gone, from 0 to 1.
pub fn part(elapsed: Int, whole: Int) -> F64 { (F64(elapsed) / F64(whole)).clamp(0.0, 1.0) }

// Rises from 0 to 1 at the halfway point, and falls back.
pub fn arc(along: F64) -> F64 { 4.0 * along * (1.0 - along) }

fn between(from: F64, to: F64, along: F64) -> F64 { from + (to - from) * along }
