// Where a ball goes once it has left the ramp. There's no chance in this: the same throw always
// ends in the same way.
import ./basket { Basket }
import ./point { Point }

// The lines and speeds that bring a ball down on the board.
pub const widest_line = 50
pub const lowest_speed = 20
pub const highest_speed = 100

// How far one step of line or speed moves the place where the ball comes down.
pub const step = 6.0

// A ball clips a rim if its center comes down within this distance of it.
const rim_reach = 9.0

// The length of the first bounce, and how much of it is left for each one after.
const first_bounce = 84.0
const liveliness = 0.5
const most_bounces = 3

// How the ball was really thrown, slip and all. A line below 0 is left of center.
pub data Throw { line: Int, speed: Int }

// The ball bounces on each of the `rims` in turn, and then drops at `end`.
pub data Flight { rims: List<Point>, end: Point, basket: Basket? }

pub fn Throw.touchdown(self) -> Point {
  Point { x: F64(@line) * step, y: F64(@speed - lowest_speed) * step }
}

// The throw that comes down nearest to a place.
pub fn Throw.at(place: Point) -> Throw {
  Throw { line: whole_steps(place.x), speed: lowest_speed + whole_steps(place.y) }
}

fn whole_steps(distance: F64) -> Int { (distance / step).round().to_int_clamped(-1000, 1000) }

pub fn Throw.fly(self) -> Flight {
  var rims = List<Point>(), place = @touchdown(), strength = first_bounce
  for _ in 0..most_bounces {
    clipped = Basket.all.first_where(basket => past_rim(basket, place).abs() < rim_reach) else break
    rims.push(place)
    place += bounce(clipped, place) * strength
    strength *= liveliness
  }

  Flight {
    rims,
    end: place,
    basket: Basket.all.first_where(basket => past_rim(basket, place) < 0.0),
  }
}

// How far a place is outside a basket's rim. It's negative inside.
fn past_rim(basket: Basket, place: Point) -> F64 {
  (place - basket.center()).length() - basket.radius
}

// The inside of a rim kicks the ball across the basket and the outside kicks it away, harder the
// more it's a glancing blow. Either way, the ball keeps a little of its run up the board.
fn bounce(basket: Basket, place: Point) -> Point {
  offset = place - basket.center()
  slope = past_rim(basket, place) / rim_reach
  kick = slope.sign() * (0.45 + 0.55 * slope.abs())
  offset * (kick / offset.length()) + Point { y: 0.12 }
}

// Rivals weigh thousands of throws for each choice, so the endings are worked out at build time.
const line_count = 2 * widest_line + 1
const speed_count = highest_speed - lowest_speed + 1

const endings: List<Basket?> = List.filled_by(line_count * speed_count, i => {
  Throw { line: i % line_count - widest_line, speed: i / line_count + lowest_speed }.fly().basket
})

// The basket that a throw ends in, if any.
pub fn Throw.ending(self) -> Basket? {
  if not (-widest_line <= @line <= widest_line and lowest_speed <= @speed <= highest_speed) {
    return none
  }

  endings[(@speed - lowest_speed) * line_count + @line + widest_line]
}
