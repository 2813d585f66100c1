// Where things are in the picture, whose y runs down from the top.
import ../rules/basket { Basket }
import ../rules/children { Seat }
import ../rules/point { Point }

pub const width = 700.0
pub const height = 830.0

// The board leans away, so it looks a little shorter than it is.
pub const lean = 0.9
const board_origin = Point { x: width / 2.0, y: 526.0 }

pub const ramp_lip = 590.0
const ramp_foot = 692.0

pub fn on_screen(place: Point) -> Point {
  Point { x: board_origin.x + place.x, y: board_origin.y - place.y * lean }
}

// The place on the board that's drawn at a point of the picture, unless something else is there.
pub fn on_board(point: Point) -> Point? {
  if not (26.0 <= point.x <= 674.0 and 60.0 <= point.y <= 552.0) { return none }
  Point { x: point.x - board_origin.x, y: (board_origin.y - point.y) / lean }
}

pub fn mouth_of(basket: Basket) -> Point { on_screen(basket.center()) }

// Where a child's ball rests before it's rolled.
pub fn starting_spot(seat: Seat) -> Point { Point { x: 125.0 + F64(seat) * 150.0, y: ramp_foot } }

// Where a ball that's rolled from a seat toward a place in the picture leaves the ramp.
pub fn takeoff(seat: Seat, goal: Point) -> Point {
  crossing = starting_spot(seat).toward(goal, (ramp_foot - ramp_lip) / (ramp_foot - goal.y))
  Point { x: crossing.x.clamp(150.0, 550.0), y: ramp_lip }
}

pub fn moved_to(place: Point) -> Text { "translate({place.x.to_fixed(1)} {place.y.to_fixed(1)})" }
