// Where the price tags hang. One that the dots would touch steps aside, so both can be
// read.
import ../rules/basket { Basket }
import ../rules/point { Point }
import ./layout { lean, mouth_of, on_board }

// How far a tag reaches from its middle, with room for a green arrow at its top right.
const left = 27.0
const right = 39.0
const top = 22.0
const bottom = 18.0

// The room that a dot needs, with its surround.
const dot_room = 6.0

// A tag hangs just under its basket, unless there are dots there. They're in the order of the
// baskets.
pub fn place_tags(dots: [Point]) -> List<Point> {
  var places = Basket.all.map(usual_place)
  for i, basket in Basket.all {
    if is_clear_of(dots, places[i]) { continue }
    others = places[..i] + places[i + 1..]
    places[i] = places_around(basket)
        .first_where(place => { is_clear_of(dots, place) and is_free(place, others) })
      else panic("the dots leave room for every tag")
  }

  places
}

pub fn usual_place(basket: Basket) -> Point { beside(basket, 90.0, 0.0) }

// The angle is clockwise from the right, and the gap is about that between the rim and the tag.
fn beside(basket: Basket, degrees: F64, gap: F64) -> Point {
  angle = degrees.to_radians()
  mouth_of(basket) + Point {
    x: angle.cos() * (basket.radius + 22.0 + gap),
    y: angle.sin() * (basket.radius * lean + 13.0 + gap),
  }
}

// Those that are close to the rim come first, and of those, the ones that are most nearly under it.
fn places_around(basket: Basket) -> List<Point> {
  var choices = List<(Int, Int)>()
  for gap in 0..=160 by 8 {
    for turn in -180..180 by 15 { choices.push((gap, turn)) }
  }

  choices
    .sorted_by(((gap, turn)) => gap + turn.abs() / 4)
    .map(((gap, turn)) => beside(basket, F64(90 + turn), F64(gap)))
}

fn is_clear_of(dots: [Point], place: Point) -> Bool {
  not dots.any(dot => touches_tag(place, dot, dot_room))
}

// Whether a spot is within this much room of the tag that's at a place.
pub fn touches_tag(place: Point, spot: Point, room: F64) -> Bool {
  -left - room < spot.x - place.x < right + room and -top - room < spot.y - place.y < bottom + room
}

// The place is on the board, above the sign, clear of the other tags, and no further over any
// basket than its rim.
fn is_free(place: Point, others: [Point]) -> Bool {
  on_board(place) is not none
    and place.y <= usual_place(:apple).y
    and others.all(other => {
      (other.x - place.x).abs() >= left + right or (other.y - place.y).abs() >= top + bottom
    })
    and Basket.all.all(basket => {
      offset = place - mouth_of(basket)
      Point {
        x: offset.x / (basket.radius + 21.0),
        y: offset.y / (basket.radius * lean + 12.0),
      }.length() >= 1.0
    })
}
