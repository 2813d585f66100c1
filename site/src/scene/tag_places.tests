import ../rules/hand { Aim, Hand }
import ./sights { dots_of, marks_of }

// These are the sizes that baskets.stet and sights.stet draw, and not those that place the tags.
fn card_touches(place: Point, spot: Point, radius: F64) -> Bool {
  (spot.x - place.x).abs() < 26.75 + radius and (spot.y - place.y).abs() < 17.75 + radius
}

fn tag_touches(place: Point, spot: Point, radius: F64) -> Bool {
  card_touches(place, spot, radius) or (arrow_of(place) - spot).length() < 10.75 + radius
}

fn arrow_of(place: Point) -> Point { place + Point { x: 28.0, y: -11.0 } }

fn gap_to_rim(place: Point, basket: Basket) -> F64 {
  (place - mouth_of(basket)).length() - basket.radius
}

// The wilder a hand, the more of the board its dots cover.
table longest_cord(hand: Hand) -> F64 {
  :very_wild => 160.0
  :wild      => 96.0
  else       => 80.0
}

test "with any hand and aim, each tag is near its basket, and clear of the dots, the cross and the other tags" {
  set_time_limit(120s)
  hand = Hand.all[each(0..6)]
  for line in -50..=50 {
    for speed in 20..=100 {
      dots = dots_of(hand, Aim { line, speed })
      cross = dots[0].toward(dots[1], 0.5)
      places = place_tags(marks_of(hand, Aim { line, speed }))
      for i, place in places {
        expect not dots.any(dot => tag_touches(place, dot, 5.0))
        expect not tag_touches(place, cross, if hand == :sharp { 32.0 } else { 27.0 })
        expect places.count(
          other => (other.x - place.x).abs() < 53.5 and (other.y - place.y).abs() < 35.5
        ) == 1
        expect places.count(other => card_touches(place, arrow_of(other), 10.75)) == 1
        expect 26.0 <= place.x <= 674.0 and 60.0 <= place.y <= 520.0
        expect gap_to_rim(place, Basket.all[i]) < longest_cord(hand)
        expect Basket.all.all(basket => gap_to_rim(place, basket) > 0.0)
      }
    }
  }
}

test "only a tag that the dots come near moves" {
  (usual, moved) = (place_tags([]), place_tags(marks_of(:fair, Aim { line: 0, speed: 92 })))
  expect Basket.all.filter(basket => moved[Int(basket)] != usual[Int(basket)]) == [:crown]
}
