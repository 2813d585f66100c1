import test_tabs { BoundingBox, BrowserTab, css }
import ../helpers { open_alley, slide_to, tags }
import ../rules/flight { Throw }
import ../rules/hand { Aim, Hand }
import ./sights { dots_of, marks_of }

// These are the sizes that baskets.stet and sights.stet draw, and not those that place the tags.
fn card_touches(place: Point, spot: Point, radius: F64) -> Bool {
  (spot.x - place.x).abs() < 26.75 + radius and (spot.y - place.y).abs() < 17.75 + radius
}

fn tag_touches(place: Point, spot: Point, radius: F64) -> Bool {
  card_touches(place, spot, radius) or (arrow_of(place) - spot).length() < 10.75 + radius
}

fn arrow_of(place: Point) -> Point { place + Point { x: 28.0, y: -11.0 } }

fn gap_to_rim(place: Point, basket: Basket) -> F64 {
  (place - mouth_of(basket)).length() - basket.radius
}

// The wilder a hand, the more of the board its dots cover.
table longest_cord(hand: Hand) -> F64 {
  :very_wild => 160.0
  :wild      => 96.0
  else       => 80.0
}

test "with any hand and aim, each tag is near its basket, and clear of the dots, the cross and the other tags" {
  set_time_limit(120s)
  hand = Hand.all[each(0..6)]
  for line in -50..=50 {
    for speed in 20..=100 {
      dots = dots_of(hand, Aim { line, speed })
      cross = dots[0].toward(dots[1], 0.5)
      places = place_tags(marks_of(hand, Aim { line, speed }))
      for i, place in places {
        expect not dots.any(dot => tag_touches(place, dot, 5.0))
        expect not tag_touches(place, cross, if hand == :sharp { 32.0 } else { 27.0 })
        expect places.count(
          other => (other.x - place.x).abs() < 53.5 and (other.y - place.y).abs() < 35.5
        ) == 1
        expect places.count(other => card_touches(place, arrow_of(other), 10.75)) == 1
        expect 26.0 <= place.x <= 674.0 and 60.0 <= place.y <= 520.0
        expect gap_to_rim(place, Basket.all[i]) < longest_cord(hand)
        expect Basket.all.all(basket => gap_to_rim(place, basket) > 0.0)
      }
    }
  }
}

test "only a tag that the dots come near moves" {
  (usual, moved) = (place_tags([]), place_tags(marks_of(:fair, Aim { line: 0, speed: 92 })))
  expect Basket.all.filter(basket => moved[Int(basket)] != usual[Int(basket)]) == [:crown]
}

// Whether a dot or the cross touches a tag, so that one of them hides part of the other.
fn touches_a_tag(tab: BrowserTab) -> Bool {
  marks = tab.bounding_boxes(css(".dot, .cross"))
  expect marks.size == 51
  tab.bounding_boxes(css(".tag")).any(tag => marks.any(mark => mark.overlaps(tag)))
}

test "an aim just under the Crown shows all its dots, the cross and the Crown's price"
    with test_tabs {
  tab = open_alley()
  tab.set_reduced_motion(true)
  slide_to(tab, 0, 85)
  expect ["crown", "star", "none"].map(name => tab.count(css(".dot.of-{name}"))) == [8, 5, 37]
  expect tags(tab)[0] == 30 and not touches_a_tag(tab)
  tab.type("Speed", "92")
  expect not touches_a_tag(tab)
}

test "an aim at any basket or at any tag touches no tag, and every tag stays tied to its own basket"
    with test_tabs {
  set_time_limit(120s)
  tab = open_alley()
  tab.set_reduced_motion(true)
  for basket in Basket.all {
    for down in [0.0, basket.radius + 14.0] {
      throw = Throw.at(basket.center() - Point { y: down })
      slide_to(tab, throw.line, throw.speed)
      expect not touches_a_tag(tab)

      // A box leaves out the stroke, so a level cord's has no height.
      box = tab.bounding_box(css(".cord.of-{basket.name}"))
      cord = BoundingBox {
        x: box.x - 1.0,
        y: box.y - 1.0,
        width: box.width + 2.0,
        height: box.height + 2.0,
      }

      expect cord.overlaps(tab.bounding_box(css(".basket.of-{basket.name} .rim")))
      expect cord.overlaps(tab.bounding_box(css(".tag[data-basket={basket.name}] rect")))
    }
  }
}

test "each tag hangs just under its own basket, while the dots are elsewhere" with test_tabs {
  tab = open_alley()
  tab.set_reduced_motion(true)
  slide_to(tab, -50, 100)
  for basket in Basket.all {
    rim = tab.bounding_box(css(".basket.of-{basket.name} .rim"))
    tag = tab.bounding_box(css(".tag[data-basket={basket.name}] rect"))
    expect (tag.x + tag.width / 2.0).is_near(rim.x + rim.width / 2.0, 1.0)
    expect tag.y < rim.y + rim.height < tag.y + tag.height
  }
}
