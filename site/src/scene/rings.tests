import test_tabs { css, wait }
import ../helpers { open_alley, open_with }
import ../rules/children { solo_lineups }
import ../rules/hand { Hand }
import ../rules/samples { friends }
import ./sights { marks_of }
import ./tag_places { place_tags }

test "wherever everyone aims, no badge is hidden by a tag or by another badge" (
  hand: Hand,
  aim: Aim,
  plans: [Aim; 3],
  all_aim_alike: Bool,
  choice: u8,
) {
  game = Game(solo_lineups[choice % 3])
  rings = List.filled_by(3, i => {
    ring_of(game, game.lineup.rivals()[i], if all_aim_alike { aim } else { plans[i] })
      else panic("they hold balls")
  })

  marks = marks_of(hand, aim)
  tags = place_tags(marks)
  badges = place_badges(rings, tags, marks)
  places = List.filled_by(3, i => rings[i].target + badges[i].place)
  for place in places {
    expect places.count(other => (other - place).length() < 30.5) == 1
    expect not tags.any(tag => (tag.x - place.x).abs() < 40.0 and (tag.y - place.y).abs() < 31.0)
  }
}

test "two rivals with the same hand share a ring, in stripes, and each has a badge" with test_tabs {
  tab = open_with(friends([
    :rival(:mina), :person("Ana", :fair), :person("Ben", :fair), :rival(:ines),
  ]))
  expect tab.attribute(css(".rival.seat-0"), "style")
    == tab.attribute(css(".rival.seat-3"), "style")
  expect tab.count(css(".seat-0 .ring.solid, .seat-3 .ring.dashed")) == 2
  expect tab.texts(css(".rival .badge")) == ["M", "I"]
  [first, second] = tab.bounding_boxes(css(".rival .badge")) else panic("there are two badges")
  expect not first.overlaps(second)
}

test "three rivals have three patterns, and each keeps theirs" with test_tabs {
  tab = open_alley()
  expect tab.count(css(".seat-0 .solid, .seat-2 .dashed, .seat-3 .dotted")) == 3
  tab.click("Roll")
  wait(5500ms)
  expect tab.count(css(".ring")) == 2 and tab.count(css(".seat-2 .dashed, .seat-3 .dotted")) == 2
}
