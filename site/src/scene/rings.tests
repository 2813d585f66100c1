import test_tabs { BrowserTab, css, wait }
import ../helpers { leave_game, number_in, open_alley, open_with, roll_at, tags }
import ../rules/children { Lineup, solo_lineups }
import ../rules/flight { Throw }
import ../rules/hand { Hand }
import ../rules/samples { friends }
import ./sights { marks_of }
import ./tag_places { place_tags }

test "wherever everyone aims, no badge is hidden by a tag or by another badge" (
  hand: Hand,
  aim: Aim,
  plans: [Aim; 3],
  all_aim_alike: Bool,
  choice: u8,
) {
  game = Game(solo_lineups[choice % 3])
  rings = List.filled_by(3, i => {
    ring_of(game, game.lineup.rivals()[i], if all_aim_alike { aim } else { plans[i] })
      else panic("they hold balls")
  })

  marks = marks_of(hand, aim)
  tags = place_tags(marks)
  badges = place_badges(rings, tags, marks)
  places = List.filled_by(3, i => rings[i].target + badges[i].place)
  for place in places {
    expect places.count(other => (other - place).length() < 30.5) == 1
    expect not tags.any(tag => (tag.x - place.x).abs() < 40.0 and (tag.y - place.y).abs() < 31.0)
  }
}

test "two rivals with the same hand share a ring, in stripes, and each has a badge" with test_tabs {
  tab = open_with(friends([
    :rival(:mina), :person("Ana", :fair), :person("Ben", :fair), :rival(:ines),
  ]))
  expect tab.attribute(css(".rival.seat-0"), "style")
    == tab.attribute(css(".rival.seat-3"), "style")
  expect tab.count(css(".seat-0 .ring.solid, .seat-3 .ring.dashed")) == 2
  expect tab.texts(css(".rival .badge")) == ["M", "I"]
  [first, second] = tab.bounding_boxes(css(".rival .badge")) else panic("there are two badges")
  expect not first.overlaps(second)
}

test "three rivals have three patterns, and each keeps theirs" with test_tabs {
  tab = open_alley()
  expect tab.count(css(".seat-0 .solid, .seat-2 .dashed, .seat-3 .dotted")) == 3
  tab.click("Roll")
  wait(5500ms)
  expect tab.count(css(".ring")) == 2 and tab.count(css(".seat-2 .dashed, .seat-3 .dotted")) == 2
}

test "a rival's ring is wider the wilder their hand" with test_tabs {
  tab = open_alley()
  for (seat, radius) in [(0, 28.3), (2, 35.4), (3, 43.9)] {
    expect number_in(tab, ".rival.seat-{seat} .ring", "rx").is_near(radius, 0.1)
  }
}

test "a rival changes target when a price drops, and then rolls where the ring was" with test_tabs {
  tab = open_alley()
  ring = css(".rival.seat-0")
  before = tab.attribute(ring, "style")
  roll_at(tab, 0, 74)
  wait(2200ms)
  after = tab.attribute(ring, "style")
  expect after != before and tab.count(css(".countdown.seat-0")) == 1
  wait(600ms)
  expect tab.count(css(".rival.seat-0.sent")) == 1 and tab.attribute(ring, "style") == after
  wait(2500ms)
  expect tab.count(ring) == 0
}

test "each rival's countdown closes over the last two seconds before their own roll"
    with test_tabs {
  tab = open_alley()
  roll_at(tab, -50, 100)
  wait(1400ms)
  expect tab.count(css(".countdown")) == 1
  expect tab.attribute(css(".countdown.seat-0"), "stroke-dasharray") == "1000 2000"

  // Theo rolls at 4.8 s, and Juno at 6.
  wait(3100ms)
  expect tab.count(css(".countdown")) == 2
  expect tab.attribute(css(".countdown.seat-2"), "stroke-dasharray") == "1700 2000"
  expect tab.attribute(css(".countdown.seat-3"), "stroke-dasharray") == "500 2000"
}

// The aim at the middle of a rival's ring.
fn aim_of_ring(tab: BrowserTab, selector: Str) -> Aim {
  style = tab.attribute(css(selector), "style") else panic("{selector} has no place")
  figures = style.replace("px", "").replace(";", "").words().list()
  [x, y] = figures.filter_map(figure => figure.to_float()) else panic("{style} isn't a place")
  throw = Throw.at(on_board(Point { x, y }) else panic("the ring is off the board"))
  Aim { line: throw.line, speed: throw.speed }
}

// What an aim wins over all fifty slips, going by the tags alone.
fn winnings(hand: Hand, aim: Aim, shown: [Int]) -> Int {
  hand.throws(aim).sum(throw => throw.ending().map(basket => shown[Int(basket)]) else 0)
}

fn highest_winnings(hand: Hand, shown: [Int]) -> Int {
  var highest = 0
  for line in -50..=50 {
    for speed in 20..=100 {
      highest = max(highest, winnings(hand, Aim { line, speed }, shown))
    }
  }

  highest
}

// The rivals' hands, from left to right.
table hands_in(lineup: Lineup) -> [Hand; 3] {
  :little_ones => [:very_wild, :wild, :shaky]
  :classmates  => [:fair, :shaky, :wild]
  else         => [:steady, :sharp, :fair]
}

test "each waiting rival's ring is on an aim that's best for their own hand, at the tags on show"
    with test_tabs {
  set_time_limit(120s)
  for lineup in solo_lineups {
    tab = open_alley(browser: lineup.label())
    tab.click(lineup.label())
    expect_rings_on_best_aims(tab, lineup)
    roll_at(tab, 0, 34)
    wait(2300ms)
    expect tags(tab)[10] == 5
    expect_rings_on_best_aims(tab, lineup)
    tab.close()
  }
}

fn expect_rings_on_best_aims(tab: BrowserTab, lineup: Lineup) {
  shown = tags(tab)
  for i, seat in [0, 2, 3] {
    hand = hands_in(lineup)[i]
    aim = aim_of_ring(tab, ".rival.seat-{seat}:not(.sent)")
    expect winnings(hand, aim, shown) == highest_winnings(hand, shown)
  }
}

test "a ring stays where its ball was sent, though that's no longer the best aim" with test_tabs {
  set_time_limit(120s)
  tab = open_alley()

  // Juno rolls at 6 s, and Theo's ball comes to rest while hers is on its way. Whether that changes
  // her best aim is a matter of chance, so this has several tries.
  var has_changed = false
  for _ in 0..20 {
    roll_at(tab, -50, 100)
    wait(5900ms)
    planned = aim_of_ring(tab, ".rival.seat-3:not(.sent)")
    wait(1700ms)
    expect aim_of_ring(tab, ".rival.seat-3.sent") == planned
    shown = tags(tab)
    has_changed = winnings(:wild, planned, shown) < highest_winnings(:wild, shown)
    if has_changed { break }
    leave_game(tab)
  }

  expect has_changed
}
