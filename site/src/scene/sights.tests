import test_tabs { BoundingBox, BrowserTab, css, wait }
import ../helpers { average, leave_game, odds, open_alley, roll_at, slide_to, tags }
import ../rules/basket { Basket }
import ../rules/children { Lineup, solo_lineups }
import ../rules/flight { Throw }
import ../rules/hand { Hand }
import ./layout { on_board }

with test_tabs

fn number(tab: BrowserTab, selector: Str, name: Str) -> F64 {
  tab.attribute(css(selector), name)?.to_float() else panic("{selector} has no {name}")
}

test "the dots, the chances and the average all tell the same story" {
  tab = open_alley()
  slide_to(tab, 0, 92)
  crown = tab.count(css(".dot.of-crown"))
  star = tab.count(css(".dot.of-star"))
  missed = tab.count(css(".dot.of-none"))
  expect crown + star + missed == 50 and crown > star > 0
  expect odds(tab)
    == ["{2 * crown}% for 30 in the Crown", "{2 * star}% for 20 in the Star", "{2 * missed}% miss"]
  expect average(tab) == (F64(30 * crown + 20 * star) / 50.0).to_fixed(1)
  expect tab.attribute(css(".bar .of-crown"), "style") == "width: {2 * crown}%;"
}

test "the dots are centered on the aim, and the arrow points toward it" {
  tab = open_alley()

  // The aim begins on the Heart, whose mouth is drawn at 350 + 84 across, and 526 - 0.9 * 222 down.
  (first, second) = (".dot:nth-of-type(1)", ".dot:nth-of-type(2)")
  expect (number(tab, first, "cx") + number(tab, second, "cx")).is_near(2.0 * 434.0, 0.01)
  expect (number(tab, first, "cy") + number(tab, second, "cy")).is_near(2.0 * 326.2, 0.01)
  expect tab.attribute(css(".heading"), "transform") == "translate(275.0 692.0) rotate(23.5)"
}

test "there's a dot for each of your own slips, in the color of the basket that it would end in" {
  set_time_limit(120s)
  tab = open_alley()

  // This is just outside the Apple's rim, which bounces some balls in, some out and some to the
  // Sun.
  slide_to(tab, 11, 34)
  throws = Hand.fair.throws(Aim { line: 11, speed: 34 })
  expect throws.any(throw => throw.fly().basket == :sun and not throw.fly().rims.is_empty())
  expect tab.count(css(".dot")) == 50
  for i, throw in throws {
    dot = ".dot:nth-of-type({i + 1}).of-{throw.fly().basket?.name else "none"}"
    expect number(tab, dot, "cx").is_near(350.0 + 6.0 * F64(throw.line), 0.01)
    expect number(tab, dot, "cy").is_near(526.0 - 5.4 * F64(throw.speed - 20), 0.01)
  }
}

test "an aim at nothing is worth nothing" {
  tab = open_alley()
  slide_to(tab, -50, 100)
  expect average(tab) == "0.0" and odds(tab) == ["100% miss"]
}

test "the average follows the prices" {
  tab = open_alley()
  roll_at(tab, 0, 34)
  wait(2200ms)
  expect odds(tab)[0] == "{2 * tab.count(css(".dot.of-apple"))}% for 5 in the Apple"
}

test "a rival's ring is wider the wilder their hand" {
  tab = open_alley()
  for (seat, radius) in [(0, 28.3), (2, 35.4), (3, 43.9)] {
    expect number(tab, ".rival.seat-{seat} .ring", "rx").is_near(radius, 0.1)
  }
}

test "a rival changes target when a price drops, and then rolls where the ring was" {
  tab = open_alley()
  ring = css(".rival.seat-0")
  before = tab.attribute(ring, "style")
  roll_at(tab, 0, 74)
  wait(2200ms)
  after = tab.attribute(ring, "style")
  expect after != before and tab.count(css(".countdown.seat-0")) == 1
  wait(600ms)
  expect tab.count(css(".rival.seat-0.sent")) == 1 and tab.attribute(ring, "style") == after
  wait(2500ms)
  expect tab.count(ring) == 0
}

test "each rival's countdown closes over the last two seconds before their own roll" {
  tab = open_alley()
  roll_at(tab, -50, 100)
  wait(1400ms)
  expect tab.count(css(".countdown")) == 1
  expect tab.attribute(css(".countdown.seat-0"), "stroke-dasharray") == "1000 2000"

  // Theo rolls at 4.8 s, and Juno at 6.
  wait(3100ms)
  expect tab.count(css(".countdown")) == 2
  expect tab.attribute(css(".countdown.seat-2"), "stroke-dasharray") == "1700 2000"
  expect tab.attribute(css(".countdown.seat-3"), "stroke-dasharray") == "500 2000"
}

// The aim at the middle of a rival's ring.
fn aim_of_ring(tab: BrowserTab, selector: Str) -> Aim {
  style = tab.attribute(css(selector), "style") else panic("{selector} has no place")
  figures = style.replace("px", "").replace(";", "").words().list()
  [x, y] = figures.filter_map(figure => figure.to_float()) else panic("{style} isn't a place")
  throw = Throw.at(on_board(Point { x, y }) else panic("the ring is off the board"))
  Aim { line: throw.line, speed: throw.speed }
}

// What an aim wins over all fifty slips, going by the tags alone.
fn winnings(hand: Hand, aim: Aim, shown: [Int]) -> Int {
  hand.throws(aim).sum(throw => throw.ending().map(basket => shown[Int(basket)]) else 0)
}

fn highest_winnings(hand: Hand, shown: [Int]) -> Int {
  var highest = 0
  for line in -50..=50 {
    for speed in 20..=100 {
      highest = max(highest, winnings(hand, Aim { line, speed }, shown))
    }
  }

  highest
}

// The rivals' hands, from left to right.
table hands_in(lineup: Lineup) -> [Hand; 3] {
  :little_ones => [:very_wild, :wild, :shaky]
  :classmates  => [:fair, :shaky, :wild]
  else         => [:steady, :sharp, :fair]
}

test "each waiting rival's ring is on an aim that's best for their own hand, at the tags on show" {
  set_time_limit(120s)
  for lineup in solo_lineups {
    tab = open_alley(browser: lineup.label())
    tab.click(lineup.label())
    expect_rings_on_best_aims(tab, lineup)
    roll_at(tab, 0, 34)
    wait(2300ms)
    expect tags(tab)[10] == 5
    expect_rings_on_best_aims(tab, lineup)
    tab.close()
  }
}

fn expect_rings_on_best_aims(tab: BrowserTab, lineup: Lineup) {
  shown = tags(tab)
  for i, seat in [0, 2, 3] {
    hand = hands_in(lineup)[i]
    aim = aim_of_ring(tab, ".rival.seat-{seat}:not(.sent)")
    expect winnings(hand, aim, shown) == highest_winnings(hand, shown)
  }
}

test "a ring stays where its ball was sent, though that's no longer the best aim" {
  set_time_limit(120s)
  tab = open_alley()

  // Juno rolls at 6 s, and Theo's ball comes to rest while hers is on its way. Whether that changes
  // her best aim is a matter of chance, so this has several tries.
  var has_changed = false
  for _ in 0..20 {
    roll_at(tab, -50, 100)
    wait(5900ms)
    planned = aim_of_ring(tab, ".rival.seat-3:not(.sent)")
    wait(1700ms)
    expect aim_of_ring(tab, ".rival.seat-3.sent") == planned
    shown = tags(tab)
    has_changed = winnings(:wild, planned, shown) < highest_winnings(:wild, shown)
    if has_changed { break }
    leave_game(tab)
  }

  expect has_changed
}

// Whether a dot or the cross touches a tag, so that one of them hides part of the other.
fn touches_a_tag(tab: BrowserTab) -> Bool {
  marks = tab.bounding_boxes(css(".dot, .cross"))
  expect marks.size == 51
  tab.bounding_boxes(css(".tag")).any(tag => marks.any(mark => mark.overlaps(tag)))
}

test "an aim just under the Crown shows all its dots, the cross and the Crown's price" {
  tab = open_alley()
  tab.set_reduced_motion(true)
  slide_to(tab, 0, 85)
  expect ["crown", "star", "none"].map(name => tab.count(css(".dot.of-{name}"))) == [8, 5, 37]
  expect tags(tab)[0] == 30 and not touches_a_tag(tab)
  tab.type("Speed", "92")
  expect not touches_a_tag(tab)
}

test "an aim at any basket or at any tag touches no tag, and every tag stays tied to its own basket" {
  set_time_limit(120s)
  tab = open_alley()
  tab.set_reduced_motion(true)
  for basket in Basket.all {
    for down in [0.0, basket.radius + 14.0] {
      throw = Throw.at(basket.center() - Point { y: down })
      slide_to(tab, throw.line, throw.speed)
      expect not touches_a_tag(tab)

      // A box leaves out the stroke, so a level cord's has no height.
      box = tab.bounding_box(css(".cord.of-{basket.name}"))
      cord = BoundingBox {
        x: box.x - 1.0,
        y: box.y - 1.0,
        width: box.width + 2.0,
        height: box.height + 2.0,
      }

      expect cord.overlaps(tab.bounding_box(css(".basket.of-{basket.name} .rim")))
      expect cord.overlaps(tab.bounding_box(css(".tag[data-basket={basket.name}] rect")))
    }
  }
}
