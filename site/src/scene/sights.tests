import test_tabs { BrowserTab, css, wait }
import ../helpers { open_alley, roll_at }

with test_tabs

fn number(tab: BrowserTab, selector: Str, name: Str) -> F64 {
  tab.attribute(css(selector), name)?.to_float() else panic("{selector} has no {name}")
}

test "the dots, the chances and the average all tell the same story" {
  tab = open_alley()
  tab.type("Line", "0")
  tab.type("Speed", "92")
  crown = tab.count(css(".dot.of-crown"))
  star = tab.count(css(".dot.of-star"))
  missed = tab.count(css(".dot.of-none"))
  expect crown + star + missed == 50 and crown > star > 0
  expect tab.texts(css(".odds li"))
    == ["{2 * crown}% for 30 in the Crown", "{2 * star}% for 20 in the Star", "{2 * missed}% miss"]
  expect tab.texts(css(".worth strong")) == [(F64(30 * crown + 20 * star) / 50.0).to_fixed(1)]
  expect tab.attribute(css(".bar .of-crown"), "style") == "width: {2 * crown}%;"
}

test "the dots are centered on the aim, and the arrow points toward it" {
  tab = open_alley()

  // The aim begins on the Heart, whose mouth is drawn at 350 + 84 across, and 526 - 0.9 * 222 down.
  (first, second) = (".dot:nth-of-type(1)", ".dot:nth-of-type(2)")
  expect (number(tab, first, "cx") + number(tab, second, "cx")).is_near(2.0 * 434.0, 0.01)
  expect (number(tab, first, "cy") + number(tab, second, "cy")).is_near(2.0 * 326.2, 0.01)
  expect tab.attribute(css(".heading"), "transform") == "translate(275.0 692.0) rotate(23.5)"
}

test "an aim at nothing is worth nothing" {
  tab = open_alley()
  tab.type("Line", "-50")
  tab.type("Speed", "100")
  expect tab.texts(css(".worth strong")) == ["0.0"] and tab.texts(css(".odds li")) == ["100% miss"]
}

test "the average follows the prices" {
  tab = open_alley()
  roll_at(tab, 0, 34)
  wait(2200ms)
  expect tab.texts(css(".odds li"))[0]
    == "{2 * tab.count(css(".dot.of-apple"))}% for 5 in the Apple"
}

test "a rival's ring is as wide as their wobble" {
  tab = open_alley()
  for (seat, radius) in [(0, 28.3), (2, 35.4), (3, 43.9)] {
    expect number(tab, ".rival.seat-{seat} .ring", "rx").is_near(radius, 0.1)
  }
}

test "a rival changes target when a price drops, and then rolls where the ring was" {
  tab = open_alley()
  ring = css(".rival.seat-0")
  before = tab.attribute(ring, "style")
  roll_at(tab, 0, 74)
  wait(2200ms)
  after = tab.attribute(ring, "style")
  expect after != before and tab.count(css(".countdown.seat-0")) == 1
  wait(600ms)
  expect tab.count(css(".rival.seat-0.sent")) == 1 and tab.attribute(ring, "style") == after
  wait(2500ms)
  expect tab.count(ring) == 0
}
