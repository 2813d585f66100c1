import test_tabs { css }
import ../helpers { number_in, open_alley, slide_to }
import ../rules/hand { Hand }

with test_tabs

test "the dots are centered on the aim, and the arrow points toward it" {
  tab = open_alley()

  // The aim begins on the Heart, whose mouth is drawn at 350 + 84 across, and 526 - 0.9 * 222 down.
  (first, second) = (".dot:nth-of-type(1)", ".dot:nth-of-type(2)")
  expect (number_in(tab, first, "cx") + number_in(tab, second, "cx")).is_near(2.0 * 434.0, 0.01)
  expect (number_in(tab, first, "cy") + number_in(tab, second, "cy")).is_near(2.0 * 326.2, 0.01)
  expect tab.attribute(css(".heading"), "transform") == "translate(275.0 692.0) rotate(23.5)"
}

test "there's a dot for each slip of the hand on show, in the color of the basket that it would end in" {
  set_time_limit(120s)
  tab = open_alley()

  // This is just outside the Apple's rim, which bounces some balls in, some out and some to the
  // Sun.
  slide_to(tab, 11, 34)
  throws = Hand.fair.throws(Aim { line: 11, speed: 34 })
  expect throws.any(throw => throw.fly().basket == :sun and not throw.fly().rims.is_empty())
  expect tab.count(css(".dot")) == 50
  for i, throw in throws {
    dot = ".dot:nth-of-type({i + 1}).of-{throw.fly().basket?.name else "none"}"
    expect number_in(tab, dot, "cx").is_near(350.0 + 6.0 * F64(throw.line), 0.01)
    expect number_in(tab, dot, "cy").is_near(526.0 - 5.4 * F64(throw.speed - 20), 0.01)
  }
}
