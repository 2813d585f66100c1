import test_tabs { css, wait }
import ../helpers { average, odds, open_alley, roll_at, slide_to }

with test_tabs

test "the dots, the chances and the average all tell the same story" {
  tab = open_alley()
  slide_to(tab, 0, 92)
  crown = tab.count(css(".dot.of-crown"))
  star = tab.count(css(".dot.of-star"))
  missed = tab.count(css(".dot.of-none"))
  expect crown + star + missed == 50 and crown > star > 0
  expect odds(tab)
    == ["{2 * crown}% for 30 in the Crown", "{2 * star}% for 20 in the Star", "{2 * missed}% miss"]
  expect average(tab) == (F64(30 * crown + 20 * star) / 50.0).to_fixed(1)
  expect tab.attribute(css(".bar .of-crown"), "style") == "width: {2 * crown}%;"
}

test "an aim at nothing is worth nothing" {
  tab = open_alley()
  slide_to(tab, -50, 100)
  expect average(tab) == "0.0" and odds(tab) == ["100% miss"]
}

test "the average follows the prices" {
  tab = open_alley()
  roll_at(tab, 0, 34)
  wait(2200ms)
  expect odds(tab)[0] == "{2 * tab.count(css(".dot.of-apple"))}% for 5 in the Apple"
}

test "an aim at the Apple has the odds that README.md's example gives" {
  tab = open_alley()
  slide_to(tab, 0, 34)
  expect odds(tab) == ["96% for 10 in the Apple", "4% miss"] and average(tab) == "9.6"
}
