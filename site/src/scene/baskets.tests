import test_tabs { css }
import ../helpers { open_alley, opening_prices, slide_to, tags }

with test_tabs

test "the alley opens with eleven prices, and marks the three that are next to rise" {
  tab = open_alley()
  expect tags(tab) == opening_prices
  expect tab.texts(css(".tag:has(.rising) text")) == ["30", "24", "24"]
}

test "each tag hangs just under its own basket, while the dots are elsewhere" {
  tab = open_alley()
  tab.set_reduced_motion(true)
  slide_to(tab, -50, 100)
  for basket in Basket.all {
    rim = tab.bounding_box(css(".basket.of-{basket.name} .rim"))
    tag = tab.bounding_box(css(".tag[data-basket={basket.name}] rect"))
    expect (tag.x + tag.width / 2.0).is_near(rim.x + rim.width / 2.0, 1.0)
    expect tag.y < rim.y + rim.height < tag.y + tag.height
  }
}
