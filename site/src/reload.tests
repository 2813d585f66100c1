// What a reload does to a game.
import test_tabs { BrowserTab, css, wait }
import ./helpers { open_alley, roll_at, shirts, tags }

with test_tabs

const opening_prices = [30, 24, 24, 20, 18, 18, 15, 15, 13, 13, 10]

fn names(tab: BrowserTab) -> List<Text> { tab.texts(css(".kid .name")) }

// Where the player's ball is drawn, which depends on its slip.
fn place_of_ball(tab: BrowserTab) -> Text? { tab.attribute(css(".ball.seat-1"), "transform") }

test "a ball that's on its way at a reload waits for Carry on, and goes where it was going" {
  tab = open_alley()
  tab.click("Big kids")
  roll_at(tab, 0, 34)
  wait(500ms)
  after_half_a_second = place_of_ball(tab)
  tab.reload()
  expect names(tab) == ["Kofi", "You", "Zara", "Ines"]
  expect shirts(tab) == [0, 0, 0, 0] and tags(tab) == opening_prices

  paused = place_of_ball(tab)
  wait(10s)
  expect place_of_ball(tab) == paused and shirts(tab) == [0, 0, 0, 0]
  tab.click("Carry on")
  wait(500ms)
  expect place_of_ball(tab) == after_half_a_second and after_half_a_second != paused
  wait(1800ms)
  expect shirts(tab) == [0, 10, 0, 0] and tags(tab) == [32, 26, 25, 20, 18, 18, 15, 15, 13, 13, 5]
}
