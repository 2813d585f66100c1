// What a reload does to a game.
import random
import test_tabs { BrowserTab, css, wait }
import ./helpers { is_holding_ball, open_alley, roll_at, shirts, tags }
import ./rules/basket { Basket }
import ./rules/children { Lineup }

with test_tabs

const opening_prices = [30, 24, 24, 20, 18, 18, 15, 15, 13, 13, 10]

fn names(tab: BrowserTab) -> List<Text> { tab.texts(css(".kid .name")) }

// Where the player's ball is drawn, which depends on its slip.
fn place_of_ball(tab: BrowserTab) -> Text? { tab.attribute(css(".ball.seat-1"), "transform") }

test "a ball that's on its way at a reload waits for Carry on, and goes where it was going" {
  tab = open_alley()
  tab.click("Big kids")
  roll_at(tab, 0, 34)
  wait(500ms)
  after_half_a_second = place_of_ball(tab)
  tab.reload()
  expect names(tab) == ["Kofi", "You", "Zara", "Ines"]
  expect shirts(tab) == [0, 0, 0, 0] and tags(tab) == opening_prices

  paused = place_of_ball(tab)
  wait(10s)
  expect place_of_ball(tab) == paused and shirts(tab) == [0, 0, 0, 0]
  tab.click("Carry on")
  wait(500ms)
  expect place_of_ball(tab) == after_half_a_second and after_half_a_second != paused
  wait(1800ms)
  expect shirts(tab) == [0, 10, 0, 0] and tags(tab) == [32, 26, 25, 20, 18, 18, 15, 15, 13, 13, 5]
}

// All that the page says of the game, apart from where the balls are.
fn state_of_play(tab: BrowserTab) -> List<Text> {
  arrows = Basket.all.map(basket => "{tab.count(css(".tag[data-basket={basket.name}] .rising"))}")
  chart = Basket.all.filter_map(basket => tab.attribute(css(".chart .of-{basket.name}"), "points"))
  round = tab.texts(css(".prompt")).map(sign => "{sign.cut_text(" · ").0}")
  tab.texts(css(".tag, .kid, .scoreboard li, .line, .record")) + arrows + chart + round
}

// Where each child's latest ball is drawn, be it in their hand or on its way.
fn balls(tab: BrowserTab) -> List<Text> {
  List.filled_by(4, seat => {
    ball = css(".ball.seat-{seat}")
    if tab.count(ball) == 1 { tab.attribute(ball, "transform") else "" } else { "" }
  })
}

// The clock may slip back, so this plays on until the balls are where they were.
fn reload_and_catch_up(tab: BrowserTab) {
  (state, places) = (state_of_play(tab), balls(tab))
  tab.reload()
  expect state_of_play(tab) == state
  tab.click("Carry on")
  for _ in 0..40 {
    if balls(tab) == places { break }
    wait(100ms)
  }

  expect balls(tab) == places and state_of_play(tab) == state
}

test "no reload changes a game, whenever it comes, and the game is counted once" {
  set_time_limit(240s)
  lineup = each(Lineup.little_ones, Lineup.classmates, Lineup.big_kids)
  var chance = random.new(u64(Int(lineup)))
  tab = open_alley()
  tab.click(lineup.label)
  roll_at(tab, 0, 74)
  while tab.count(css(".scoreboard .rolled")) < 36 {
    if is_holding_ball(tab) and chance.below(3) == 0 {
      roll_at(tab, chance.below(61) - 30, 30 + chance.below(65))
    }

    if chance.below(2) == 0 { reload_and_catch_up(tab) }
    wait(Duration.from_ms(100 * chance.below(25)))
  }

  for seat in 0..4 {
    expect tab.count(css(".scoreboard .seat-{seat} .rolled")) == 9
  }

  (score, wins) = (shirts(tab)[1], Int(shirts(tab).max() == shirts(tab)[1]))
  tab.reload()
  expect tab.texts(css(".record")) == ["You've won {wins} of 1 game. Your best is {score}."]
}
