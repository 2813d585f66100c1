// What a reload does to a game.
import random
import test_tabs { BrowserTab, css, wait }
import ./helpers {
  alley, balls_landed, is_holding_ball, leave_game, names, open_alley, open_with, opening_prices,
  play_out, records, roll_at, shirts, sign, tags, turn,
}
import ./rules/basket { Basket }
import ./rules/children { solo_lineups }
import ./rules/diary { Diary }
import ./rules/samples { at_apple, four_friends }

with test_tabs

// Where the solo player's ball is drawn, which depends on its slip.
fn place_of_ball(tab: BrowserTab) -> Text? { tab.attribute(css(".ball.seat-1"), "transform") }

test "a ball that's on its way at a reload waits for Carry on, and goes where it was going" {
  tab = open_alley()
  tab.click("Big kids")
  roll_at(tab, 0, 34)
  wait(500ms)
  after_half_a_second = place_of_ball(tab)
  tab.reload()
  expect names(tab) == ["Kofi", "You", "Zara", "Ines"]
  expect shirts(tab) == [0, 0, 0, 0] and tags(tab) == opening_prices

  paused = place_of_ball(tab)
  wait(10s)
  expect place_of_ball(tab) == paused and shirts(tab) == [0, 0, 0, 0]
  tab.click("Carry on")
  wait(500ms)
  expect place_of_ball(tab) == after_half_a_second and after_half_a_second != paused
  wait(1800ms)
  expect shirts(tab) == [0, 10, 0, 0] and tags(tab) == [32, 26, 25, 20, 18, 18, 15, 15, 13, 13, 5]
}

// All that the page says of the game, apart from where the balls are.
fn state_of_play(tab: BrowserTab) -> List<Text> {
  arrows = Basket.all.map(basket => "{tab.count(css(".tag[data-basket={basket.name}] .rising"))}")
  chart = Basket.all.filter_map(basket => tab.attribute(css(".chart .of-{basket.name}"), "points"))
  round = "{sign(tab).cut_text(" · ").0}"
  tab.texts(css(".tag, .kid, .scoreboard li, .line")) + records(tab) + arrows + chart + [round]
}

// Where each child's latest ball is drawn, be it held or on its way.
fn balls(tab: BrowserTab) -> List<Text> {
  List.filled_by(4, seat => {
    ball = css(".ball.seat-{seat}")
    if tab.count(ball) == 1 { tab.attribute(ball, "transform") else "" } else { "" }
  })
}

// The clock may go back, so this plays on until the balls are where they were.
fn reload_and_catch_up(tab: BrowserTab) {
  (state, places) = (state_of_play(tab), balls(tab))
  tab.reload()
  expect state_of_play(tab) == state
  tab.click("Carry on")
  for _ in 0..40 {
    if balls(tab) == places { break }
    wait(100ms)
  }

  expect balls(tab) == places and state_of_play(tab) == state
}

test "no reload changes a game, whenever it comes, and the game is counted once" {
  set_time_limit(8m)
  seed = each(0..3)
  lineup = solo_lineups[seed]
  var chance = random.new(u64(seed))
  tab = open_alley()
  tab.click(lineup.label())
  roll_at(tab, 0, 74)
  while balls_landed(tab) < 36 {
    if is_holding_ball(tab) and chance.below(3) == 0 {
      roll_at(tab, chance.below(61) - 30, 30 + chance.below(65))
    }

    if chance.below(2) == 0 { reload_and_catch_up(tab) }
    wait(Duration.from_ms(100 * chance.below(25)))
  }

  for seat in 0..4 {
    expect tab.count(css(".scoreboard .seat-{seat} .rolled")) == 9
  }

  (score, wins) = (shirts(tab)[1], Int(shirts(tab).max() == shirts(tab)[1]))
  tab.reload()
  expect records(tab) == ["You've won {wins} of 1 game. Your best is {score}."]
}

test "three reloads in round 5 leave the solo player their ball, and a rival's at its release price" {
  set_time_limit(120s)
  tab = open_alley()
  while not sign(tab).contains("Round 5") {
    if is_holding_ball(tab) { roll_at(tab, 0, 74) }
    wait(100ms)
  }

  // Theo goes first in this round, at 2.4 s.
  wait(2400ms)
  shown = tags(tab)
  wait(1500ms)
  (state, places) = (state_of_play(tab), balls(tab))
  for _ in 0..3 { tab.reload() }
  expect state_of_play(tab) == state
  tab.press("space")
  wait(1500ms)
  expect balls(tab) == places and is_holding_ball(tab) and state_of_play(tab) == state

  play_out(tab, 0, 74)
  tab.click("Back to the alley")
  theos = ".scoreboard .seat-2 .rolled:nth-child(5)"
  ending = Basket.all.first_where(basket => tab.count(css("{theos}.of-{basket.name}")) == 1)
  expect tab.texts(css(theos)) == ["{ending.map(basket => shown[Int(basket)]) else 0}"]
  for seat in 0..4 {
    expect tab.count(css(".scoreboard .seat-{seat} .rolled")) == 9
  }

  expect records(tab)[0].contains(" of 1 game.")
}

// The solo player holds their second ball, and no rival has rolled theirs.
fn reloaded_in_second_round() -> BrowserTab {
  tab = open_alley()
  roll_at(tab, 0, 34)
  wait(9s)
  tab.reload()
  tab
}

test "until Carry on, nothing moves and no ball is rolled, even after a dialog" {
  set_time_limit(120s)
  tab = reloaded_in_second_round()
  state = state_of_play(tab)
  tab.click("How to play")
  tab.click("Got it")
  tab.click("New game")
  tab.click("Keep playing")
  expect tab.is_focused("Carry on") and not tab.is_visible("Roll")
  wait(1s)
  tab.click(alley)
  wait(20s)
  expect state_of_play(tab) == state and tab.count(css(".kid .ready")) == 4
  expect sign(tab) == "Round 2 of 9 · Paused until you carry on"
}

test "no way of carrying on rolls a ball, and the next Space does" {
  set_time_limit(120s)
  tab = reloaded_in_second_round()
  match each("click", "double click", "space", "enter") {
    "click" => tab.click("Carry on")
    "double click" => tab.double_click("Carry on")
    key => {
      tab.key_down(key)
      for _ in 0..3 { tab.key_repeat(key) }
      tab.key_up(key)
    }
  }

  wait(3s)
  expect is_holding_ball(tab) and tab.count(css(".kid .ready")) == 3 and tab.is_focused("Roll")
  tab.press("space")
  expect not is_holding_ball(tab)
}

test "a game that came back can be left, and is then counted once and doesn't come back" {
  tab = reloaded_in_second_round()
  leave_game(tab)
  expect tab.is_visible("Roll")
  tab.reload()
  expect shirts(tab) == [0, 0, 0, 0] and tab.is_visible("Roll")
  expect records(tab) == ["You've won 0 of 1 game."]
}

test "saving takes up again when the browser has room" {
  tab = open_alley()
  tab.set_storage_full(true)
  roll_at(tab, 0, 34)
  wait(3s)
  tab.set_storage_full(false)
  wait(6s)
  reload_and_catch_up(tab)
}

test "with no game under way, a new one opens against the rivals last chosen" {
  tab = open_alley()
  tab.click("Big kids")
  tab.reload()
  expect names(tab) == ["Kofi", "You", "Zara", "Ines"] and tab.is_visible("Roll")
  expect records(tab) == ["No games against them yet."]
}

test "a reload between the last ball and the results counts the game once" {
  set_time_limit(120s)
  tab = open_alley()
  tab.click("Little ones")
  while not tab.is_visible("That was the last ball") {
    if is_holding_ball(tab) { roll_at(tab, -50, 100) }
    wait(500ms)
  }

  expect not tab.is_visible("Play again")
  for _ in 0..2 {
    tab.reload()
    expect names(tab) == ["Pip", "You", "Lulu", "Otto"]
    expect sign(tab) == "You go first. Aim at a basket, and roll!"
    expect records(tab) == ["You've won 0 of 1 game."]
  }
}

test "a game comes back with its names, hands and turn, and nobody rolls until Ben's ball has landed" {
  tab = open_with(four_friends())
  roll_at(tab, 0, 34)
  wait(3s)
  roll_at(tab, 0, 34)
  wait(500ms)
  tab.reload()
  expect sign(tab) == "Round 1 of 9 · Paused until you carry on"
  expect names(tab) == ["Ana", "Ben", "Cy", "Di"] and shirts(tab) == [10, 0, 0, 0]
  expect tab.texts(css(".hand")) == List.filled(4, "sharp aim")

  tab.click("Carry on")
  for _ in 0..3 {
    wait(500ms)
    tab.press("space")
    expect turn(tab) == "Ben has rolled"
  }

  wait(5s)
  expect shirts(tab) == [10, 5, 0, 0] and turn(tab) == "Cy's turn"
  tab.reload()
  expect turn(tab) == "Cy's turn" and tab.is_visible("Carry on")
}
