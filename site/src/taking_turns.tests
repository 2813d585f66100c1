// Who rolls when, as the page shows it.
import test_tabs { BrowserTab, css, wait }
import ./helpers {
  aim, average, miss_until_turn_of, names, odds, open_alley, open_with, roll_at, shirts, sign,
  slide_to, tags, turn,
}
import ./rules/samples { four_friends, mixed_hands, two_friends }

with test_tabs

// The picture has this person alone in the spotlight, with their ball lifted and the arrow.
fn is_pictured_up(tab: BrowserTab, seat: Int) -> Bool {
  tab.count(css(".spotlight, .heading")) == 2
    and tab.count(css(".spotlight.seat-{seat}, .heading.seat-{seat}, .kid.seat-{seat} .ready")) == 3
}

test "Ana's presses roll only her ball, and Ben then has his own aim, dots and odds" {
  tab = open_with(mixed_hands())
  expect turn(tab) == "Ana's turn" and is_pictured_up(tab, 0) and tab.count(css(".kid .ready")) == 1
  expect sign(tab) == "Round 1 of 9 · Ana's turn"
  expect odds(tab) == ["100% for 15 in the Heart"]
  slide_to(tab, 0, 34)
  tab.double_click("Roll")
  wait(500ms)
  tab.press("space")
  wait(1100ms)
  expect turn(tab) == "Ana has rolled" and tab.count(css(".spotlight, .kid .ready")) == 0
  expect sign(tab) == "Round 1 of 9 · Wait for the ball to land"

  wait(1m)
  expect shirts(tab) == [10, 0, 0, 0] and tab.count(css(".rolled")) == 1
  expect tags(tab) == [32, 26, 25, 20, 18, 18, 15, 15, 13, 13, 5]
  expect turn(tab) == "Ben's turn" and is_pictured_up(tab, 1) and aim(tab) == ["14 right", "57"]
  expect odds(tab)[0] == "38% for 15 in the Heart" and odds(tab).last() == "56% miss"
  expect average(tab) == "6.8" and tab.count(css(".dot.of-heart")) == 19

  miss_until_turn_of(tab, "Ana")
  expect aim(tab) == ["center", "34"] and tab.count(css(".rolled")) == 7
}

fn rolling_rivals(tab: BrowserTab) -> List<Text> { tab.texts(css(".rival.sent text")) }

test "rivals wait for the first roll, and then roll at their times while a friend takes theirs" {
  tab = open_with(two_friends())
  wait(20s)
  expect turn(tab) == "Ana's turn" and tab.count(css(".rolled, .sent")) == 0
  roll_at(tab, -50, 100)
  expect_rivals_to_roll(tab, "Z", "P")
  wait(1m)
  expect sign(tab) == "Round 1 of 9 · Ben's turn" and tab.count(css(".rolled")) == 3

  roll_at(tab, -50, 100)
  while not sign(tab).contains("Round 2") { wait(100ms) }
  expect turn(tab) == "Ben's turn"
  expect_rivals_to_roll(tab, "P", "Z")
}

fn expect_rivals_to_roll(tab: BrowserTab, first: Str, second: Str) {
  for rival in [first, second] {
    wait(2300ms)
    expect not rolling_rivals(tab).has(rival)
    wait(100ms)
    expect rolling_rivals(tab).has(rival)
  }
}

test "the rivals wait for the solo player's first roll" {
  tab = open_alley()
  wait(20s)
  expect names(tab) == ["Mina", "You", "Theo", "Juno"]
  expect shirts(tab) == [0, 0, 0, 0] and tab.count(css(".kid .ready")) == 4
}
