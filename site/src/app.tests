import test_tabs { BrowserTab, css, wait }
import ./helpers {
  agree_to_leave, aim, alley, fill_places, is_holding_ball, leave_game, mina, names, numbers,
  open_alley, open_with, opening_prices, play_out, roll_at, shirts, sign, slide_to, tags, theo,
}
import ./rules/basket { Basket }
import ./rules/children { Lineup }
import ./rules/flight { Throw }
import ./rules/samples { all_sharp }

with test_tabs

test "the alley opens with eleven prices, and marks the three that are next to rise" {
  tab = open_alley()
  expect tags(tab) == opening_prices
  expect tab.texts(css(".tag:has(.rising) text")) == ["30", "24", "24"]
}

test "each tag hangs just under its own basket, while the dots are elsewhere" {
  tab = open_alley()
  tab.set_reduced_motion(true)
  slide_to(tab, -50, 100)
  for basket in Basket.all {
    rim = tab.bounding_box(css(".basket.of-{basket.name} .rim"))
    tag = tab.bounding_box(css(".tag[data-basket={basket.name}] rect"))
    expect (tag.x + tag.width / 2.0).is_near(rim.x + rim.width / 2.0, 1.0)
    expect tag.y < rim.y + rim.height < tag.y + tag.height
  }
}

test "the rivals wait for the solo player's first roll" {
  tab = open_alley()
  wait(20s)
  expect names(tab) == ["Mina", "You", "Theo", "Juno"]
  expect shirts(tab) == [0, 0, 0, 0] and tab.count(css(".kid .ready")) == 4
}

test "a hit pays the price on the tag, and moves half of it to the marked baskets" {
  tab = open_alley()
  roll_at(tab, 0, 34)
  wait(1500ms)
  expect shirts(tab) == [0, 0, 0, 0] and tags(tab) == opening_prices
  wait(1s)
  expect shirts(tab) == [0, 10, 0, 0] and tab.count(css(".seat-1 .cheering")) == 1
  expect tags(tab) == [32, 26, 25, 20, 18, 18, 15, 15, 13, 13, 5]
}

test "a miss pays nothing and moves no price" {
  tab = open_alley()
  roll_at(tab, -50, 100)
  wait(2500ms)
  expect shirts(tab) == [0, 0, 0, 0] and tags(tab) == opening_prices
}

test "a ball earns what the tag showed at its release, though the tag changes on the way" {
  set_time_limit(120s)
  tab = open_alley()
  var times_beaten = 0
  for round in 1..=9 {
    while not is_holding_ball(tab) { wait(200ms) }

    // By now the first rival's ball is in the air, and often bound for the dearest basket.
    wait(3500ms)
    shown = tags(tab)
    dearest = Basket.all.max_by(basket => shown[Int(basket)]) else panic("there are baskets")
    throw = Throw.at(dearest.center())
    roll_at(tab, throw.line, throw.speed)
    wait(3s)
    slot = ".scoreboard .seat-1 .rolled:nth-child({round})"
    ending = Basket.all.first_where(basket => tab.count(css("{slot}.of-{basket.name}")) == 1)
    expect numbers(tab, slot) == [ending.map(basket => shown[Int(basket)]) else 0]
    if ending is some(basket) {
      expect tab.texts(css(".seat-1 > .winnings")) == ["+{shown[Int(basket)]}"]
    }

    if tab.texts(css(".line.seat-1 small"))[0].contains("Rolled at") { times_beaten += 1 }
  }

  expect times_beaten > 0
}

test "a ball takes as long on a fast screen as on a slow one" {
  for frames_a_second in [10, 60, 144] {
    tab = open_alley(browser: "{frames_a_second} frames")
    tab.set_frame_rate(frames_a_second)
    roll_at(tab, -50, 100)
    wait(1700ms)
    expect tab.count(css(".line")) == 0
    wait(120ms)
    expect tab.count(css(".line")) == 1
    tab.close()
  }
}

test "a game stands still in a hidden tab" {
  tab = open_alley()
  roll_at(tab, 0, 34)
  wait(500ms)
  tab.hide()
  wait(1m)
  tab.show()
  wait(500ms)
  expect shirts(tab) == [0, 0, 0, 0]
  wait(1500ms)
  expect shirts(tab) == [0, 10, 0, 0]
}

test "the sign says whose ball it is" {
  tab = open_alley()
  expect sign(tab) == "You go first. Aim at a basket, and roll!"
  roll_at(tab, 0, 34)
  expect sign(tab) == "Round 1 of 9 · Your prices are locked in"
  wait(3s)
  expect sign(tab) == "Round 1 of 9 · Watch where the stickers go"
  wait(1m)
  expect sign(tab) == "Round 2 of 9 · Roll when you like"
}

test "the scoreboard puts the leader first, and shows each ball in its basket's color" {
  tab = open_alley()
  roll_at(tab, 0, 34)
  wait(2500ms)
  expect tab.texts(css(".who")) == ["You", "Mina", "Theo", "Juno"]
  expect tab.texts(css(".hand")) == ["fair aim", "fair aim", "shaky aim", "wild aim"]
  expect tab.texts(css(".total")) == ["10", "0", "0", "0"]
  expect tab.texts(css(".scoreboard .seat-1 .rolled.of-apple")) == ["10"]
}

test "rivals can be changed freely before the first roll" {
  tab = open_alley()
  tab.press_in("Big kids", "space")
  expect names(tab) == ["Kofi", "You", "Zara", "Ines"]
  expect tab.attribute("Big kids", "aria-pressed") == "true" and is_holding_ball(tab)
  tab.press("space")
  expect not is_holding_ball(tab)
}

test "leaving a game asks first, and the game waits for the answer" {
  tab = open_alley()
  roll_at(tab, 0, 34)
  tab.click("Little ones")
  wait(20s)
  tab.click("Keep playing")
  expect shirts(tab) == [0, 0, 0, 0] and tab.is_focused("Roll")
  wait(2500ms)
  expect shirts(tab) == [0, 10, 0, 0] and names(tab)[0] == "Mina"
}

test "leaving a game asks first in every round, and not once it's over" {
  set_time_limit(120s)
  tab = open_alley()
  for _ in 0..9 {
    while not is_holding_ball(tab) { wait(2s) }
    roll_at(tab, 0, 34)
    tab.click("New game")
    tab.click("Keep playing")
  }

  play_out(tab, 0, 34)
  tab.click("Back to the alley")
  tab.click("New game")
  expect not tab.is_visible("Keep playing") and shirts(tab) == [0, 0, 0, 0]
}

test "a new game is against the same rivals" {
  tab = open_alley()
  tab.click("Big kids")
  tab.click("New game")
  expect names(tab) == ["Kofi", "You", "Zara", "Ines"]
}

test "a new game forgets the old one, and the balls that were in the air" {
  tab = open_alley()
  roll_at(tab, 0, 34)
  wait(3s)
  leave_game(tab)
  wait(10s)
  expect shirts(tab) == [0, 0, 0, 0] and tags(tab) == opening_prices
  expect tab.count(css(".ball")) == 4 and tab.count(css(".rolled, .line")) == 0
  roll_at(tab, 0, 34)
  wait(2500ms)
  expect shirts(tab) == [0, 10, 0, 0]
}

test "the page fits a phone, with the picture and the Roll button on its first screen" {
  tab = open_alley()
  for (width, height) in [(360, 740), (820, 1100), (1024, 700)] {
    tab.resize(width, height)
    expect not tab.overflows_horizontally(css("html"))
    for part in [tab.bounding_box("Roll"), tab.bounding_box(alley)] {
      expect part.y + part.height <= F64(height)
    }
  }
}

fn scroll_to_scores(tab: BrowserTab) {
  tab.scroll_by(css("html"), 0.0, 900.0)
  wait(1s)
  expect tab.bounding_box(alley).y < -400.0
}

fn expect_alley_in_view(tab: BrowserTab) {
  for part in tab.bounding_boxes(css("#alley, #roll")) {
    expect part.y >= 0.0 and part.y + part.height <= 844.0
  }
}

test "a new game brings the alley into view on an upright phone, and Keep playing doesn't" {
  set_time_limit(120s)
  tab = open_alley()
  tab.resize(390, 844)
  scroll_to_scores(tab)
  fill_places(tab, ["WWWWWWWWWW", "Ben", mina, theo])
  tab.type("Hand in place 1", "very wild")
  tab.click("Start")
  expect_alley_in_view(tab)
  scroll_to_scores(tab)
  tab.click("Big kids")
  expect_alley_in_view(tab)

  tab.press("space")
  scroll_to_scores(tab)
  tab.click("Classmates")
  tab.click("Keep playing")
  expect tab.bounding_box(alley).y < 0.0
  tab.click("Classmates")
  agree_to_leave(tab)
  expect_alley_in_view(tab)
}

test "a phone that's held sideways shows the picture, the four scores and Roll without scrolling" {
  set_time_limit(120s)
  long_names = all_sharp(["WWWWWWWWWW", "MWWWWWWWWW", "WMWWWWWWWW", "WWMWWWWWWW"])
  tab = open_with(each(Lineup.classmates, long_names))
  tab.resize(844, 390)
  parts = tab.bounding_boxes(css("#alley, #roll, .kid .score, .scoreboard li"))
  expect parts.size == 10 and not tab.overflows_horizontally(css("html"))
  for part in parts { expect part.y >= 0.0 and part.y + part.height <= 390.0 }
  expect not tab.bounding_box(css(".prompt")).overlaps(tab.bounding_box(css(".tag.of-apple")))
}

test "the game waits while the help is open, and Space doesn't roll behind it" {
  tab = open_alley()
  tab.click("How to play")
  tab.press("space")
  tab.click("Got it")
  expect is_holding_ball(tab)

  tab.press("space")
  tab.click("How to play")
  wait(20s)
  tab.press("escape")
  expect shirts(tab) == [0, 0, 0, 0] and not tab.is_visible("Got it")
  wait(2500ms)
  expect tab.count(css(".line")) == 1
}

test "the help says that a price of 1 stays at 1" {
  tab = open_alley()
  tab.click("How to play")
  expect tab.has_text(css(".help"), "A price of 1 stays at 1, so every basket pays something.")
}

test "no run of clicks and keys breaks the page, or the total of its prices" {
  set_time_limit(120s)
  tab = open_alley()
  for _ in 0..15 {
    tab.run_random_steps(6)
    wait(2s)
    expect tags(tab).sum() == 200
  }
}

test "the arrows don't aim behind the help, and do once it's closed" {
  tab = open_alley()
  tab.click("How to play")
  for _ in 0..2 { tab.press("left") }
  expect aim(tab) == ["14 right", "57"]
  for key in ["escape", "left"] { tab.press(key) }
  expect aim(tab) == ["12 right", "57"]
}
