import test_tabs { css, wait }
import ../helpers { is_holding_ball, numbers, open_alley, opening_prices, roll_at, shirts, tags }
import ../rules/flight { Throw }

with test_tabs

test "a hit shows its winnings, and one dot for each sticker that moves" {
  tab = open_alley()
  roll_at(tab, 0, 34)
  wait(2300ms)
  expect tab.texts(css(".seat-1 .winnings")) == ["+10"]
  expect tab.texts(css(".gain")) == ["+2", "+2", "+1"]
  expect tab.count(css(".moving.of-apple")) == 5
  wait(1500ms)
  expect tab.count(css(".winnings, .gain, .moving")) == 0
}

test "a miss moves no stickers" {
  tab = open_alley()
  roll_at(tab, -50, 100)
  wait(2300ms)
  expect tab.texts(css(".winnings")) == ["miss"] and tab.count(css(".gain, .moving")) == 0
}

test "a hit pays the price on the tag, and moves half of it to the marked baskets" {
  tab = open_alley()
  roll_at(tab, 0, 34)
  wait(1500ms)
  expect shirts(tab) == [0, 0, 0, 0] and tags(tab) == opening_prices
  wait(1s)
  expect shirts(tab) == [0, 10, 0, 0] and tab.count(css(".seat-1 .cheering")) == 1
  expect tags(tab) == [32, 26, 25, 20, 18, 18, 15, 15, 13, 13, 5]
}

test "a miss pays nothing and moves no price" {
  tab = open_alley()
  roll_at(tab, -50, 100)
  wait(2500ms)
  expect shirts(tab) == [0, 0, 0, 0] and tags(tab) == opening_prices
}

test "a ball earns what the tag showed at its release, though the tag changes on the way" {
  set_time_limit(120s)
  tab = open_alley()
  var times_beaten = 0
  for round in 1..=9 {
    while not is_holding_ball(tab) { wait(200ms) }

    // By now the first rival's ball is in the air, and often bound for the dearest basket.
    wait(3500ms)
    shown = tags(tab)
    dearest = Basket.all.max_by(basket => shown[Int(basket)]) else panic("there are baskets")
    throw = Throw.at(dearest.center())
    roll_at(tab, throw.line, throw.speed)
    wait(3s)
    slot = ".scoreboard .seat-1 .rolled:nth-child({round})"
    ending = Basket.all.first_where(basket => tab.count(css("{slot}.of-{basket.name}")) == 1)
    expect numbers(tab, slot) == [ending.map(basket => shown[Int(basket)]) else 0]
    if ending is some(basket) {
      expect tab.texts(css(".seat-1 > .winnings")) == ["+{shown[Int(basket)]}"]
    }

    if tab.texts(css(".line.seat-1 small"))[0].contains("Rolled at") { times_beaten += 1 }
  }

  expect times_beaten > 0
}
