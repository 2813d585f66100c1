// Games and set-ups as earlier versions of the page saved them. records.tests has their records.
import test_tabs { css, wait }
import ./helpers {
  hands, is_holding_ball, names, odds, open_alley, play_out, records, roll_at, shirts, sign, tags,
}
import ./rules/basket { Basket }
import ./rules/diary { Diary }
import ./rules/samples { at_star }

// This is from before friends could play. The figures in its tests are those that the page gave
// then.
const in_round_four = [
  `{"lineup":"big_kids","steps":[{"roll":[{"line":0,"speed":74},0]},{"lull":1700},`,
  `{"frame":[100,36]},{"lull":500},{"frame":[100,41]},{"lull":1700},{"frame":[100,11]},`,
  `{"lull":500},{"frame":[100,34]},{"lull":1100},{"frame":[100,18]},{"lull":1200},`,
  `{"frame":[100,37]},{"lull":1100},{"frame":[100,34]},{"lull":0},`,
  `{"roll":[{"line":0,"speed":74},18]},{"lull":1700},{"frame":[100,36]},{"lull":500},`,
  `{"frame":[100,22]},{"lull":1700},{"frame":[100,48]},{"lull":500},{"frame":[100,28]},`,
  `{"lull":1100},{"frame":[100,43]},{"lull":500},{"frame":[100,7]},{"lull":1100},`,
  `{"frame":[100,27]},{"lull":0},{"roll":[{"line":0,"speed":74},15]},{"lull":1700},`,
  `{"frame":[100,48]},{"lull":500},{"frame":[100,18]},{"lull":2300},{"frame":[100,32]},`,
  `{"lull":0},{"frame":[100,21]},{"lull":1000},{"frame":[100,22]},{"lull":800},`,
  `{"frame":[100,8]},{"lull":800},{"frame":[100,23]},{"lull":2300},{"frame":[100,44]},`,
  `{"lull":2000},{"frame":[100,16]},{"lull":200},{"frame":[100,23]}]}`,
].join("")

test "a game from before friends comes back as it was, and takes a roll while a rival's ball is out"
    with test_tabs {
  set_time_limit(120s)
  tab = open_alley()
  tab.store(:local, "game", in_round_four, is_heard: false)
  tab.store(:local, "rivals", `"big_kids"`, is_heard: false)
  tab.store(:local, "records", `{"big_kids":{"played":5,"won":2,"best":300}}`, is_heard: false)
  tab.reload()
  expect sign(tab) == "Round 4 of 9 · Paused until you carry on"
  expect names(tab) == ["Kofi", "You", "Zara", "Ines"]
  expect shirts(tab) == [0, 35, 119, 23] and tags(tab) == [17, 19, 24, 3, 42, 33, 22, 4, 13, 13, 10]
  expect records(tab) == ["You've won 2 of 5 games. Your best is 300."]

  tab.click("Carry on")
  wait(1s)
  expect is_holding_ball(tab) and tab.count(css(".rival.sent")) == 1
  roll_at(tab, -50, 100)
  expect not is_holding_ball(tab)
  play_out(tab, -50, 100)
  tab.reload()
  expect records(tab) == ["You've won 2 of 6 games. Your best is 300."]
}

test "a game from before friends plays to the very end that it would have had" {
  var diary = Diary.read(in_round_four) else panic("the old game keeps the rules")
  var frames = 0
  while not diary.game.is_over() {
    frames += 1
    if frames % 37 == 0 { diary.roll(at_star, frames % 50) }
    _ = diary.advance(100, frames % 50)
  }

  game = diary.game
  expect List.filled_by(4, seat => game.score(seat)) == [210, 41, 325, 246] and game.clock == 75_300
  expect Basket.all.map(basket => game.prices.of(basket))
    == [13, 17, 13, 1, 40, 40, 22, 15, 11, 10, 18]
}

test "a saved game and set-up whose names are now refused are dropped uncounted" with test_tabs {
  set_up =
    `[{"person":["İpek","fair"]},{"person":["ipek","fair"]},{"rival":"mina"},{"rival":"theo"}]`
  game = `{"lineup":{"friends":` + set_up + `},"steps":[{"roll":[{"line":0,"speed":34},0]}]}`
  expect Diary.read(game.replace("ipek", "Ben")) is not none
  tab = open_alley()
  tab.store(:local, "game", game, is_heard: false)
  tab.store(:local, "rivals", `{"friends":` + set_up + "}", is_heard: false)
  tab.store(:local, "friends", set_up, is_heard: false)
  tab.reload()
  expect names(tab) == ["Mina", "You", "Theo", "Juno"] and is_holding_ball(tab)
  roll_at(tab, 0, 34)
  expect not is_holding_ball(tab) and tab.stored(:local, "people") is none
}

test "a saved game and set-up whose names still pass come back with them as they were typed"
    with test_tabs {
  set_up =
    `[{"person":["İpek","fair"]},{"person":["Işık","wild"]},{"rival":"mina"},{"rival":"theo"}]`
  tab = open_alley()
  game = `{"lineup":{"friends":` + set_up + `},"steps":[{"roll":[{"line":0,"speed":34},0]}]}`
  tab.store(:local, "game", game, is_heard: false)
  tab.store(:local, "friends", set_up, is_heard: false)
  tab.reload()
  expect names(tab) == ["İpek", "Işık", "Mina", "Theo"]
  expect tab.is_visible("Carry on")
  tab.click("Friends")
  expect tab.value("Name in place 2") == "Işık"
}

const with_very_wild_hands = [
  `{"lineup":{"friends":[{"person":["Ana","sharp"]},{"person":["Ben","anywhere"]},`,
  `{"rival":"mina"},{"rival":"theo"}]},"steps":[{"roll":[{"line":0,"speed":34},7]},`,
  `{"lull":500},{"change":[0,"anywhere"]},"mark"]}`,
].join("")

test "a very wild hand is read from the word anywhere, and is saved as it again" with test_tabs {
  tab = open_alley()
  tab.store(:local, "game", with_very_wild_hands, is_heard: false)
  tab.reload()
  expect sign(tab) == "Round 1 of 9 · Paused until you carry on"
  expect hands(tab) == ["very wild", "very wild", "fair", "shaky"]
  tab.click("Carry on")
  wait(2s)
  expect shirts(tab) == [10, 0, 0, 0] and odds(tab)[0] == "38% for 15 in the Heart"
  saved = tab.stored(:local, "game") else panic("the game was saved")
  expect saved != with_very_wild_hands
  expect saved.contains(`["Ben","anywhere"]`) and saved.contains(`{"change":[0,"anywhere"]}`)
}
