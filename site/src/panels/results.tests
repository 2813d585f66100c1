import test_tabs { BrowserTab, css, role, wait }
import ../helpers {
  average, balls_landed, change_hand, hands, is_holding_ball, numbers, open_alley, open_with,
  play_out, records, roll_at, shirts, sign, tags, turn,
}
import ../rules/basket { Basket }
import ../rules/diary { Diary }
import ../rules/prices { Prices }
import ../rules/samples { all_sharp, four_friends, friends }
import ../rules/strategy { best_aim }

with test_tabs

fn cells(tab: BrowserTab, column: Int) -> List<Int> {
  numbers(tab, ".results tbody td:nth-child({column})")
}

test "the results of a whole game agree with its 36 balls" {
  set_time_limit(120s)
  tab = open_alley()
  play_out(tab, 0, 74)
  scores = List.filled_by(4, seat => numbers(tab, ".scoreboard .seat-{seat} .rolled").sum())
  expect balls_landed(tab) == 36 and tags(tab).sum() == 200
  expect shirts(tab) == scores
  expect numbers(tab, ".album small") == numbers(tab, ".scoreboard .seat-1 .rolled")
  expect tab.texts(css(".summary strong"))[0] == "{scores[1]} stickers"

  names = ["Mina", "You", "Theo", "Juno"]
  order = List.filled_by(4, seat => seat).sorted_by(seat => -scores[seat])
  expect tab.texts(css(".child")) == List.filled_by(4, i => "{i + 1}. {names[order[i]]}")
  expect tab.texts(css(".results h2")) == ["{names[order[0]]} wins"]
  expect cells(tab, 2) == order.map(seat => scores[seat])
  for i in 0..4 {
    expect cells(tab, 2)[i] == cells(tab, 3)[i] + cells(tab, 4)[i]
  }
}

test "the same aim sometimes hits and sometimes misses, and was expected to win what the odds said" {
  set_time_limit(120s)
  tab = open_alley()
  var promised = 0.0
  for _ in 0..9 {
    while not is_holding_ball(tab) { wait(1s) }
    roll_at(tab, 0, 74)
    promised += average(tab).to_float() else panic("the odds are a number")
  }

  play_out(tab, 0, 74)
  expect 0 < tab.count(css(".album .blank")) < 9

  // Nine figures were rounded to a tenth, and their sum to a whole sticker.
  [expected] =
    numbers(tab, ".results tr:has(.seat-1) td:nth-child(3)") else panic("one row is yours")
  expect F64(expected).is_near(promised, 0.95)
}

test "a solo player who aims at nothing comes last, and can close the results, reopen them and go again" {
  set_time_limit(120s)
  tab = open_alley()
  play_out(tab, -50, 100)
  expect tab.texts(css(".summary strong")) == ["0 stickers", "0%"]
  expect tab.texts(css(".results tbody tr:last-child td")) == ["4. You", "0", "0", "0"]

  tab.press("space")
  tab.click("Back to the alley")
  expect not tab.is_visible("Play again") and tab.is_visible("That was the last ball")
  tab.press("space")
  tab.click("Play again")
  wait(5s)
  expect shirts(tab) == [0, 0, 0, 0] and is_holding_ball(tab) and not tab.is_visible("Play again")
  play_out(tab, -50, 100)
}

test "friends who share first place are both named, and each person sees their own nine balls" {
  set_time_limit(120s)
  tab = open_with(all_sharp(["Di", "ANA", "Ben", "Eve"]))
  for (line, speed) in [(-50, 100), (-14, 57), (14, 57)] {
    roll_at(tab, line, speed)
    wait(3s)
  }

  play_out(tab, -50, 100)
  expect tab.texts(css(".results h2")) == ["ANA and Ben tie for first"]
  expect tab.texts(css(".child")) == ["1. ANA", "1. Ben", "3. Di", "3. Eve"]
  for seat, first in [0, 15, 15, 0] {
    expect numbers(tab, ".haul.seat-{seat} .album small") == [first, 0, 0, 0, 0, 0, 0, 0, 0]
  }

  expect tab.count(css(".haul.seat-1 .of-clover, .haul.seat-2 .of-heart")) == 2
  expect tab.texts(css(".haul.seat-3 .summary"))
    == ["Eve takes home 0 stickers, with aims worth 0% of the best for a sharp hand."]
}

test "a friend's aims are judged against the best for their own hand, and a rival's aren't shown" {
  set_time_limit(120s)
  tab = open_with(friends([
    :person("Ana", :sharp), :rival(:pip), :person("Ben", :very_wild), :person("Cy", :fair),
  ]))
  while not tab.is_visible("Play again") {
    // Once Pip's ball has landed, the prices stand still for the turn.
    wait(6s)
    if turn(tab) == "Ben's turn" {
      best = best_aim(:very_wild, prices_shown(tab))
      roll_at(tab, best.line, best.speed)
    } else if turn(tab).ends_with("'s turn") {
      roll_at(tab, -50, 100)
    }
  }

  expect tab.count(css(".haul")) == 3 and tab.texts(css(".haul.seat-0 strong"))[2] == "0%"
  expect tab.has_text(css(".haul.seat-2"), "worth 100% of the best for a very wild hand.")
}

fn miss(tab: BrowserTab, balls: Int) {
  for _ in 0..balls {
    roll_at(tab, -50, 100)
    wait(2s)
  }
}

fn best_for(tab: BrowserTab) -> List<Text> {
  tab.texts(css(".summary")).map(line => "{line.cut_text("% of the best for ").1 else line}")
}

fn expect_buttons_in_view(tab: BrowserTab) {
  for (width, height) in [(1280, 800), (390, 844), (844, 390)] {
    tab.resize(width, height)
    dialog = tab.bounding_box(css(".results"))
    expect dialog.y >= 0.0 and dialog.y + dialog.height <= F64(height)
    expect tab.bounding_box(css(".results h2")).y > dialog.y
    for button in [tab.bounding_box("Play again"), tab.bounding_box("Back to the alley")] {
      expect dialog.y < button.y and button.y + button.height < dialog.y + dialog.height
    }
  }
}

test "Ana rolls with two hands and wins, both buttons are in view, and the next game has her second" {
  set_time_limit(240s)
  tab = open_with(four_friends())
  roll_at(tab, 0, 34)
  wait(2s)
  miss(tab, 6)
  expect sign(tab) == "Round 2 of 9 · Ana's turn"
  change_hand(tab, "Ana", "steady")
  roll_at(tab, -50, 100)
  expect turn(tab) == "Ana has rolled"
  play_out(tab, -50, 100)
  expect tab.texts(css(".results h2")) == ["Ana wins"] and cells(tab, 2) == [10, 0, 0, 0]
  expect best_for(tab) == ["their hands.", "a sharp hand.", "a sharp hand.", "a sharp hand."]
  expect_buttons_in_view(tab)

  tab.click("Back to the alley")
  expect records(tab)[0] == "Ana has won 1 of 1 game, with a best of 10."
  expect tab.count(css(".scoreboard button")) == 0
  tab.click("See the results")
  tab.click("Play again")
  expect hands(tab) == ["steady", "sharp", "sharp", "sharp"]
}

test "a hand that rolled no ball isn't named, and the game's end closes an open list" {
  set_time_limit(120s)
  tab = open_with(four_friends())
  change_hand(tab, "Ben", "wild")
  miss(tab, 4)
  for hand in ["fair", "sharp"] { change_hand(tab, "Cy", hand) }
  miss(tab, 31)
  roll_at(tab, -50, 100)
  change_hand(tab, "Di", "shaky")
  tab.click("Ana's hand")
  expect tab.count(role(:option)) == 6
  wait(4s)
  expect tab.count(role(:option)) == 0
  expect best_for(tab) == ["a sharp hand.", "a wild hand.", "a sharp hand.", "a sharp hand."]
  tab.click("Back to the alley")
  expect records(tab).all(line => line.ends_with("won 1 of 1 game."))
  tab.press("space")
  tab.click("Play again")
  expect hands(tab) == ["sharp", "wild", "sharp", "shaky"]
}

fn prices_shown(tab: BrowserTab) -> Prices {
  saved = Diary.read(tab.stored(:local, "game") else "") else panic("a game is saved")
  expect Basket.all.map(basket => saved.game.prices.of(basket)) == tags(tab)
  saved.game.prices
}
