import test_tabs { BrowserTab, css, wait }
import ../helpers { is_holding_ball, numbers, open_alley, play_out, roll_at, shirts, tags }

with test_tabs

fn cells(tab: BrowserTab, column: Int) -> List<Int> {
  numbers(tab, ".results tbody td:nth-child({column})")
}

test "the results of a whole game agree with its 36 balls" {
  set_time_limit(120s)
  tab = open_alley()
  play_out(tab, 0, 74)
  scores = List.filled_by(4, seat => numbers(tab, ".scoreboard .seat-{seat} .rolled").sum())
  expect tab.count(css(".scoreboard .rolled")) == 36 and tags(tab).sum() == 200
  expect shirts(tab) == scores
  expect numbers(tab, ".album small") == numbers(tab, ".scoreboard .seat-1 .rolled")
  expect tab.texts(css(".summary strong"))[0] == "{scores[1]} stickers"

  names = ["Mina", "You", "Theo", "Juno"]
  order = List.filled_by(4, seat => seat).sorted_by(seat => -scores[seat])
  expect tab.texts(css(".child")) == List.filled_by(4, i => "{i + 1}. {names[order[i]]}")
  expect tab.texts(css(".results h2")) == ["{names[order[0]]} wins"]
  expect cells(tab, 2) == order.map(seat => scores[seat])
  for i in 0..4 {
    expect cells(tab, 2)[i] == cells(tab, 3)[i] + cells(tab, 4)[i]
  }
}

test "the same aim sometimes hits and sometimes misses, and was expected to win what the odds said" {
  set_time_limit(120s)
  tab = open_alley()
  var promised = 0.0
  for _ in 0..9 {
    while not is_holding_ball(tab) { wait(1s) }
    roll_at(tab, 0, 74)
    promised += tab.texts(css(".worth strong"))[0].to_float() else panic("the odds are a number")
  }

  play_out(tab, 0, 74)
  expect 0 < tab.count(css(".album .blank")) < 9

  // Nine figures were rounded to a tenth, and their sum to a whole sticker.
  [expected] =
    numbers(tab, ".results tr:has(.seat-1) td:nth-child(3)") else panic("one row is yours")
  expect F64(expected).is_near(promised, 0.95)
}

test "the results fit a small phone" {
  set_time_limit(120s)
  tab = open_alley()
  tab.resize(360, 740)
  play_out(tab, 0, 74)
  dialog = tab.bounding_box(css(".results"))
  for cell in tab.bounding_boxes(css(".results td, .album div")) {
    expect cell.x + cell.width <= dialog.x + dialog.width - 10.0
  }
}

test "a player who aims at nothing comes last, and can close the results, reopen them and go again" {
  set_time_limit(120s)
  tab = open_alley()
  play_out(tab, -50, 100)
  expect tab.texts(css(".summary strong")) == ["0 stickers", "0%"]
  expect tab.texts(css(".results tbody tr:last-child td")) == ["4. You", "0", "0", "0"]

  tab.press("space")
  tab.click("Back to the alley")
  expect not tab.is_visible("Play again") and tab.is_visible("That was the last ball")
  tab.press("space")
  tab.click("Play again")
  wait(5s)
  expect shirts(tab) == [0, 0, 0, 0] and is_holding_ball(tab) and not tab.is_visible("Play again")
  play_out(tab, -50, 100)
}
