import test_tabs { css, role, wait }
import ./helpers { open_alley, opening_prices, records, roll_at, tags }
import ./rules/samples { at_apple }

with test_tabs

fn finished_game() -> Text {
  var diary = Diary(:classmates)
  while not diary.game.is_over() {
    diary.roll(at_apple, 0)
    _ = diary.advance(100, 0)
  }

  diary.write()
}

test "a saved game that's cut off, breaks a rule or is over is dropped uncounted" {
  tab = open_alley()
  tab.store(:local, "records", `{"classmates":{"played":5,"won":2,"best":140}}`)
  roll_at(tab, 0, 34)
  wait(3s)
  text = tab.stored(:local, "game") else panic("the game was saved")
  second_ball = `{"roll":[{"line":0,"speed":34},0]},{"roll"`
  spoiled =
    each(text.first_bytes(text.size / 2), text.replace(`{"roll"`, second_ball), finished_game())
  tab.store(:local, "game", spoiled, is_heard: false)
  tab.reload()
  expect tags(tab) == opening_prices and tab.is_visible("Roll") and tab.count(role(:alert)) == 0
  expect records(tab) == ["You've won 2 of 5 games. Your best is 140."]
  roll_at(tab, 0, 34)
  tab.reload()
  expect tab.is_visible("Carry on")
}

test "once the browser refuses to save, the game plays on, and an older copy never comes back" {
  tab = open_alley()
  roll_at(tab, 0, 34)
  tab.set_storage_full(true)
  wait(9s)
  expect tab.count(css(".line")) == 4
  tab.set_storage_full(false)
  tab.reload()
  expect tab.is_visible("Roll") and tab.count(css(".kid .ready")) == 4
}
